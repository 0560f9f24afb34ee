// The names of people and places: when two are the same, and how one is printed.
//
// A name is read from the week's file, printed in a plan, and later read back from that plan. If it
// didn't then match itself, its promises would be lost. So `shown` may only change what `name_key`
// ignores, and names.tests checks that.
import printf
import unicode

// Names that read the same have the same key, whether they were typed, pasted or printed in a plan.
pub fn name_key(name: Str) -> Text {
  var visible = ""
  for char in name.chars {
    if unicode.is_default_ignorable(char) { continue }
    visible.push_char(if char is '‘' | '’' | 'ʼ' { '\'' } else { char })
  }

  unicode.name_key(printf.replace_control_chars(unicode.words(visible).join(" ")))
}

// A name as a plan shows it, which is safe to send to a terminal and has the same `name_key`. It
// never has two spaces in a row, since those end a column.
pub fn shown(name: Str) -> Text {
  var unmarked = ""
  for char in name.chars {
    if not is_direction_mark(char) { unmarked.push_char(char) }
  }

  printf.replace_control_chars(unmarked.split(' ').filter(word => not word.is_empty()).join(" "))
}

fn is_direction_mark(char: Char) -> Bool {
  char is '\u{61c}' | '\u{200e}' | '\u{200f}' | '\u{202a}'..='\u{202e}' | '\u{2066}'..='\u{2069}'
}

// Numbers names in the order that they're first seen.
pub type Names {
  pub readonly spellings: List<Text> = [],
  pub readonly by_key: Map<Text, Int> = Map(),
  by_legible_key: Map<Text, Int> = Map(),
}

pub fn Names.new() -> Names { Names {} }

// No two names in one of a week's lists are the same, so each is numbered by its position there.
pub fn Names.of(list: [Text]) -> Names {
  var names = Names()
  for name in list { _ = names.intern(name) }
  names
}

// Returns the name's number, which is a new one if the name is.
pub fn Names.intern(edit self, name: Str) -> Int {
  key = name_key(name)
  if @by_key.get(key) is some(number) { return number }
  @by_legible_key[legible_key(key)] = @spellings.size
  @by_key[key] = @spellings.size
  @spellings.push(name)
  @spellings.size - 1
}

pub fn Names.find(self, name: Str) -> Int? { @by_key.get(name_key(name)) }

// Finds a name that was read from a plan. Older plans showed a direction mark as U+FFFD, so that's
// ignored if nothing matches with it.
pub fn Names.find_printed(self, name: Str) -> Int? {
  if @find(name) is some(number) { return number }
  if name.contains("\u{fffd}") { @by_legible_key.get(legible_key(name_key(name))) } else { none }
}

// Takes a `name_key`, in which each control character has become U+FFFD, and drops those. That can
// leave a space too many, or join a letter to an accent, so what's left has to be keyed again.
fn legible_key(key: Str) -> Text { name_key(key.replace("\u{fffd}", "")) }
