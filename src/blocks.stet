// The outline of a week's file: blocks of lines, where each line is a keyword and a value.
import unicode
import ./input { Mistake }

pub table Kind | keywords: Str {
  school       | "break travel places"
  instructor   | "manual automatic break"
  learner      | "cap"
  lesson       | "length car times pickup dropoff"
}

// The lines whose items are places, which may be in quotes.
const place_lists: List<Text> = ["pickup", "dropoff", "places"]

pub data Field { line: Int, keyword: Text, value: Text }

// `name` is the rest of the block's first line.
pub data Block { line: Int, kind: Kind, name: Text, fields: List<Field> = [] }

pub fn split(contents: [u8]) -> List<Block> {
  var blocks = List<Block>()

  // The line of a commented instructor's heading, until the next block starts.
  var hidden_heading: Int? = none
  _ = input.for_each_line(contents, (line, untrimmed) => {
    text = unicode.trim(untrimmed)
    if text.is_empty() { return }
    if text.starts_with("#") {
      if hidden_heading is none and hides_instructor(text) { hidden_heading = line }
      return
    }

    words = unicode.words(text)
    field = Field { line, keyword: words[0].lower_ascii(), value: words[1..].join(" ") }
    if Kind.from_name(field.keyword) is some(kind) {
      blocks.push(open_block(kind, field))
      hidden_heading = none
    } else if hidden_heading is some(comment) {
      fail Mistake {
        line: comment,
        message: "this instructor is commented out, but line {line} below isn't",
      }
    } else {
      edit block = blocks.last() else fail field.mistake(
        "expected school, instructor, learner or lesson, but found \"{field.keyword}\""
      )
      block.add(field)
    }
  })

  blocks
}

// Whether a comment's first word, after its # signs, is "instructor".
fn hides_instructor(comment: Str) -> Bool {
  var rest = comment
  while rest.strip_prefix("#") is some(after) { rest = unicode.trim(after) }
  unicode.words(rest).first() is some(word) and word.equals_no_case_ascii(Kind.instructor.name)
}

fn open_block(kind: Kind, heading: Field) -> Block {
  if kind == :school and not heading.value.is_empty() {
    fail heading.mistake(
      "expected \"school\" on a line by itself, but found \"{heading.value}\" after it"
    )
  }

  if kind != :school and heading.value.is_empty() {
    fail heading.mistake("\"{kind.name}\" needs a person's name after it")
  }

  if kind == :instructor and heading.value.has('#') {
    fail heading.mistake(
      `an instructor's name can't have a "#", so put a remark on a line of its own`
    )
  }

  Block { line: heading.line, kind, name: heading.value }
}

fn Block.add(edit self, take field: Field) {
  if not @kind.keywords.words().has(field.keyword) {
    known = @kind.keywords.replace(" ", ", ")
    fail field.mistake("\"{field.keyword}\" isn't one of the {@kind.name}'s lines ({known})")
  }

  @fields.push(field)
}

pub fn Field.mistake(self, take message: Text) -> Mistake { Mistake { line: @line, message } }

pub fn Block.mistake(self, take message: Text) -> Mistake { Mistake { line: @line, message } }

// Returns the line with this keyword, which can't be given twice.
pub fn Block.optional(self, keyword: Str) -> Field? {
  found = @fields.filter(field => field.keyword == keyword)
  if found.get(1) is some(second) {
    fail second.mistake("\"{keyword}\" was already given on line {found[0].line}")
  }

  found.first()
}

pub fn Block.required(self, keyword: Str) -> Field {
  @optional(keyword) else fail @missing(keyword)
}

// Returns a Field for each of the items, between commas, on all the lines with this keyword.
pub fn Block.items(self, keyword: Str) -> List<Field> {
  var items = List<Field>()
  for field in @fields {
    if field.keyword != keyword { continue }
    for part in field.parts() {
      value = unicode.trim(part)
      if value.is_empty() { fail field.mistake("\"{keyword}\" has an empty item") }
      items.push(Field { line: field.line, keyword, value })
    }
  }

  items
}

fn Field.parts(self) -> List<Text> {
  if not place_lists.has(@keyword) { return @value.split(',').map(part => copy part) }

  straight = @value.replace("“", `"`).replace("”", `"`)
  var parts = List<Text>(), rest = straight[..]
  loop {
    (part, after) = @cut_place(rest)
    parts.push(part)
    rest = after else return parts
  }
}

// Returns the list's first place, without its quotes, and whatever follows the comma after it.
fn Field.cut_place(self, list: Str) -> (Str, Str?) {
  quoted = list.trim_start().strip_prefix(`"`) else {
    (name, rest) = list.cut(',')
    if name.has('"') {
      fail @mistake("\"{@keyword}\" has a quote that doesn't start an item")
    }

    return (name, rest)
  }

  (name, some(after)) =
    quoted.cut('"') else fail @mistake("\"{@keyword}\" has a quote that's never closed")
  (extra, rest) = after.cut(',')
  if not extra.is_blank() {
    fail @mistake("\"{@keyword}\" needs a comma or the line's end after a closing quote")
  }

  if name.chars.all(char => char.is_space() or unicode.is_default_ignorable(char)) {
    fail @mistake("\"{@keyword}\" has an empty name in quotes")
  }

  (name, rest)
}

pub fn Block.required_items(self, keyword: Str) -> List<Field> {
  items = @items(keyword)
  if items.is_empty() { fail @missing(keyword) }
  items
}

fn Block.missing(self, keyword: Str) -> Mistake {
  @mistake("this {@kind.name} needs a \"{keyword}\" line")
}
