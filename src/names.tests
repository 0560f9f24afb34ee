// `text` is cut into words and joined again, as a name in the week's file is.
fn expect_found_as_printed(text: Str) {
  name = unicode.words(text).join(" ")
  printed = shown(name)
  expect name_key(printed) == name_key(name) and not printed.contains("  ")
  expect Names.of([name]).find_printed(printed) == 0
}

test "a printed name matches the one that it stands for" (text: Text) {
  expect_found_as_printed(text)
}

test "a printed name matches, whichever space, control or invisible character it has" {
  for code in u32(0)..=0x10ffff {
    c = Char.of(code) else continue
    if c.is_space() or c.is_unsafe_to_print() or unicode.is_default_ignorable(c) {
      expect_found_as_printed("{c} B{c}o {c} Le{c}\u{301}e{c}")
    }
  }
}

test "names keep their first number and spelling" {
  var names = Names.of(["Mill", "Park"])
  expect names.intern("PARK") == 1 and names.intern("Pier") == 2
  expect names.spellings == ["Mill", "Park", "Pier"]
}

test "U+FFFD is only ignored in a name that was read from a plan" {
  names = Names.of(["Bo Lée"])
  marked = each("Bo Lée\u{fffd}", "Bo \u{fffd} Lée", "Bo Le\u{fffd}\u{301}e")
  expect names.find(marked) is none and names.find_printed(marked) == 0
}
