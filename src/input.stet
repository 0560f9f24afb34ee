// What the week's file and PLAN have in common: both are read a line at a time, and a mistake in
// either is reported with its line.

// Something wrong with a file, in words for the manager.
pub data Mistake { line: Int, message: Text }

// Passes `handle` each line's number and text, and returns the last number. An empty file has one
// blank line. Fails with a Mistake when it gets to a line that isn't UTF-8.
pub fn for_each_line<E>(contents: [u8], handle: fn(Int, Str) fails E) -> Int {
  plain = with_plain_lines(contents)
  var line = 0
  for bytes in (plain.strip_suffix("\n") else plain).split('\n') {
    line += 1
    handle(line, bytes.utf8() else fail Mistake { line, message: "this isn't UTF-8 text" })
  }

  line
}

// Returns a file without its byte-order mark, and with LF for each kind of line ending.
fn with_plain_lines(contents: [u8]) -> List<u8> {
  unmarked = contents.strip_prefix("\u{feff}") else contents
  unmarked.replace("\r\n", "\n").replace("\r", "\n")
}
