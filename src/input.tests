fn numbered(contents: [u8]) -> List<Text> {
  var lines = List<Text>()
  last = for_each_line(contents, (line, text) => lines.push("{line}:{text}"))
  expect last == lines.size
  lines
}

test "lines are numbered from 1, whatever their endings" {
  ending = each("\n", "\r\n", "\r")
  expect numbered("\u{feff}a{ending}{ending} b{each("", ending)}") == ["1:a", "2:", "3: b"]
}

test "an empty file has one blank line" { expect numbered("") == ["1:"] }
