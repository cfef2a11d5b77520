fn numbered(text: Str) -> List<Text> {
  var lines = List<Text>()
  each_line(text, (number, fields) => lines.push("{number}:{fields.join(",")}"))
  lines
}

test "comments and blank lines are skipped, and still counted" {
  expect numbered("# title\n\n a\tb # c\r\nd") == ["3:a,b", "4:d"]
}

test "an accent is the same however it was typed" { expect numbered("ra\u{304}ma") == ["1:rāma"] }

test is_name {
  "N.nom" => true
  ""      => false
  "A|B"   => false
  "->"    => false
}

test "every space that isn't ASCII is noticed" {
  for code in 0x80..0x11000 {
    letter = Char.of(u32(code)) else continue
    if letter.is_space() { expect with_ascii_spaces("ā{letter}\n") == "ā \n" }
  }
}
