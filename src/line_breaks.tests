test with_line_feeds {
  "a\nb\rc\r\nd"  => "a\nb\nc\nd"
  "a\n\rb\r\r\n"  => "a\n\nb\n\n"
  "\r\n\n"        => "\n\n"
  "\r\u{feff}\nā" => "\n\u{feff}\nā"
}
