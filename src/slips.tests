test "just U+0300 to U+036F are bare accents, and only at the start" {
  expect bare_accent("") is none
  for code in 0..0x2100 {
    letter = Char.of(u32(code)) else panic("these are below the surrogates")
    expect (bare_accent("{letter}\u{304}") == letter) == (0x300 <= code < 0x370)
  }
}
