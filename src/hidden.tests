import ./model

test "the hidden characters are just those that the model lists" {
  for code in 0..=0x10ffff {
    c = Char.of(u32(code)) else continue
    expect is_hidden(c) == model.is_hidden(code)
  }
}

expect "{code_of('\u{0}')} {code_of('\u{ad}')} {code_of('\u{1bca0}')}" == "U+0000 U+00AD U+1BCA0"
