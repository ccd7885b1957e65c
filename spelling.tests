expect loosen("") == ""
expect loosen(" Semi-\tDetached.\r\n") == "semidetached"

// This includes the form feed, the no-break space and the rest of Unicode's spaces and punctuation.
test "only A to Z are changed, and only the four spaces and ASCII punctuation are dropped" {
  var dropped = 0
  for code in u32(0)..=0x10FFFF {
    character = Char.of(code) else continue
    reading = loosen("X{character}y")
    if character is 'A'..='Z' {
      expect reading == "x{Char(u8(code + 32))}y"
    } else if character is '\t' | '\r' | '\n' | ' '..='/' | ':'..='@' | '['..='`' | '{'..='~' {
      expect reading == "xy"
      dropped += 1
    } else {
      expect reading == "x{character}y"
    }
  }

  expect dropped == 4 + 32
}
