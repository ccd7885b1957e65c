import ./tests/characters { dropped }

expect loosen("") == ""
expect loosen(" Semi-\tDetached.\r\n") == "semidetached"

test "only A to Z are changed, and only the listed characters are dropped" {
  // A character has to be read the same way in plain ASCII as in any other text.
  last = each('y', 'é')
  for code in u32(0)..=0x10FFFF {
    character = Char.of(code) else continue
    reading = loosen("X{character}{last}")
    if character is 'A'..='Z' {
      expect reading == "x{Char(u8(code + 32))}{last}"
    } else if dropped.has(character) {
      expect reading == "x{last}"
    } else {
      expect reading == "x{character}{last}"
    }
  }
}
