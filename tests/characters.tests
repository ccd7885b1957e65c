// README.md's lists of characters, for the tests that draw from them.

fn characters_in(ranges: [(u32, u32)]) -> List<Char> {
  var characters = List<Char>()
  for (first, last) in ranges {
    for code in first..=last {
      characters.push(Char.of(code) else panic("it's no surrogate"))
    }
  }

  characters
}

const controls = characters_in([(0x0, 0x1F), (0x7F, 0x9F)])

const white_space = " \u{a0}\u{1680}\u{2028}\u{2029}\u{202f}\u{205f}\u{3000}".char_list()
  + characters_in([(0x2000, 0x200A)])

const zero_width = characters_in([(0x200B, 0x200F), (0xFEFF, 0xFEFF)])

pub const invisible: List<Char> = controls + white_space + zero_width

const punctuation = "!\"#$%&'()*+,-./:;<=>?@[\\]^_`\{|}~".char_list()

// What a loose field drops.
pub const dropped: List<Char> = invisible + punctuation + characters_in([(0x2010, 0x2027)])

expect Set.of(invisible).size == 90
expect Set.of(dropped).size == 90 + 32 + 24
