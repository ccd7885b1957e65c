// Which texts are blank. Files and forms give one for what was left out, so on any kind of field,
// two of them mustn't agree.

// Str.is_blank would leave out the controls and the zero-width characters.
pub fn is_blank(text: Str) -> Bool {
  claim result == is_blank_spec(text)

  // The claim is about code points, and the loop is over Chars.
  prove text.char_list().map(character => Int(character)) == utf8_chars(text)
  text.chars.all(character => is_invisible(character))
}

pub fn is_invisible(character: Char) -> Bool {
  claim result == is_invisible_spec(Int(character))

  match character {
    '\u{0}'..=' ' => true
    '!'..='~' => false
    '\u{7f}'..='\u{a0}' | '\u{1680}' | '\u{2000}'..='\u{200f}' | '\u{2028}' | '\u{2029}' => true
    '\u{202f}' | '\u{205f}' | '\u{3000}' | '\u{feff}' => true
    else => false
  }
}

pub fn unless_blank(take label: Text?) -> Text? {
  if label is some(text) and is_blank(text) { none } else { label }
}

// Splitting a blank cell gives a list of blank labels, which isn't one that's known to have none.
pub fn unless_all_blank(take given: List<Text>) -> List<Text>? {
  if not given.is_empty() and given.all(label => is_blank(label)) { none } else { given }
}

// What "blank" means in the claims. An empty text is blank too.
pub spec fn is_blank_spec(text: Str) -> Bool {
  opaque

  every code in utf8_chars(text) { is_invisible_spec(code) }
}

// The invisible characters, by code point.
pub spec fn is_invisible_spec(code: Int) -> Bool {
  is_control = 0x0 <= code <= 0x1F or 0x7F <= code <= 0x9F
  is_white_space = code is 0x20 | 0xA0 | 0x1680 | 0x2028 | 0x2029 | 0x202F | 0x205F | 0x3000
    or 0x2000 <= code <= 0x200A
  is_zero_width = 0x200B <= code <= 0x200F or code == 0xFEFF
  is_control or is_white_space or is_zero_width
}
