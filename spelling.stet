// How a loose field reads a text, so that labels agree however they were typed.

const ignored = ascii_set(" \t\r\n!\"#$%&'()*+,-./:;<=>?@[\\]^_`\{|}~")

// Reads A to Z as a to z, and drops spaces, tabs, carriage returns, line feeds and ASCII
// punctuation. Every other character is kept.
pub fn loosen(take text: Text) -> Text {
  claim result == reading_of(old text)
  claim never panics

  var bytes = text.into_bytes()
  bytes.retain(byte => not ignored.has(byte))
  for edit byte in bytes { byte = byte.lower_ascii() }
  bytes.into_text() else panic("dropping or changing ASCII characters leaves valid UTF-8")
}

pub fn loosen_all(take texts: List<Text>) -> List<Text> {
  claim result == readings_of(old texts)

  for edit text in texts { text = loosen(text) }
  texts
}

// What a loose field's reading means in the claims.
pub spec fn reading_of(text: Str) -> Text {
  opaque

  claim result.bytes == read_bytes(text.bytes)

  stays_utf8(text.bytes)
  read_bytes(text.bytes)
}

spec fn read_bytes(bytes: [u8]) -> [u8] {
  bytes.filter(byte => not is_dropped(byte)).map(byte => small_letter(byte))
}

// The bytes of a longer character are all over 127, so none of them is dropped or changed.
proof fn stays_utf8(bytes: [u8]) {
  require is_utf8(bytes)
  claim is_utf8(read_bytes(bytes))

  if bytes.size == 0 { return }
  utf8_rest(bytes)
  width = utf8_width(bytes[0])
  (first, rest) = (bytes[..width], bytes[width..])
  stays_utf8(rest)
  prove if bytes[0] >= 128 { read_bytes(first) == first }
  utf8_join(read_bytes(first), read_bytes(rest))
}

pub spec fn readings_of(texts: [Text]) -> [Text] { texts.map(text => reading_of(text)) }

// Punctuation is the visible ASCII characters that are neither letters nor digits.
spec fn is_dropped(byte: u8) -> Bool {
  byte is ' ' | '\t' | '\r' | '\n'
    or '!' <= byte <= '~' and not ('0' <= byte <= '9' or 'A' <= byte <= 'Z' or 'a' <= byte <= 'z')
}

spec fn small_letter(byte: u8) -> u8 {
  if 'A' <= byte <= 'Z' { byte + 32 } else { byte }
}

// The claims on comparisons and searches see a loose field's text only through its reading, so
// these two are why retyping a label is harmless.
pub proof fn case_changes_no_reading(a: Str, b: Str) {
  require a.size == b.size
  require every at in 0..a.size {
    a[at] == b[at] or a[at].is_letter() and b[at].is_letter() and (Int(a[at]) - b[at]).abs() == 32
  }

  claim reading_of(a) == reading_of(b)

  same_letters_read_the_same(a.bytes, b.bytes)
}

pub proof fn marks_change_no_reading(plain: Str, marked: Str, at: Size, marks: [u8]) {
  require at <= plain.size, marked.bytes == plain.bytes[..at] + marks + plain.bytes[at..]
  require every mark in marks { is_dropped(mark) }
  claim reading_of(marked) == reading_of(plain)

  prove plain.bytes == plain.bytes[..at] + plain.bytes[at..]
}

proof fn same_letters_read_the_same(a: [u8], b: [u8]) {
  require a.size == b.size
  require every at in 0..a.size { small_letter(a[at]) == small_letter(b[at]) }
  claim read_bytes(a) == read_bytes(b)

  if a.size > 0 { same_letters_read_the_same(a[..a.size - 1], b[..b.size - 1]) }
}
