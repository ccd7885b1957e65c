// How a loose field reads a text, so that labels agree however they were typed or pasted.

import ./blank { is_blank_spec, is_invisible, is_invisible_spec }

const alphanumeric = ascii_set_where(byte => byte is '0'..='9' | 'A'..='Z' | 'a'..='z')

// Reads A to Z as a to z, and drops the invisible characters, ASCII punctuation and U+2010 to
// U+2027. Every other character is kept.
pub fn loosen(take text: Text) -> Text {
  claim result == reading_of(old text)
  claim never panics

  reading = if text.bytes.is_ascii() { loosen_ascii(text) } else { loosen_characters(text) }
  proof utf8_back(reading, reading_of(old text))
  reading
}

fn loosen_characters(text: Str) -> Text {
  claim utf8_chars(result) == read_codes(utf8_chars(text))

  var reading = ""
  reading.reserve(text.size)
  for character in text.chars {
    invariant utf8_chars(reading) + read_codes(utf8_chars(_rest)) == read_codes(utf8_chars(text))

    if not is_dropped(character) {
      proof utf8_push(reading, Int(character.lower_ascii()))
      reading.push_char(character.lower_ascii())
    }
  }

  reading
}

fn is_dropped(character: Char) -> Bool {
  claim result == is_dropped_spec(Int(character))

  is_invisible(character)
    or character is '!'..='/' | ':'..='@' | '['..='`' | '{'..='~' | '\u{2010}'..='\u{2027}'
}

// This works in place, which is faster. Of ASCII, only the letters and digits are kept.
fn loosen_ascii(take text: Text) -> Text {
  proved require every byte in text.bytes { byte < 128 }
  claim utf8_chars(result) == read_codes(utf8_chars(old text))

  var bytes = text.into_bytes()
  proof ascii_reads_by_byte(bytes)
  bytes.retain(byte => alphanumeric.has(byte))
  for edit byte in bytes { byte = byte.lower_ascii() }
  proof ascii_codes(bytes)
  bytes.into_text() else panic("ASCII is valid UTF-8")
}

proof fn ascii_codes(bytes: [u8]) {
  require every byte in bytes { byte < 128 }
  claim utf8_chars(bytes) == bytes.map(byte => Int(byte))

  if bytes.size > 0 { ascii_codes(bytes[1..]) }
}

proof fn ascii_reads_by_byte(bytes: [u8]) {
  require every byte in bytes { byte < 128 }
  claim read_codes(utf8_chars(bytes))
    == bytes
      .filter(byte => alphanumeric.has(byte))
      .map(byte => byte.lower_ascii())
      .map(byte => Int(byte))

  if bytes.size > 0 { ascii_reads_by_byte(bytes[1..]) }
}

pub fn loosen_all(take texts: List<Text>) -> List<Text> {
  claim result == readings_of(old texts)

  for edit text in texts { text = loosen(text) }
  texts
}

// What a loose field's reading means in the claims.
pub spec fn reading_of(text: Str) -> Text {
  opaque

  claim utf8_chars(result) == read_codes(utf8_chars(text))

  read_bytes(text.bytes)
}

spec fn read_codes(codes: [Int]) -> [Int] {
  codes.filter(code => not is_dropped_spec(code)).map(code => small_letter(code))
}

// This shows that some text has those code points.
spec fn read_bytes(bytes: [u8]) -> [u8] {
  claim result.size <= bytes.size and is_utf8(result)
  claim utf8_chars(result) == read_codes(utf8_chars(bytes))

  if bytes.size == 0 or not utf8_whole(bytes, 0) { return [] }
  code = utf8_point(bytes, 0)
  rest = read_bytes(bytes[utf8_width(bytes[0])..])
  if is_dropped_spec(code) { return rest }
  first = utf8_of(small_letter(code))
  utf8_one(small_letter(code))
  utf8_join(first, rest)
  utf8_chars_join(first, rest)
  first + rest
}

pub spec fn readings_of(texts: [Text]) -> [Text] { texts.map(text => reading_of(text)) }

// ASCII punctuation is the visible ASCII characters that are neither letters nor digits.
spec fn is_dropped_spec(code: Int) -> Bool {
  is_invisible_spec(code)
    or 0x2010 <= code <= 0x2027
    or '!' <= code <= '~' and not ('0' <= code <= '9' or 'A' <= code <= 'Z' or 'a' <= code <= 'z')
}

spec fn small_letter(code: Int) -> Int {
  if 'A' <= code <= 'Z' { code + 32 } else { code }
}

// The claims on comparisons and searches see a loose field's text only through its reading, so
// these two are why retyping a label is harmless.
pub proof fn case_changes_no_reading(a: Str, b: Str) {
  spec xs = utf8_chars(a)
  spec ys = utf8_chars(b)

  require xs.size == ys.size
  require every at, x in xs {
    x == ys[at] or 'A' <= min(x, ys[at]) <= 'Z' and (x - ys[at]).abs() == 32
  }

  claim reading_of(a) == reading_of(b)

  same_letters_read_the_same(xs, ys)
  utf8_back(reading_of(a), reading_of(b))
}

pub proof fn marks_change_no_reading(plain: Str, marked: Str, at: Size, marks: Str) {
  require plain.is_boundary(at), marked.bytes == plain.bytes[..at] + marks.bytes + plain.bytes[at..]
  require every mark in utf8_chars(marks) { is_dropped_spec(mark) }
  claim reading_of(marked) == reading_of(plain)

  (before, after) = (plain.bytes[..at], plain.bytes[at..])
  utf8_chars_cut(plain, at)
  utf8_chars_join(marks, after)
  utf8_chars_join(before, marks.bytes + after)
  utf8_back(reading_of(marked), reading_of(plain))
}

// A text of only invisible characters is blank on a loose field too.
pub proof fn blank_reads_as_blank(text: Str) {
  require is_blank_spec(text)
  claim is_blank_spec(reading_of(text))
}

proof fn same_letters_read_the_same(a: [Int], b: [Int]) {
  require a.size == b.size
  require every at in 0..a.size { small_letter(a[at]) == small_letter(b[at]) }
  claim read_codes(a) == read_codes(b)

  if a.size > 0 { same_letters_read_the_same(a[..a.size - 1], b[..b.size - 1]) }
}
