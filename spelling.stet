// How a loose field reads a text, so that labels agree however they were typed.

const ignored = ascii_set(" \t\r\n!\"#$%&'()*+,-./:;<=>?@[\\]^_`\{|}~")

// Reads A to Z as a to z, and drops spaces, tabs, carriage returns, line feeds and ASCII
// punctuation. Every other character is kept.
pub fn loosen(take text: Text) -> Text {
  var bytes = text.into_bytes()
  bytes.retain(byte => not ignored.has(byte))
  for edit byte in bytes { byte = byte.lower_ascii() }
  bytes.into_text() else panic("dropping or changing ASCII characters leaves valid UTF-8")
}
