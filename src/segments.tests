// Returns the text with each of its words in angle brackets.
fn marked(text: Str) -> Text {
  split(text)
    .map(segment => if segment.is_gap { segment.text } else { "<{segment.text}>" })
    .join("")
}

test marked {
  "¿Wasipis? WASIS,\nllaqtapi." => "¿<Wasipis>? <WASIS>,\n<llaqtapi>."
  "wasi-pi tʻanta 1990 wasi:"   => "<wasi-pi> <tʻanta> <1990> <wasi:>"
  "'wasi' ‘wasi’ : t'anta"      => "<'wasi'> <‘wasi’> <:> <t'anta>"
  "wasi—pi\u{a0}«n\u{303}a»"    => "<wasi>—<pi>\u{a0}«<n\u{303}a>»"
  ". \u{303}a\u{200b}b"         => ". <\u{303}a\u{200b}b>"
  "... "                        => "... "
  ""                            => ""
}

test "of all of Unicode, only white space and the listed marks are separators" {
  white_space = "\t\n\u{b}\u{c}\r \u{85}\u{a0}\u{1680}\u{2028}\u{2029}\u{202f}\u{205f}\u{3000}"
  listed = Set.of((white_space + `.,;!?¿¡"“”«»()[]…–—`).char_list())
  for code in 0..0x110000 {
    char = Char.of(u32(code)) else continue
    expect is_separator(char) == (listed.has(char) or 0x2000 <= code <= 0x200a)
  }
}

test "a gap has only separators, and a word has none" (text: Text) {
  segments = split(text)
  expect segments.map(segment => segment.text).join("") == text
  for segment in segments {
    expect segment.text.char_list().all(char => is_separator(char) == segment.is_gap)
  }
}
