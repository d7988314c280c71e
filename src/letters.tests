test "each way of typing a letter gives the same one" {
  expect standardize("Wasi") == "wasi"
  expect standardize(each("ñawi", "ÑAWI", "n\u{303}awi", "N\u{303}awi")) == "ñawi"
  expect standardize(each("t'anta", "t’anta", "Tʼanta")) == "t'anta"
  expect standardize("aywa:") == "aywa:"
}

test "letters that tell words apart are kept" {
  expect standardize("tanta") != standardize("t'anta")
  expect standardize("nawi") != standardize("ñawi")
  expect standardize("q\u{308}a") == "q\u{308}a"
}

test "anything but one run of letters is refused" {
  expect standardize(
    each("", " wasi", "wasi pi", "wasi-pi", "wasi?", "wasi2", "wa\u{0}si", "\u{303}a")
  ) is none
  expect standardize("ñ".repeat(100)) is not none
  expect standardize("ñ".repeat(101)) is none
}

test "a letter or an accent that can't be seen is refused, wherever it is" {
  unseen = each("\u{34f}", "\u{115f}", "\u{1160}", "\u{3164}", "\u{ffa0}")
  expect standardize(each(copy unseen, "{unseen}wasi", "wan{unseen}\u{303}u", "wasi{unseen}"))
    is none
}

// Returns what's left of a text when its accents are taken off.
fn bare(text: Str) -> Text {
  unicode.nfd(text)
    .char_list()
    .filter(char => char is not '\u{300}'..='\u{36f}')
    .map(char => "{char}")
    .join("")
}

test "of all of Unicode, only a to z, accents, the apostrophe and the colon get into a word" {
  set_time_limit(120s)
  var accepted = 0
  for code in 0..0x110000 {
    char = Char.of(u32(code)) else continue
    standard = standardize("a{char}") else continue
    expect bare(standard).bytes.all(byte => byte is 'a'..='z' | '\'' | ':')
    accepted += 1
  }

  // By Python's tables, 542 characters are a to z in either case, with any accents. The others are
  // the 111 accents that can be seen, three apostrophes and the colon.
  expect accepted == 542 + 111 + 4
}

test "of all that gets into a word, only A to Z are capitals, with any accents" {
  set_time_limit(120s)
  for code in 0..0x110000 {
    typed = "a{Char.of(u32(code)) else continue}"
    if standardize(typed) is none { continue }
    expect has_capital(typed) == bare(typed).bytes.any(byte => byte is 'A'..='Z')
  }
}

test "only a to z take accents" {
  expect standardize(each("t'\u{303}a", "t’\u{303}a", "tʼ\u{303}a", "ka:\u{301}")) is none
  expect standardize("q\u{308}\u{301}a") == "q\u{308}\u{301}a"
}

fn code_named_for(text: Str) -> Text? {
  (_, values) = try refusal_of(text).sentence()
  values[0].1
}

test code_named_for {
  "W\u{410}SI"          => "U+0410"  // As it was typed, and not in lower case,
  "wa\u{439}"           => "U+0439"  // nor with its accent off.
  "ø\u{301}"            => "U+00F8"
  "a\u{10428}"          => "U+10428"
  "wasi pi"             => "U+0020"
  "wa\u{0}si"           => "U+0000"
  "wasi\u{34f}"         => "U+034F"
  "\u{303}a"            => "U+0303"
  "t'\u{303}a"          => "U+0303"
  "\u{303}ŋ"            => "U+014B"
  "T’ÑʼĈ:ː"             => "U+02D0"
  "a".repeat(200) + "ʻ" => "U+02BB"
  "a".repeat(200)       => none
  ""                    => none
}

test "a word that's standard stays as it is" (text: Text) {
  if standardize(text) is some(standard) { expect standardize(standard) == standard }
}

expect runs("aña") == ["a", "añ", "aña", "ñ", "ña"]

test "every letter that has an accent is the same whether or not that's typed separately" {
  // These have all of the Latin, Greek and Cyrillic letters with accents.
  for code in 0xc0..0x2200 {
    composed = "{Char.of(u32(code)) else continue}"
    separate = unicode.nfd(composed)
    if separate != composed { expect standardize(composed) == standardize(separate) }
  }
}

table Keystroke  | typed: Str | letter: Str {
  a              | "a"        | "a"
  capital_a      | "A"        | "a"
  n              | "n"        | "n"
  composed       | "Ñ"        | "ñ"
  separate       | "n\u{303}" | "ñ"
  never_composed | "Q\u{308}" | "q\u{308}"
  straight       | "'"        | "'"
  curly          | "’"        | "'"
  modifier       | "ʼ"        | "'"
  colon          | ":"        | ":"
}

type Typing = List<Keystroke> where 1 <= it.size <= 50

test "a word keeps each of its letters, in order" (keys: Typing) {
  expect standardize(keys.map(key => key.typed).join("")) == keys.map(key => key.letter).join("")
}
