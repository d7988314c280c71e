test "each way of typing a letter gives the same one" {
  expect standardize("Wasi") == "wasi"
  expect standardize(each("ñawi", "ÑAWI", "n\u{303}awi", "N\u{303}awi")) == "ñawi"
  expect standardize(each("t'anta", "t’anta", "Tʼanta")) == "t'anta"
  expect standardize("aywa:") == "aywa:"
}

test "letters that tell words apart are kept" {
  expect standardize("tanta") != standardize("t'anta")
  expect standardize("nawi") != standardize("ñawi")
  expect standardize("q\u{308}a") == "q\u{308}a"
}

test "anything but one run of letters is refused" {
  expect standardize(
    each("", " wasi", "wasi pi", "wasi-pi", "wasi?", "wasi2", "wa\u{0}si", "\u{303}a")
  ) is none
  expect standardize("ñ".repeat(100)) is not none
  expect standardize("ñ".repeat(101)) is none
}

test "a word that's standard stays as it is" (text: Text) {
  if standardize(text) is some(standard) { expect standardize(standard) == standard }
}

expect runs("aña") == ["a", "añ", "aña", "ñ", "ña"]
