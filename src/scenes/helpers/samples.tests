// Sets of rules that scenes start from.
import /src/grammar { SpellingChange }
import ./requests { Entry, add_class, add_piece, add_variety, root, set_distinction, suffix }

// The ids that `add_sample_rules` gives to some of its pieces.
pub const cusco_wasi = 1  // It has this id after `add_nouns("cusco")` or `add_wasin` too.
pub const cusco_kuna = 3
pub const cusco_pi = 4
pub const cusco_si = 7
pub const ayacucho_wasi = 8

// No scene enters this many.
pub const missing_piece = 99

// Enters the rules of examples/nouns.sh.
pub fn add_sample_rules() {
  set_distinction("evidence", is_important: true)
  classes = ["noun", "owner", "plural", "case", "additive", "evidential"]
  for (variety, short_mi, too) in [("cusco", "n", "pis"), ("ayacucho", "m", "pas")] {
    add_variety(variety)
    for i, class in classes { add_class(variety, class, after: classes[..i]) }
    for entry in [
      root("wasi", "noun").explained("house"),
      suffix("n", "owner").explained("his or her"),
      suffix("kuna", "plural").explained("more than one"),
      suffix("pi", "case").explained("in, at"),
      suffix(too, "additive").explained("too, even"),
      evidential("mi", short_mi, "firsthand").explained("the speaker knows it firsthand"),
      evidential("si", "s", "reported").explained("the speaker was told it"),
    ] {
      _ = add_piece(variety, entry)
    }
  }
}

pub fn evidential(
  form: Str,
  short: Str,
  value: Str,
  note: Str = "Shortened after a vowel",
) -> Entry {
  vowels: List<Text> = ["a", "e", "i", "o", "u", "á", "é", "í", "ó", "ú"]
  change = SpellingChange { written: short, after: vowels, explanation: note }
  Entry { ..suffix(form, "evidential"), spelling_changes: [change] }.meaning("evidence", value)
}

// Enters a variety that has just the root "wasi", in the class "noun".
pub fn add_nouns(variety: Str) {
  add_variety(variety)
  add_class(variety, "noun")
  _ = add_piece(variety, Entry { ..root("wasi", "noun"), explanation: "house" })
}

// The ids that `add_wasin` gives to its two suffixes.
pub const owner_n = 2
pub const firsthand_n = 3

// In Cusco, "wasin" is "their house", or "it's a house, as I know firsthand".
pub fn add_wasin() {
  add_nouns("cusco")
  set_distinction("evidence", is_important: true)
  add_class("cusco", "owner", after: ["noun"])
  add_class("cusco", "evidence", after: ["noun"])
  _ = add_piece("cusco", suffix("n", "owner"))
  _ = add_piece("cusco", suffix("n", "evidence").meaning("evidence", "firsthand"))
}

// In each of these varieties of the sample, -pi then has two senses, and may follow another.
pub fn add_second_pi(varieties: [Str]) {
  for variety in varieties {
    add_class(variety, "case", after: ["case"])
    _ = add_piece(variety, suffix("pi", "case").explained("again"))
  }
}
