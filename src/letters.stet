// Words, roots and suffixes are compared letter for letter, however a keyboard wrote each letter.
import error
import unicode

// The longest words in use have about half as many.
pub const max_letters = 100

// Returns the text in lower case, with accents composed and a straight apostrophe. Returns none
// unless it's one run of letters, since dropping a stray character would change the word.
pub fn standardize(text: Str) -> Text? {
  // Accents come off first, since lowering a composed İ would drop its dot.
  lower = unicode.lower_simple(unicode.nfd(text))
  standard = unicode.nfc(lower).replace("’", "'").replace("ʼ", "'")
  chars = standard.char_list()
  first = try chars.first()

  // A piece that began with an accent could take it from the letter before it.
  if is_accent(first) or chars.size > max_letters { return none }
  if not chars.all(char => is_letter(char) or is_accent(char)) { return none }

  // A few of Unicode's letters and accents can't be seen, so nobody could tell why a word that
  // looks right doesn't match.
  if chars.any(char => unicode.is_default_ignorable(char)) { return none }
  standard
}

// The apostrophe marks an ejective, as in t'anta. Central varieties write a long vowel with a
// colon.
fn is_letter(char: Char) -> Bool { unicode.is_letter(char) or char is '\'' | ':' }

fn is_accent(char: Char) -> Bool { char is '\u{300}'..='\u{36f}' }

// Returns each run of consecutive letters in the word, once.
pub fn runs(word: Str) -> List<Text> {
  claim has_every_run(result, word)

  var found = Set<Text>()
  for start in 0..word.size {
    invariant every run: Text {
      every at in 0..start {
        if is_run_at(word, run, at) { found.has(run) }
      }
    }

    spec before = found
    for end in start + 1..word.size + 1 {
      invariant every run in before { found.has(run) }
      invariant every run: Text {
        if is_run_at(word, run, start) and start + run.size < end { found.has(run) }
      }

      prove every run: Text {
        if is_run_at(word, run, start) and start + run.size == end {
          word.slice(start, end) == some(run)
        }
      } by {
        utf8_match(word, run, start)
      }

      if word.slice(start, end) is some(run) { found.add(run) }
    }
  }

  found.keys()
}

pub spec fn has_every_run(found: [Text], word: [u8]) -> Bool {
  every run: Text {
    every at in 0..word.size {
      if is_run_at(word, run, at) { found.has(run) }
    }
  }
}

pub spec fn is_run_at(word: [u8], run: [u8], at: Int) -> Bool {
  run.size > 0 and appears_at(word, run, at)
}

// Standardizes a field of a request, or fails with 400.
pub fn read_field(field: Str, text: Str) -> Text {
  error.check_field(
    field,
    standardize(text),
    "must be 1 to 100 letters, with no spaces or punctuation",
  )
}
