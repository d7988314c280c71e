// Words, roots and suffixes are compared letter for letter, however a keyboard wrote each letter.
import error
import unicode

// The longest words in use have about half as many.
pub const max_letters = 100

// Returns the text in lower case, with accents composed and a straight apostrophe. Returns none
// unless it's one run of letters, since dropping a stray character would change the word.
pub fn standardize(text: Str) -> Text? {
  if stray_in(text) is not none { return none }

  // Accents come off first, since lowering a composed İ would drop its dot.
  lower = unicode.lower_simple(unicode.nfd(text))
  standard = unicode.nfc(lower).replace("’", "'").replace("ʼ", "'")
  if 1 <= standard.char_count() <= max_letters { standard } else { none }
}

// Returns a character that isn't allowed, as it was typed. Other letters are never guessed at,
// since a spelling may use ʻ for another sound than '.
fn stray_in(text: Str) -> Char? {
  chars = text.char_list()
  foreign = chars.first_where(char => not (is_a_to_z(char) or is_sign(char) or is_accent(char)))
  if foreign is some(char) { return char }

  // Only a to z take accents. A piece that began with one could take it from the letter before it.
  for i, char in chars {
    if is_accent(char) and (i == 0 or is_sign(chars[i - 1])) { return char }
  }

  none
}

// In either case, and with any accents that are composed with it.
fn is_a_to_z(char: Char) -> Bool {
  chars = unicode.nfd("{char}").char_list()
  chars[0] is 'a'..='z' | 'A'..='Z' and chars[1..].all(mark => is_accent(mark))
}

// The apostrophe marks an ejective, as in t'anta. Central varieties write a long vowel with a
// colon.
fn is_sign(char: Char) -> Bool { char is '\'' | '’' | 'ʼ' | ':' }

// One of these can't be seen, so nobody could tell why a word that looks right doesn't match.
fn is_accent(char: Char) -> Bool {
  char is '\u{300}'..='\u{36f}' and not unicode.is_default_ignorable(char)
}

pub fn has_capital(text: Str) -> Bool { text.char_list().any(char => unicode.is_upper(char)) }

// Returns each run of consecutive letters in the word, once.
pub fn runs(word: Str) -> List<Text> {
  claim has_every_run(result, word)

  var found = Set<Text>()
  for start in 0..word.size {
    invariant every run: Text {
      every at in 0..start {
        if is_run_at(word, run, at) { found.has(run) }
      }
    }

    spec before = found
    for end in start + 1..word.size + 1 {
      invariant every run in before { found.has(run) }
      invariant every run: Text {
        if is_run_at(word, run, start) and start + run.size < end { found.has(run) }
      }

      prove every run: Text {
        if is_run_at(word, run, start) and start + run.size == end {
          word.slice(start, end) == some(run)
        }
      } by {
        utf8_match(word, run, start)
      }

      if word.slice(start, end) is some(run) { found.add(run) }
    }
  }

  found.keys()
}

pub spec fn has_every_run(found: [Text], word: [u8]) -> Bool {
  every run: Text {
    every at in 0..word.size {
      if is_run_at(word, run, at) { found.has(run) }
    }
  }
}

pub spec fn is_run_at(word: [u8], run: [u8], at: Int) -> Bool {
  run.size > 0 and appears_at(word, run, at)
}

// Standardizes a field of a request, or fails with 400.
pub fn read_field(field: Str, text: Str) -> Text {
  standardize(text) else fail error.with_field(refusal_of(text), field)
}

fn refusal_of(text: Str) -> error.Error {
  stray = stray_in(text) else return error.bad_request("must be 1 to 100 letters")

  // A message may be logged, and the character is part of someone's word, so it goes in a sentence.
  error.with_sentence(
    error.bad_request("has a character that isn't allowed"),
    `can't have {code} there: the letters are a to z with or without accents, ' and :`,
    [("code", "U+{Int(stray).hex(4).upper_ascii()}")],
  )
}
