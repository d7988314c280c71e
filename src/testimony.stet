// What a colleague is told about a passage.
import format
import json { Json }
import unicode
import ./answers { Answer, Rules }
import ./chains { TooManyReadings }
import ./differences { Distinction }
import ./errors
import ./folding
import ./given_names { is_built_on_name }
import ./letters
import ./readings { Reading, has_all, is_allowed, total_pieces }
import ./segments { Segment }

// The most pieces that a passage's readings may have between them.
const max_pieces_per_passage = 30_000

// `to_check` has positions in `parts`.
pub data Passage is Json { parts: List<Part>, to_check: List<Size> }

// A word or a gap.
pub data Part is Json { text: Text, outcome: format.Flat<Outcome> }

pub type Outcome =
  | gap
  | known(Answer)
  | unknown(Answer)
  | unreadable(Refusal)
  | too_many_readings(Refusal)

pub Outcome is Json { tag = :member("status") }

pub data Refusal { error: Text }

// The names have to be in standard form.
pub fn for_passage(text: Str, names: Set<Text>, entered: Rules) -> Passage {
  // The parts give back the text exactly.
  claim if succeeds { result.parts.flat_map(part => part.text.bytes) == text.bytes }

  // Each segment has a part, which says what its word would be told alone, given the names.
  claim if succeeds {
    result.parts.size == segments.split(text).size and every i, segment in segments.split(text) {
      result.parts[i].text == segment.text
        and result.parts[i].outcome.value
          == outcome_of(segment, given_names.added_to(entered, names))
    }
  }

  // A word has every reading that it has without the names, and no others but those of a name.
  claim if succeeds {
    every part in result.parts { has_right_readings(part.outcome.value, entered, names) }
  }

  // The words to check are listed in order, and no others are.
  claim if succeeds { lists_what_to_check(result.to_check, result.parts) }

  // No name hides a word that has no capital. Unless it's to check, the seniors' rules alone give
  // it a reading.
  claim if succeeds {
    every position, part in result.parts {
      if part.outcome.value is :known(found) and not result.to_check.has(position) {
        is_capitalized(part.text)
          or any reading in found.readings { is_allowed(reading, entered.grammars, found.word) }
      }
    }
  }

  // A passage is refused just when it would show over 30,000 pieces.
  claim if succeeds {
    result.parts.sum(part => pieces_shown(part.outcome.value)) <= 30_000
  } else {
    any count in 0..=segments.split(text).size {
      segments.split(text)[..count]
          .sum(segment => pieces_shown(outcome_of(segment, given_names.added_to(entered, names))))
        > 30_000
    }
  }

  rules = given_names.added_to(entered, names)
  typed = segments.split(text)
  var parts = List<Part>(), to_check = List<Size>(), piece_count = 0
  for position, segment in typed {
    invariant parts.size == position and every i, part in parts {
      part.text == typed[i].text and part.outcome.value == outcome_of(typed[i], rules)
    }

    invariant every part in parts { has_right_readings(part.outcome.value, entered, names) }
    invariant parts.flat_map(part => part.text.bytes)
      == typed[..position].flat_map(each => each.text.bytes)
    invariant piece_count == typed[..position].sum(each => pieces_shown(outcome_of(each, rules)))
    invariant lists_what_to_check(to_check, parts)
    invariant piece_count == parts.sum(part => pieces_shown(part.outcome.value)) <= 30_000

    outcome = outcome_of(segment, rules)
    prove has_right_readings(outcome, entered, names) by {
      if outcome is :known(found) | :unknown(found) {
        given_names.only_add_readings(
          found.readings, rules.grammars, entered.grammars, names, found.word,
        )
      }
    }

    // This can't wait for the last word, since 200 full answers wouldn't fit in memory.
    piece_count += outcome.piece_count()
    prove piece_count == typed[..position + 1].sum(each => pieces_shown(outcome_of(each, rules)))
    if piece_count > max_pieces_per_passage { fail TooManyReadings {} }

    if outcome.needs_check(segment.text) { to_check.push(position) }
    parts.push(Part { text: segment.text, outcome: format.Flat(outcome) })
  }

  Passage { parts, to_check }
}

// A word is answered or refused by the same calls as when it's asked about alone.
fn outcome_of(segment: Segment, rules: Rules) -> Outcome {
  claim match result {
    :gap => segment.is_gap
    :unreadable(_) => not segment.is_gap and letters.standardize(segment.text) is none
    :too_many_readings(_) => not segment.is_gap
      and letters.standardize(segment.text) is some(word)
      and answers.for_word(word, rules) fails
    :known(found) | :unknown(found) => not segment.is_gap
      and letters.standardize(segment.text) == found.word
      and answers.for_word(found.word, rules) returns alone
      and found == alone
      and (result is :known(_)) == (alone.status() is :known)
  }

  if segment.is_gap { return :gap }
  standard = letters.read_field("word", segment.text) catch refused {
    return :unreadable(Refusal { error: errors.message_of(refused) })
  }

  answer = answers.for_word(standard, rules) catch TooManyReadings(_) {
    return :too_many_readings(Refusal { error: errors.message_of(errors.too_many_readings(:word)) })
  }

  match answer.status() {
    :known => :known(answer)
    :unknown => :unknown(answer)
  }
}

fn Outcome.piece_count(self) -> Int {
  match self {
    :known(found) | :unknown(found) => found.readings.sum(reading => reading.pieces.size)
    :gap | :unreadable(_) | :too_many_readings(_) => 0
  }
}

// A confirmation doesn't settle which reading the witness meant.
fn Outcome.needs_check(self, typed: Str) -> Bool {
  match self {
    :gap => false
    :known(found) => not found.differences.is_empty()
      or may_end_in_punctuation(typed)
      or may_be_hidden_by_name(typed, found.readings)
    :unknown(_) | :unreadable(_) | :too_many_readings(_) => true
  }
}

// A colon is read as a letter, and the text can't settle whether it was meant as one.
fn may_end_in_punctuation(typed: Str) -> Bool { typed.ends_with(":") }

// With the name Killa, "killapi" is known even if nobody has entered the word for "month".
fn may_be_hidden_by_name(typed: Str, found: [Reading]) -> Bool {
  not letters.has_capital(typed)
    and found.all(reading => reading.pieces.any(piece => piece.kind is :name))
}

// Folds each word's answer. The limits have been applied by then, so they count every reading.
pub fn fold(long: Passage, distinctions: [Distinction]) -> Passage {
  claim result.to_check == long.to_check
  claim result.parts.size == long.parts.size and every i, part in long.parts {
    result.parts[i].text == part.text
      and result.parts[i].outcome.value == part.outcome.value.folded(distinctions)
  }

  parts = long.parts.map(part => Part {
    text: part.text,
    outcome: format.Flat(part.outcome.value.folded(distinctions)),
  })

  Passage { parts, to_check: long.to_check }
}

fn Outcome.folded(self, distinctions: [Distinction]) -> Outcome {
  // A known word is folded just as it is alone, and any other part is left as it was.
  claim if self is :known(long) {
    result == :known(folding.fold(long, distinctions))
  } else {
    result == self
  }

  match self {
    :known(found) => :known(folding.fold(found, distinctions))
    :gap | :unknown(_) | :unreadable(_) | :too_many_readings(_) => self
  }
}

// ## What a right passage is
// For claims. The code above doesn't use these, so a slip there can't change them too.

spec fn has_right_readings(outcome: Outcome, entered: Rules, names: Set<Text>) -> Bool {
  if outcome is :known(found) | :unknown(found) {
    has_all(found.readings, entered.grammars, found.word) and every reading in found.readings {
      is_allowed(reading, entered.grammars, found.word)
        or is_built_on_name(reading, entered.grammars, names)
    }
  }
}

spec fn lists_what_to_check(to_check: [Size], parts: [Part]) -> Bool {
  (every i in 1..to_check.size { to_check[i - 1] < to_check[i] })
    and (every position in to_check { position < parts.size })
    and every position, part in parts { to_check.has(position) == not is_settled(part) }
}

// It's a gap, or a known word that leaves no doubt.
spec fn is_settled(part: Part) -> Bool {
  :known(found) = part.outcome.value else return part.outcome.value is :gap
  found.differences.size == 0
    and part.text.bytes.last() != some(':')
    and (is_capitalized(part.text) or any reading in found.readings {
      every piece in reading.pieces { piece.kind is not :name }
    })
}

spec fn is_capitalized(typed: Str) -> Bool {
  any char in typed.char_list() { unicode.is_upper(char) }
}

spec fn pieces_shown(outcome: Outcome) -> Int {
  claim result >= 0

  if outcome is :known(found) | :unknown(found) { total_pieces(found.readings) } else { 0 }
}
