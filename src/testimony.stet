// What a colleague is told about a passage.
import format
import json { Json }
import ./answers { Answer, Rules }
import ./chains { TooManyReadings }
import ./differences { Agreement, Difference }
import ./errors
import ./given_names
import ./letters
import ./readings { Reading }
import ./segments { Segment }
import ./words

// The most pieces that a passage's readings may have between them.
const max_pieces = 30_000

// `to_check` has positions in `parts`.
pub data Passage is Json { parts: List<Part>, to_check: List<Size> }

pub data Part is Json { text: Text, outcome: format.Flat<Outcome> }

pub type Outcome =
  | gap
  | known(Findings)
  | unknown(Findings)
  | unreadable(Refusal)
  | too_many_readings(Refusal)

pub Outcome is Json { tag = :member("status") }

// A word's answer, apart from its status.
pub data Findings {
  word: Text,
  differences: List<Difference>,
  agreed: List<Agreement>,
  readings: List<Reading>,
}

pub data Refusal { error: Text }

// Fails if the readings to be shown have over 30,000 pieces between them.
pub fn for_passage(text: Str, names: Set<Text>, entered: Rules) -> Passage {
  rules = given_names.added_to(entered, names)
  var parts = List<Part>(), to_check = List<Size>(), piece_count = 0
  for position, segment in segments.split(text) {
    outcome = outcome_of(segment, rules)

    // This can't wait for the last word, since 200 full answers wouldn't fit in memory.
    piece_count += outcome.piece_count()
    if piece_count > max_pieces { fail TooManyReadings {} }

    if outcome.needs_check() { to_check.push(position) }
    parts.push(Part { text: segment.text, outcome: format.Flat(outcome) })
  }

  Passage { parts, to_check }
}

// A word is answered or refused by the same calls as when it's asked about alone.
fn outcome_of(segment: Segment, rules: Rules) -> Outcome {
  if segment.is_gap { return :gap }
  standard = letters.read_field("word", segment.text) catch refused {
    return :unreadable(Refusal { error: errors.message_of(refused) })
  }

  answer = words.answer(standard, rules) catch refused {
    return :too_many_readings(Refusal { error: errors.message_of(refused) })
  }

  Answer { word, status, differences: differing, agreed, readings: found } = take answer
  findings = Findings { word, differences: differing, agreed, readings: found }
  match status {
    :known => :known(findings)
    :unknown => :unknown(findings)
  }
}

fn Outcome.piece_count(self) -> Int {
  match self {
    :known(found) | :unknown(found) => found.readings.sum(reading => reading.pieces.size)
    :gap | :unreadable(_) | :too_many_readings(_) => 0
  }
}

// A confirmation doesn't settle which reading the witness meant.
fn Outcome.needs_check(self) -> Bool {
  match self {
    :gap => false
    :known(found) => not found.differences.is_empty()
    :unknown(_) | :unreadable(_) | :too_many_readings(_) => true
  }
}
