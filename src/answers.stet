// What a colleague is told about a word.
import json { Json }
import ./chains { TooManyReadings }
import ./differences {
  Agreement, Difference, Distinction, is_real, is_what_is_agreed, misses_none, repeats_none,
}
import ./grammar { Grammar }
import ./readings {
  Reading, are_given_once, has_all, has_no_repeats, has_none, has_too_many, total_pieces,
  is_allowed, spells, split_of, is_rightly_marked,
}

pub type Status = known | unknown
pub Status is Json

pub data Answer {
  word: Text,
  differences: List<Difference>,
  agreed: List<Agreement>,
  readings: List<Reading>,
}

pub fn Answer.status(self) -> Status {
  if @readings.is_empty() { :unknown } else { :known }
}

// The reply for a single word. The status isn't a field, since a passage's part writes its own.
pub fn Answer.to_json(self) -> Text {
  json.object()
    .put("word", @word)
    .put("status", @status())
    .put("differences", @differences)
    .put("agreed", @agreed)
    .put("readings", @readings)
    .finish()
}

// What the seniors have entered that bears on a word. `confirmed` has the ids of readings.
pub data Rules { grammars: List<Grammar>, distinctions: List<Distinction>, confirmed: Set<Text> }

pub fn for_word(word: Str, rules: Rules) -> Answer {
  // A word is refused just when its readings have over 10,000 pieces between them.
  claim if fails { has_too_many(rules.grammars, word, 10_000) }
  claim if succeeds { total_pieces(result.readings) <= 10_000 }

  // Nor can a word go unanswered through a crash, or a search that never ends.
  claim never panics
  claim terminates

  // Every reading spells the word, and is one that a single variety's rules give it.
  claim if succeeds {
    result.word == word and every reading in result.readings { spells(reading, word) }
  }

  claim if succeeds {
    every reading in result.readings { is_allowed(reading, rules.grammars, word) }
  }

  // No reading is left out, and the word is unknown just when the rules give it none.
  claim if succeeds { has_all(result.readings, rules.grammars, word) }
  claim if succeeds {
    (result.status() is :unknown) == has_none(rules.grammars, word)
  }

  // No reading is listed twice.
  claim if succeeds and are_given_once(rules.grammars) { has_no_repeats(result.readings) }

  // Every important disagreement is highlighted once, and nothing else is.
  claim if succeeds {
    misses_none(result.differences, result.readings, rules.distinctions)
  }

  claim if succeeds {
    every difference in result.differences {
      is_real(difference, result.readings, rules.distinctions)
    }
  }

  claim if succeeds { repeats_none(result.differences, rules.distinctions) }

  // Whatever is important and is said by every reading is pointed out, and nothing else is.
  claim if succeeds {
    is_what_is_agreed(result.agreed, result.readings, rules.distinctions)
  }

  // A reading's id is worked out from the very pieces that are shown.
  claim if succeeds {
    every reading in result.readings { reading.id == readings.id_of(reading.pieces) }
  }

  // The confirmed readings are marked, and none comes after one that isn't.
  claim if succeeds {
    every reading in result.readings { is_rightly_marked(reading, rules.confirmed) }
  }

  claim if succeeds { has_confirmed_first(result.readings) }

  // Nothing is folded.
  claim if succeeds {
    every reading in result.readings { reading.also_in is none }
  }

  found = confirmed_first(readings.find(rules.grammars, word, rules.confirmed))
  Answer {
    word,
    differences: differences.find(found, rules.distinctions),
    agreed: differences.agreed(found, rules.distinctions),
    readings: found,
  }
}

// Returns the ids of the readings that a colleague who asks about the word is shown as confirmed.
pub fn shown_as_confirmed(word: Str, rules: Rules) -> List<Text> {
  // It never disagrees with the word's answer, and has none if the word is refused.
  claim every id: Text {
    result.has(id)
      == (for_word(word, rules) returns told
        and any reading in told.readings { reading.id == id and reading.is_confirmed })
  }

  claim succeeds

  answer = for_word(word, rules) catch TooManyReadings(_) { return [] }
  answer.readings.filter(reading => reading.is_confirmed).filter_map(reading => reading.id)
}

spec fn has_confirmed_first(shown: [Reading]) -> Bool {
  every later, reading in shown {
    if reading.is_confirmed {
      every i in 0..later { shown[i].is_confirmed }
    }
  }
}

fn confirmed_first(found: [Reading]) -> List<Reading> {
  claim has_confirmed_first(result)
  claim is_permutation(result, found), total_pieces(result) == total_pieces(found)
  claim if has_no_repeats(found) { has_no_repeats(result) }

  claim every reading in found { result.has(reading) },
    every reading in result { found.has(reading) }

  found.filter(reading => reading.is_confirmed) + found.filter(reading => not reading.is_confirmed)
}
