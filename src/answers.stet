// What a colleague is told about a word.
import json { Json }
import ./differences { Difference, Distinction }
import ./grammar { Grammar }
import ./readings { Reading }

pub type Status = known | unknown

pub data Answer is Json {
  word: Text,
  status: Status,
  differences: List<Difference>,
  readings: List<Reading>,
}

// What the seniors have entered that bears on a word. `confirmed` has the ids of readings.
pub data Rules { grammars: List<Grammar>, distinctions: List<Distinction>, confirmed: Set<Text> }

pub fn for_word(word: Str, rules: Rules) -> Answer {
  found = confirmed_first(readings.find(rules.grammars, word, rules.confirmed))
  Answer {
    word,
    status: if found.is_empty() { :unknown } else { :known },
    differences: differences.find(found, rules.distinctions),
    readings: found,
  }
}

fn confirmed_first(found: [Reading]) -> List<Reading> {
  found.filter(reading => reading.is_confirmed) + found.filter(reading => not reading.is_confirmed)
}
