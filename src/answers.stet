// What a colleague is told about a word.
import json { Json }
import ./differences { Difference, Distinction }
import ./grammar { Grammar }
import ./readings { Reading }

pub type Status = known | unknown

pub data Answer is Json {
  word: Text,
  status: Status,
  differences: List<Difference>,
  readings: List<Reading>,
}

pub fn for_word(word: Str, grammars: [Grammar], distinctions: [Distinction]) -> Answer {
  found = readings.find(grammars, word)
  Answer {
    word,
    status: if found.is_empty() { :unknown } else { :known },
    differences: differences.find(found, distinctions),
    readings: found,
  }
}
