// Shortens a word's answer, so that a reading that several varieties share is shown once.
import ./answers { Answer }
import ./differences { Difference, Distinction, values_of }
import ./readings { Reading, Repeat }

// `long` has to be worked out from the same distinctions.
pub fn fold(long: Answer, distinctions: [Distinction]) -> Answer {
  likenesses = long.readings.map(reading => likeness_of(reading, long.differences))
  groups = groups_of(likenesses, long.readings.map(reading => reading.variety))
  shown = groups.map(group => shown_for(group, long.readings))
  Answer {
    word: long.word,
    status: long.status,
    differences: differences.find(shown, distinctions),
    agreed: long.agreed,
    readings: shown,
  }
}

// What a reading has to share with another to repeat it. Without `values`, folding could hide a
// difference that would change the testimony.
data Likeness {
  pieces: List<(Text, Text, Text)>,  // Each one's letters, form and explanation.
  values: List<(Text, List<Text>)>,  // The word's differences that it speaks on, and what it says.
}

fn likeness_of(reading: Reading, differing: [Difference]) -> Likeness {
  Likeness {
    pieces: reading.pieces.map(piece => (piece.written, piece.form, piece.explanation)),
    values: differing.filter_map(difference => said_on(reading, difference.distinction)),
  }
}

// Silence is left out, since a word with many differences would run out of memory on it.
fn said_on(reading: Reading, distinction: Text) -> (Text, List<Text>)? {
  values = values_of(reading, distinction)
  if values.is_empty() { none } else { (distinction, values) }
}

// Returns the positions of the readings that are shown as one, with the one that stays first.
// Among readings that are alike, each variety's first go together, then each one's second, and so
// on. That gives each repeat the first place that lacks its variety, without a search for it.
fn groups_of(likenesses: [Likeness], varieties: [Text]) -> List<List<Size>> {
  ranks = ranks_of(likenesses, varieties)
  var groups = List<List<Size>>(), group_at = Map<(Likeness, Int), Size>()
  for position, likeness in likenesses {
    key = (likeness, ranks[position])
    if group_at.get(key) is some(at) {
      groups[at].push(position)
    } else {
      group_at[key] = groups.size
      groups.push([position])
    }
  }

  groups
}

// Returns how many earlier readings of its own variety each reading is like.
fn ranks_of(likenesses: [Likeness], varieties: [Text]) -> List<Int> {
  var ranks = List<Int>(), counts = Map<(Likeness, Text), Int>()
  for position, likeness in likenesses {
    key = (likeness, varieties[position])
    rank = counts.get(key) else 0
    ranks.push(rank)
    counts[key] = rank + 1
  }

  ranks
}

fn shown_for(group: [Size], long: [Reading]) -> Reading {
  also_in = group[1..].map(at => Repeat { variety: long[at].variety, id: long[at].id })
  Reading { ..long[group[0]], also_in }
}
