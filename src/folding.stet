// Shortens a word's answer, so that a reading that several varieties share is shown once.
part proofs/folding

import ./answers { Answer }
import ./differences {
  Distinction, disagree, is_real, is_what_is_agreed, misses_none, repeats_none, says, values_of,
}
import ./readings { Reading, Repeat }

// ## What a right fold is

// Each group has the positions in the long answer of a reading that stays, and then of its repeats.
spec data Folding { groups: [[Size]] }

pub spec fn is_folded(shown: [Reading], long: [Reading], distinctions: [Distinction]) -> Bool {
  any folding: Folding {
    has_each_once(folding.groups, long.size)
      and has_right_places(folding.groups, long, distinctions)
      and shown.size == folding.groups.size
      and every i, group in folding.groups { stands_for(shown[i], group, long) }
  }
}

// Each position is in just one group. The groups are in the old order, and so is each one's list.
spec fn has_each_once(groups: [[Size]], count: Int) -> Bool {
  (every group in groups {
    group.size > 0 and (every position in group { position < count }) and every i in 0..group.size {
      every j in 0..i { group[j] < group[i] }
    }
  })
    and (every position in 0..count {
      any group in groups { group.has(position) }
    })
    and every i, group in groups {
      every j in 0..i {
        groups[j][0] < group[0] and every position in group { not groups[j].has(position) }
      }
    }
}

// A group has repeats of its first reading, each from another variety. A reading passes over an
// earlier one that it repeats only if that has its variety by then.
spec fn has_right_places(groups: [[Size]], long: [Reading], distinctions: [Distinction]) -> Bool {
  if has_each_once(groups, long.size) {
    every i, group in groups {
      every at in group {
        repeats(long[at], long[group[0]], distinctions)
          and (every other in group { other == at or long[other].variety != long[at].variety })
          and every j in 0..i {
            if repeats(long[at], long[groups[j][0]], distinctions) {
              any other in groups[j] { other < at and long[other].variety == long[at].variety }
            }
          }
      }
    }
  }
}

spec fn repeats(one: Reading, other: Reading, distinctions: [Distinction]) -> Bool {
  one.pieces.size == other.pieces.size
    and (every i, piece in one.pieces {
      piece.written == other.pieces[i].written
        and piece.form == other.pieces[i].form
        and piece.explanation == other.pieces[i].explanation
    })
    and every distinction in distinctions {
      if distinction.is_important { says(one, distinction.name) == says(other, distinction.name) }
    }
}

// It's the group's first reading as it was, and its `also_in` names the rest.
spec fn stands_for(shown: Reading, group: [Size], long: [Reading]) -> Bool {
  at = group.first() else return false
  first = long.get(at) else return false
  also_in = shown.also_in else return false
  shown == Reading { ..first, also_in: shown.also_in }
    and also_in.size == group.size - 1
    and every i, repeat in also_in {
      long.get(group[i + 1]) is some(own)
        and repeat.variety == own.variety
        and repeat.id == own.id
        and repeat.is_confirmed == own.is_confirmed
    }
}

// ## Folding

pub fn fold(long: Answer, distinctions: [Distinction]) -> Answer {
  claim never panics
  claim is_folded(result.readings, long.readings, distinctions)
  claim result.word == long.word, result.status() == long.status(), result.agreed == long.agreed

  // Folding hides no important difference, and the sides refer to the readings that are shown.
  claim misses_none(result.differences, long.readings, distinctions)
  claim repeats_none(result.differences, distinctions)
  claim every difference in result.differences {
    is_real(difference, result.readings, distinctions)
  }

  likenesses = long.readings.map(reading => likeness_of(reading, distinctions))
  groups = groups_of(likenesses, long.readings.map(reading => reading.variety))
  shown = groups.map(group => shown_for(group, long.readings))
  proof is_right_fold(shown, long.readings, distinctions, likenesses, groups)
  proof keeps_disagreements(shown, long.readings, distinctions, groups)
  Answer {
    word: long.word,
    differences: differences.find(shown, distinctions),
    agreed: long.agreed,
    readings: shown,
  }
}

// What a reading has to share with another to repeat it. Without `values`, folding could hide a
// difference that would change the testimony.
data Likeness {
  pieces: List<(Text, Text, Text)>,  // Each one's letters, form and explanation.
  values: List<(Text, List<Text>)>,  // The important distinctions that it has values for.
}

fn likeness_of(reading: Reading, distinctions: [Distinction]) -> Likeness {
  claim is_likeness_of(result, reading, distinctions)

  Likeness {
    pieces: reading.pieces.map(piece => (piece.written, piece.form, piece.explanation)),
    values: distinctions.filter_map(distinction => said_on(reading, distinction)),
  }
}

// Silence is left out, since with many distinctions a word would run out of memory on it.
fn said_on(reading: Reading, distinction: Distinction) -> (Text, List<Text>)? {
  if not distinction.is_important { return none }
  values = values_of(reading, distinction.name)
  if values.is_empty() { none } else { (distinction.name, values) }
}

// Returns the positions of the readings that are shown as one, with the one that stays first.
// Among readings that are alike, each variety's first go together, then each one's second, and so
// on. That gives each repeat the first place that lacks its variety, without a search for it.
fn groups_of(likenesses: [Likeness], varieties: [Text]) -> List<List<Size>> {
  proved require likenesses.size == varieties.size
  claim has_each_once(result, likenesses.size)
  claim are_first_fits(result, likenesses, varieties)

  ranks = ranks_of(likenesses, varieties)
  var groups = List<List<Size>>(), group_at = Map<(Likeness, Int), Size>()
  for position, likeness in likenesses {
    invariant has_each_once(groups, position)
    invariant every i, group in groups {
      every at in group { group_at.get((likenesses[at], ranks[at])) == i }
    }

    invariant every key, i in group_at {
      i < groups.size and key == (likenesses[groups[i][0]], ranks[groups[i][0]])
    }

    key = (likeness, ranks[position])
    if group_at.get(key) is some(at) {
      groups[at].push(position)
    } else {
      group_at[key] = groups.size
      groups.push([position])
    }
  }

  proof ranks_fit_first(groups, likenesses, varieties, ranks)
  groups
}

// Returns how many earlier readings of its own variety each reading is like.
fn ranks_of(likenesses: [Likeness], varieties: [Text]) -> List<Int> {
  proved require likenesses.size == varieties.size
  claim result.size == likenesses.size, are_ranks(result, likenesses, varieties)

  var ranks = List<Int>(), counts = Map<(Likeness, Text), Int>()
  for position, likeness in likenesses {
    invariant ranks.size == position and are_ranks(ranks, likenesses, varieties)
    invariant every i in 0..position {
      ranks[i] < (counts.get((likenesses[i], varieties[i])) else 0)
    }

    invariant every key, count in counts {
      0 < count <= position and any i in 0..position {
        key == (likenesses[i], varieties[i]) and ranks[i] == count - 1
      }
    }

    key = (likeness, varieties[position])
    rank = counts.get(key) else 0
    ranks.push(rank)
    counts[key] = rank + 1
  }

  ranks
}

fn shown_for(group: [Size], long: [Reading]) -> Reading {
  proved require group.size > 0, every at in group { at < long.size }
  claim stands_for(result, group, long)

  also_in = group[1..].map(at => Repeat {
    variety: long[at].variety,
    id: long[at].id,
    is_confirmed: long[at].is_confirmed,
  })

  Reading { ..long[group[0]], also_in }
}
