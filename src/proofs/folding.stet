part of folding

spec fn is_likeness_of(likeness: Likeness, reading: Reading, distinctions: [Distinction]) -> Bool {
  likeness.pieces == reading.pieces.map(piece => (piece.written, piece.form, piece.explanation))
    and likeness.values == spoken(reading, distinctions)
}

spec fn spoken(reading: Reading, distinctions: [Distinction]) -> [(Text, [Text])] {
  distinctions.filter_map(distinction => {
    values = says(reading, distinction.name)
    if distinction.is_important and values.size > 0 {
      some((distinction.name, values))
    } else {
      none
    }
  })
}

proof fn alike_is_repeat(
  one: Reading,
  its: Likeness,
  other: Reading,
  others: Likeness,
  distinctions: [Distinction],
) {
  require is_likeness_of(its, one, distinctions), is_likeness_of(others, other, distinctions)
  claim (its == others) == repeats(one, other, distinctions)

  if repeats(one, other, distinctions) { speak_alike(one, other, distinctions) }
}

proof fn speak_alike(one: Reading, other: Reading, distinctions: [Distinction]) {
  require every distinction in distinctions {
    if distinction.is_important { says(one, distinction.name) == says(other, distinction.name) }
  }

  claim spoken(one, distinctions) == spoken(other, distinctions)

  if distinctions.size > 0 {
    speak_alike(one, other, distinctions[..distinctions.size - 1])
  }
}

// A variety's readings that are alike are numbered in order, from 0 and with no gaps.
spec fn are_ranks(ranks: [Int], likenesses: [Likeness], varieties: [Text]) -> Bool {
  ranks.size <= likenesses.size == varieties.size and every i, rank in ranks {
    rank >= 0
      and (every j in 0..i {
        if likenesses[j] == likenesses[i] and varieties[j] == varieties[i] { ranks[j] < rank }
      })
      and (rank == 0 or any j in 0..i {
        likenesses[j] == likenesses[i] and varieties[j] == varieties[i] and ranks[j] == rank - 1
      })
  }
}

proof fn has_lower_rank(
  ranks: [Int],
  likenesses: [Likeness],
  varieties: [Text],
  at: Int,
  rank: Int,
) {
  require are_ranks(ranks, likenesses, varieties), 0 <= at < ranks.size, 0 <= rank < ranks[at]
  decreases at
  claim any j in 0..at {
    likenesses[j] == likenesses[at] and varieties[j] == varieties[at] and ranks[j] == rank
  }

  prove every j in 0..at {
    if likenesses[j] == likenesses[at] and varieties[j] == varieties[at] and ranks[j] > rank {
      any k in 0..at {
        likenesses[k] == likenesses[at] and varieties[k] == varieties[at] and ranks[k] == rank
      }
    }
  } by {
    has_lower_rank(ranks, likenesses, varieties, j, rank)
  }
}

// This is `has_right_places`, with likenesses for the readings.
spec fn are_first_fits(groups: [[Size]], likenesses: [Likeness], varieties: [Text]) -> Bool {
  if has_each_once(groups, likenesses.size) and likenesses.size == varieties.size {
    every i, group in groups {
      every at in group {
        likenesses[at] == likenesses[group[0]]
          and (every other in group { other == at or varieties[other] != varieties[at] })
          and every j in 0..i {
            if likenesses[at] == likenesses[groups[j][0]] {
              any other in groups[j] { other < at and varieties[other] == varieties[at] }
            }
          }
      }
    }
  }
}

spec fn are_by_rank(groups: [[Size]], likenesses: [Likeness], ranks: [Int]) -> Bool {
  has_each_once(groups, likenesses.size)
    and ranks.size == likenesses.size
    and every group in groups {
      every at in 0..ranks.size {
        group.has(at) == (likenesses[at] == likenesses[group[0]] and ranks[at] == ranks[group[0]])
      }
    }
}

proof fn ranks_fit_first(
  groups: [[Size]],
  likenesses: [Likeness],
  varieties: [Text],
  ranks: [Int],
) {
  require are_by_rank(groups, likenesses, ranks), are_ranks(ranks, likenesses, varieties)
  claim are_first_fits(groups, likenesses, varieties)

  prove every i, group in groups {
    every at in group {
      every j in 0..i {
        if likenesses[at] == likenesses[groups[j][0]] {
          any other in groups[j] { other < at and varieties[other] == varieties[at] }
        }
      }
    }
  } by {
    earlier_is_taken(groups, likenesses, varieties, ranks, i, j, at)
  }
}

// An earlier group of readings that are alike has a lower rank, which this variety has filled.
proof fn earlier_is_taken(
  groups: [[Size]],
  likenesses: [Likeness],
  varieties: [Text],
  ranks: [Int],
  own: Int,
  earlier: Int,
  at: Size,
) {
  require are_by_rank(groups, likenesses, ranks), are_ranks(ranks, likenesses, varieties)
  require 0 <= earlier < own < groups.size, groups[own].has(at)
  claim if likenesses[at] == likenesses[groups[earlier][0]] {
    any other in groups[earlier] { other < at and varieties[other] == varieties[at] }
  }

  first = groups[earlier][0]
  if likenesses[at] == likenesses[first] {
    if ranks[at] < ranks[first] {
      has_lower_rank(ranks, likenesses, varieties, first, ranks[at])
    }

    // Otherwise the earlier group's variety would have begun this reading's group before its own.
    prove ranks[first] < ranks[at]
    has_lower_rank(ranks, likenesses, varieties, at, ranks[first])
  }
}

proof fn is_right_fold(
  shown: [Reading],
  long: [Reading],
  distinctions: [Distinction],
  likenesses: [Likeness],
  groups: [[Size]],
) {
  require likenesses.size == long.size,
    every i, reading in long { is_likeness_of(likenesses[i], reading, distinctions) }
  require has_each_once(groups, long.size),
    are_first_fits(groups, likenesses, long.map(reading => reading.variety))
  require shown.size == groups.size, every i, group in groups { stands_for(shown[i], group, long) }
  claim has_right_places(groups, long, distinctions), is_folded(shown, long, distinctions)

  prove every i in 0..long.size {
    every j in 0..long.size {
      (likenesses[i] == likenesses[j]) == repeats(long[i], long[j], distinctions)
    }
  } by {
    alike_is_repeat(long[i], likenesses[i], long[j], likenesses[j], distinctions)
  }

  folding = Folding { groups }
  prove has_right_places(folding.groups, long, distinctions)
}

proof fn keeps_disagreements(
  shown: [Reading],
  long: [Reading],
  distinctions: [Distinction],
  groups: [[Size]],
) {
  require has_each_once(groups, long.size), has_right_places(groups, long, distinctions)
  require shown.size == groups.size, every i, group in groups { stands_for(shown[i], group, long) }
  claim every distinction in distinctions {
    if distinction.is_important and disagree(long, distinction.name) {
      disagree(shown, distinction.name)
    }
  }

  prove every distinction in distinctions {
    if distinction.is_important {
      every at in 0..long.size {
        any stayed in shown {
          says(stayed, distinction.name) == says(long[at], distinction.name)
        }
      }
    }
  }
}
