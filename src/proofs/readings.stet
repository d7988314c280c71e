part of readings

// A chain's first pieces spell the word as far as they reach.
proof fn rebuilds(reading: Reading, grammar: Grammar, word: [u8], chain: [Span], count: Int) {
  require is_chain(grammar, word, chain),
    shows(reading, grammar, word, chain),
    1 <= count <= chain.size
  claim letters_of(reading.pieces[..count]) == word[..chain[count - 1].end]

  if count > 1 { rebuilds(reading, grammar, word, chain, count - 1) }
}

// Different chains never look alike, since a piece's letters say where the next one starts.
proof fn splits_differ(
  grammar: Grammar,
  word: [u8],
  one: Reading,
  its: [Span],
  other: Reading,
  others: [Span],
) {
  require grammar.pieces.all_distinct(piece => piece.id)
  require is_chain(grammar, word, its), is_chain(grammar, word, others)
  claim if shows(one, grammar, word, its)
      and shows(other, grammar, word, others)
      and its != others {
    split_of(one) != split_of(other)
  }

  if shows(one, grammar, word, its)
      and shows(other, grammar, word, others)
      and split_of(one) == split_of(other) {
    prove its.size == others.size
    prove every i in 0..its.size {
      one.pieces[i].piece_id == other.pieces[i].piece_id
        and one.pieces[i].written == other.pieces[i].written
    } by {
      prove split_of(one).1[i] == split_of(other).1[i]
    }

    prove every i in 0..its.size {
      its[i].piece == others[i].piece
        and its[i].end - its[i].start == others[i].end - others[i].start
    }

    prove every i in 0..its.size { its[i] == others[i] }
  }
}
