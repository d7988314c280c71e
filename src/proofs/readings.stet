part of readings

spec fn has_every_chain(grammar: Grammar, word: [u8], found: [Chain]) -> Bool {
  every whole: Chain {
    if is_chain(grammar, word, whole) { found.has(whole) }
  }
}

// A chain's first pieces spell the word as far as they reach.
proof fn rebuilds(reading: Reading, grammar: Grammar, word: [u8], chain: [Span], count: Int) {
  require is_chain(grammar, word, chain),
    shows(reading, grammar, word, chain),
    1 <= count <= chain.size
  claim letters_of(reading.pieces[..count]) == word[..chain[count - 1].end]

  if count > 1 { rebuilds(reading, grammar, word, chain, count - 1) }
}

proof fn none_look_alike(grammar: Grammar, word: [u8], readings: [Reading], found: [[Span]]) {
  require has_each_piece_once(grammar), are_different_chains(grammar, word, found)
  require readings.size == found.size,
    every i, reading in readings { shows(reading, grammar, word, found[i]) }
  claim has_no_repeats(readings)

  prove every i in 0..found.size {
    every j in 0..i { split_of(readings[i]) != split_of(readings[j]) }
  } by {
    splits_differ(grammar, word, readings[i], found[i], readings[j], found[j])
  }
}

// Different chains never look alike, since a piece's letters say where the next one starts.
proof fn splits_differ(
  grammar: Grammar,
  word: [u8],
  one: Reading,
  its: [Span],
  other: Reading,
  others: [Span],
) {
  require has_each_piece_once(grammar)
  require is_chain(grammar, word, its), is_chain(grammar, word, others)
  claim if shows(one, grammar, word, its)
      and shows(other, grammar, word, others)
      and its != others {
    split_of(one) != split_of(other)
  }

  if shows(one, grammar, word, its)
      and shows(other, grammar, word, others)
      and split_of(one) == split_of(other) {
    // Both start at 0, and each pair of spans has the same piece and the same length.
    prove every i in 0..its.size { its[i] == others[i] }
  }
}

// If the next grammar's chains don't fit in the room that's left, the word is past the limit.
proof fn no_room_is_too_many(
  grammars: [Grammar],
  word: [u8],
  counted: [[[Span]]],
  limit: Int,
  room: Int,
) {
  require counted.size < grammars.size, are_sampled(grammars, word, counted)
  require room == limit - counted.sum(each => spans_in(each))
  claim if has_more_than(grammars[counted.size], word, room) { has_too_many(grammars, word, limit) }

  prove every sample: Sample {
    if are_different_chains(grammars[counted.size], word, sample.chains)
        and spans_in(sample.chains) > room {
      has_too_many(grammars, word, limit)
    }
  } by {
    samples = Samples { by_grammar: counted + [sample.chains] }
    prove are_sampled(grammars, word, samples.by_grammar)
    prove samples.by_grammar.sum(each => spans_in(each)) > limit
  }
}
