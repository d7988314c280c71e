part of readings

// A chain's first pieces spell the word as far as they reach.
proof fn rebuilds(reading: Reading, grammar: Grammar, word: [u8], chain: [Span], count: Int) {
  require is_chain(grammar, word, chain),
    shows(reading, grammar, word, chain),
    1 <= count <= chain.size
  claim letters_of(reading.pieces[..count]) == word[..chain[count - 1].end]

  if count > 1 { rebuilds(reading, grammar, word, chain, count - 1) }
}
