// The terms and lemmas for the proof that the search finds every chain, and nothing else.
part of chains

spec fn has_spelling(piece: Piece, written: [u8]) -> Bool {
  piece.form.bytes == written
    or any change in piece.spelling_changes { change.written.bytes == written }
}

spec fn is_candidate(grammar: Grammar, word: [u8], span: Span) -> Bool {
  is_placed(grammar, word, span)
    and has_spelling(grammar.pieces[span.piece], word[span.start..span.end])
}

spec fn is_usable(grammar: Grammar, word: [u8], span: Span) -> Bool {
  is_placed(grammar, word, span) and (span.end < word.size or ends_word(grammar, word, span))
}

spec fn is_growing(grammar: Grammar, word: [u8], chain: [Span]) -> Bool {
  is_beginning(grammar, word, chain) and is_usable(grammar, word, chain[chain.size - 1])
}

// Each span is listed once, under its own start, and one that reaches the word's end may end it.
spec fn is_sound(grammar: Grammar, word: [u8], live: [List<Span>]) -> Bool {
  live.size == word.size + 1 and every start, spans in live {
    spans.all_distinct(span => span)
      and every span in spans { span.start == start and is_usable(grammar, word, span) }
  }
}

// Each span of each chain is listed, if it starts at `from` or later.
spec fn is_complete(grammar: Grammar, word: [u8], live: [List<Span>], from: Int) -> Bool {
  every whole: Chain {
    if is_chain(grammar, word, whole) {
      every span in whole {
        if span.start >= from { span.start < live.size and live[span.start].has(span) }
      }
    }
  }
}

spec fn goes_on(grammar: Grammar, word: [u8], live: [List<Span>], span: Span) -> Bool {
  ends_word(grammar, word, span)
    or (span.end < live.size and any next in live[span.end] { leads_to(grammar, word, span, next) })
}

// No two of these chains can grow into the same one.
spec fn are_apart(done: [Chain], growing: [Chain]) -> Bool {
  done.all_distinct(chain => chain)
    and (every whole in done {
      every chain in growing { not chain.is_prefix_of(whole) }
    })
    and every i, chain in growing {
      every j, other in growing { i == j or not chain.is_prefix_of(other) }
    }
}

proof fn chain_goes_on(grammar: Grammar, word: [u8], live: [List<Span>], whole: Chain, i: Int) {
  require is_chain(grammar, word, whole), 0 <= i < whole.size
  require is_complete(grammar, word, live, whole[i].start + 1)
  claim goes_on(grammar, word, live, whole[i]), is_candidate(grammar, word, whole[i])

  if i + 1 < whole.size {
    // The chain's next span starts later, so it's already listed.
    prove leads_to(grammar, word, whole[i], whole[i + 1])
    prove live[whole[i].end].has(whole[i + 1])
  }
}

proof fn ends_there(grammar: Grammar, word: [u8], chain: [Span], whole: [Span]) {
  require is_chain(grammar, word, whole), chain.is_prefix_of(whole)
  require chain.size > 0, chain[chain.size - 1].end == word.size
  claim whole == chain
}
