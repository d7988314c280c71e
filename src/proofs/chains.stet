// The terms and lemmas for the proof that the search finds every chain, and nothing else.
part of chains

spec fn has_spelling(piece: Piece, written: [u8]) -> Bool {
  piece.form.bytes == written
    or any change in piece.spelling_changes { change.written.bytes == written }
}

spec fn is_candidate(grammar: Grammar, word: [u8], span: Span) -> Bool {
  is_placed(grammar, word, span)
    and has_spelling(grammar.pieces[span.piece], word[span.start..span.end])
}

spec fn is_usable(grammar: Grammar, word: [u8], span: Span) -> Bool {
  is_placed(grammar, word, span) and (span.end < word.size or ends_word(grammar, word, span))
}

spec fn is_growing(grammar: Grammar, word: [u8], chain: [Span]) -> Bool {
  is_beginning(grammar, word, chain) and is_usable(grammar, word, chain[chain.size - 1])
}

// Each span is listed once, under its own start, and one that reaches the word's end may end it.
spec fn is_sound(grammar: Grammar, word: [u8], live: [List<Span>]) -> Bool {
  live.size == word.size + 1 and every start, spans in live {
    spans.all_distinct(span => span)
      and every span in spans { span.start == start and is_usable(grammar, word, span) }
  }
}

// Each span of each chain is listed, if it starts at `from` or later.
spec fn is_complete(grammar: Grammar, word: [u8], live: [List<Span>], from: Int) -> Bool {
  every whole: Chain {
    if is_chain(grammar, word, whole) {
      every span in whole {
        if span.start >= from { span.start < live.size and live[span.start].has(span) }
      }
    }
  }
}

spec fn goes_on(grammar: Grammar, word: [u8], live: [List<Span>], span: Span) -> Bool {
  ends_word(grammar, word, span)
    or (span.end < live.size and any next in live[span.end] { leads_to(grammar, word, span, next) })
}

// No two of these chains can grow into the same one.
spec fn are_apart(done: [[Span]], growing: [[Span]]) -> Bool {
  done.all_distinct(chain => chain)
    and (every whole in done {
      every chain in growing { not chain.is_prefix_of(whole) }
    })
    and every i, chain in growing {
      every j, other in growing { i == j or not chain.is_prefix_of(other) }
    }
}

proof fn chain_goes_on(grammar: Grammar, word: [u8], live: [List<Span>], whole: Chain, i: Int) {
  require is_chain(grammar, word, whole), 0 <= i < whole.size
  require is_complete(grammar, word, live, whole[i].start + 1)
  claim goes_on(grammar, word, live, whole[i]), is_candidate(grammar, word, whole[i])

  if i + 1 < whole.size {
    // The chain's next span starts later, so it's already listed.
    prove leads_to(grammar, word, whole[i], whole[i + 1])
    prove live[whole[i].end].has(whole[i + 1])
  }
}

proof fn ends_there(grammar: Grammar, word: [u8], chain: [Span], whole: [Span]) {
  require is_chain(grammar, word, whole), chain.is_prefix_of(whole)
  require chain.size > 0, chain[chain.size - 1].end == word.size
  claim whole == chain
}

// ## A word is refused only past the limit
// Each growing chain can be completed, and no two in the same way. So the spans that the search has
// counted are all in real chains.

spec fn has_no_dead_end(grammar: Grammar, word: [u8], live: [List<Span>]) -> Bool {
  every spans in live {
    every span in spans { goes_on(grammar, word, live, span) }
  }
}

spec fn can_be_completed(grammar: Grammar, word: [u8], live: [List<Span>], chain: [Span]) -> Bool {
  is_growing(grammar, word, chain) and goes_on(grammar, word, live, chain[chain.size - 1])
}

// Follows the first live span that fits, again and again.
spec fn completed(grammar: Grammar, word: [u8], live: [List<Span>], chain: [Span]) -> [Span] {
  decreases max(word.size - (chain.last()?.end else 0), 0)
  claim chain.is_prefix_of(result)

  last = chain.last() else return chain
  if last.end >= live.size { return chain }
  next = live[last.end].first_where(span => leads_to(grammar, word, last, span)) else return chain
  completed(grammar, word, live, chain + [next])
}

proof fn completes(grammar: Grammar, word: [u8], live: [List<Span>], chain: [Span]) {
  require is_sound(grammar, word, live), has_no_dead_end(grammar, word, live)
  require can_be_completed(grammar, word, live, chain)
  decreases word.size - chain[chain.size - 1].end
  claim is_chain(grammar, word, completed(grammar, word, live, chain))

  last = chain[chain.size - 1]
  if live[last.end].first_where(span => leads_to(grammar, word, last, span)) is some(next) {
    completes(grammar, word, live, chain + [next])
  }
}

proof fn count_is_reached(
  grammar: Grammar,
  word: [u8],
  live: [List<Span>],
  done: [[Span]],
  growing: [[Span]],
  limit: Int,
) {
  require is_sound(grammar, word, live), has_no_dead_end(grammar, word, live)
  require every chain in done { is_chain(grammar, word, chain) }
  require every chain in growing { can_be_completed(grammar, word, live, chain) }
  require are_apart(done, growing), spans_in(done) + spans_in(growing) > limit
  claim has_more_than(grammar, word, limit)

  grown = growing.map(chain => completed(grammar, word, live, chain))
  prove every i in 0..growing.size { is_chain(grammar, word, grown[i]) } by {
    completes(grammar, word, live, growing[i])
  }

  // Each keeps its beginning, so it differs from the others and from those that are done.
  prove every i in 0..growing.size { growing[i].is_prefix_of(grown[i]) }
  prove grown.all_distinct(chain => chain)

  // Completing a chain only adds spans.
  prove spans_in(grown) >= spans_in(growing)
  sample = Sample { chains: done + grown }
  prove are_different_chains(grammar, word, sample.chains)
  prove spans_in(sample.chains) > limit
}
