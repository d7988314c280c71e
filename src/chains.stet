// Finds every way to take a word apart by one variety's rules.
//
// Links may loop and pieces may sound alike, so there can be astronomically many ways to begin a
// word that can't be completed. The search therefore first works back from the end of the word, to
// find the spans that can lead there. It then follows only those, and never meets a dead end.
part proofs/chains

import ./grammar { Grammar, Piece, Place, is_spelled }

// Says that the word's bytes from `start` to `end` are the grammar's piece at the index `piece`.
pub data Span { piece: Size, start: Size, end: Size }

// A root and its suffixes, in order.
pub type Chain = List<Span>

pub data TooManyReadings {}

// ## What a chain is

pub spec fn is_chain(grammar: Grammar, word: [u8], chain: [Span]) -> Bool {
  is_beginning(grammar, word, chain) and ends_word(grammar, word, chain[chain.size - 1])
}

pub spec fn is_beginning(grammar: Grammar, word: [u8], chain: [Span]) -> Bool {
  chain.size > 0
    and chain[0].start == 0
    and (every span in chain { is_placed(grammar, word, span) })
    and every i in 1..chain.size { leads_to(grammar, word, chain[i - 1], chain[i]) }
}

// It's one of the grammar's pieces, covers at least one byte, and is a suffix unless it's first.
pub spec fn is_placed(grammar: Grammar, word: [u8], span: Span) -> Bool {
  span.piece < grammar.pieces.size
    and span.start < span.end <= word.size
    and (grammar.pieces[span.piece].kind is :suffix) == (span.start > 0)
}

pub spec fn leads_to(grammar: Grammar, word: [u8], span: Span, next: Span) -> Bool {
  if not is_placed(grammar, word, span) or not is_placed(grammar, word, next) { return false }
  piece = grammar.pieces[span.piece]
  next_class = grammar.pieces[next.piece].class
  span.end == next.start
    and grammar.links.has((piece.class, next_class))
    and is_spelled(piece, word[span.start..span.end], word[..span.start], next_class)
}

pub spec fn ends_word(grammar: Grammar, word: [u8], span: Span) -> Bool {
  if not is_placed(grammar, word, span) { return false }
  piece = grammar.pieces[span.piece]
  span.end == word.size
    and grammar.endings.has(piece.class)
    and is_spelled(piece, word[span.start..span.end], word[..span.start], none)
}

// These are chains of the word, and none is given twice.
pub spec fn are_different_chains(grammar: Grammar, word: [u8], chains: [[Span]]) -> Bool {
  chains.all_distinct(chain => chain) and every chain in chains { is_chain(grammar, word, chain) }
}

pub spec fn spans_in(chains: [[Span]]) -> Int { chains.sum(chain => chain.size) }

// Some of a word's chains. It's a spec's record, so that there's no limit on how many.
pub spec data Sample { chains: [[Span]] }

// The word has different chains with more than `limit` spans between them.
pub spec fn has_more_than(grammar: Grammar, word: [u8], limit: Int) -> Bool {
  any sample: Sample {
    are_different_chains(grammar, word, sample.chains) and spans_in(sample.chains) > limit
  }
}

// ## The search

// Returns all of the word's chains, or fails if they have more than `max_spans` between them.
pub fn find(grammar: Grammar, word: Str, max_spans: Int) -> List<Chain> {
  claim if succeeds {
    every chain in result { is_chain(grammar, word, chain) }
  }

  claim if succeeds {
    every whole: Chain {
      if is_chain(grammar, word, whole) { result.has(whole) }
    }
  }

  claim if succeeds { result.all_distinct(chain => chain) }
  claim if succeeds {
    spans_in(result) <= max(max_spans, 0)
  } else {
    has_more_than(grammar, word, max_spans)
  }

  live = live_spans(grammar, word)
  var done = List<Chain>(), growing: List<Chain> = live[0].map(span => [span])
  var span_count = i128(growing.size)  // It may pass the limit by a product of two sizes.
  prove every whole: Chain {
    if is_chain(grammar, word, whole) {
      any chain in growing { chain.is_prefix_of(whole) }
    }
  } by {
    prove live[0].has(whole[0])
    prove growing.has([whole[0]])
  }

  while growing.pop() is some(chain) {
    invariant every each in done { is_chain(grammar, word, each) }
    invariant every each in growing { is_growing(grammar, word, each) }
    invariant are_apart(done, growing)
    invariant every each in growing { goes_on(grammar, word, live, each[each.size - 1]) }
    invariant span_count == spans_in(done) + spans_in(growing)
    invariant spans_in(done) <= max(max_spans, 0)
    invariant every whole: Chain {
      if is_chain(grammar, word, whole) {
        done.has(whole) or any each in growing { each.is_prefix_of(whole) }
      }
    }

    decreases (max(max_spans + 1 - span_count, 0), growing.size)

    // Every chain that's growing will be completed, so the count can only rise.
    if span_count > max_spans {
      proof count_is_reached(grammar, word, live, done, growing + [chain], max_spans)
      fail TooManyReadings {}
    }

    if chain[chain.size - 1].end == word.size {
      prove every whole: Chain {
        if is_chain(grammar, word, whole) and chain.is_prefix_of(whole) { whole == chain }
      } by {
        ends_there(grammar, word, chain, whole)
      }

      done.push(chain)
    } else {
      longer = grow(grammar, word, live, chain)
      proof sum_bounds(longer, each => each.size, chain.size + 1, chain.size + 1)
      span_count += i128(longer.size) * (chain.size + 1) - chain.size
      growing.append(longer)
    }
  }

  done
}

// Returns the chain with each live span that may come next.
fn grow(grammar: Grammar, word: Str, live: [List<Span>], chain: Chain) -> List<Chain> {
  proved require is_sound(grammar, word, live), is_complete(grammar, word, live, 0)
  proved require is_growing(grammar, word, chain), chain[chain.size - 1].end < word.size
  claim every each in result { is_growing(grammar, word, each) }
  claim result.all_distinct(each => each)
  claim every each in result { live[chain[chain.size - 1].end].has(each[each.size - 1]) }
  claim every each in result { each.size == chain.size + 1 and chain.is_prefix_of(each) }
  claim every whole: Chain {
    if is_chain(grammar, word, whole) and chain.is_prefix_of(whole) {
      any each in result { each.is_prefix_of(whole) }
    }
  }

  last = chain[chain.size - 1]
  var longer = List<Chain>()
  for i, next in live[last.end] {
    invariant every seen in live[last.end][..i] {
      if leads_to(grammar, word, last, seen) { longer.has(chain + [seen]) }
    }

    invariant every each in longer {
      each.size == chain.size + 1 and live[last.end][..i].has(each[chain.size])
    }

    if fits(grammar, word, last, next) { longer.push(chain + [next]) }
  }

  prove every whole: Chain {
    if is_chain(grammar, word, whole) and chain.is_prefix_of(whole) {
      any each in longer { each.is_prefix_of(whole) }
    }
  } by {
    prove live[last.end].has(whole[chain.size])
  }

  longer
}

// Returns, for each position in the word, the spans that start there and can lead to its end.
fn live_spans(grammar: Grammar, word: Str) -> List<List<Span>> {
  claim is_sound(grammar, word, result), is_complete(grammar, word, result, 0)
  claim has_no_dead_end(grammar, word, result)

  var live = List.filled(word.size + 1, List<Span>())
  for start in reverse 0..word.size {
    // A span only leads to later ones, so those are all known by the time it's judged.
    invariant is_sound(grammar, word, live), is_complete(grammar, word, live, start)
    invariant has_no_dead_end(grammar, word, live),
      every earlier in 0..start { live[earlier].is_empty() }

    live[start] = live_at(grammar, word, live, start)
  }

  live
}

fn live_at(grammar: Grammar, word: Str, live: [List<Span>], start: Size) -> List<Span> {
  proved require start < word.size
  proved require is_sound(grammar, word, live), is_complete(grammar, word, live, start + 1)
  claim every span in result { span.start == start and is_usable(grammar, word, span) }
  claim result.all_distinct(span => span)
  claim every span in result { goes_on(grammar, word, live, span) }
  claim every whole: Chain {
    if is_chain(grammar, word, whole) {
      every span in whole {
        if span.start == start { result.has(span) }
      }
    }
  }

  candidates = spans_at(grammar, word, start)
  var spans = List<Span>()
  for i, span in candidates {
    invariant every seen in candidates[..i] {
      if goes_on(grammar, word, live, seen) { spans.has(seen) }
    }

    invariant every kept in spans { candidates[..i].has(kept) }

    if can_go_on(grammar, word, live, span) { spans.push(span) }
  }

  prove every whole: Chain {
    if is_chain(grammar, word, whole) {
      every span in whole {
        if span.start == start { spans.has(span) }
      }
    }
  } by {
    prove every i in 0..whole.size {
      if whole[i].start == start { spans.has(whole[i]) }
    } by {
      chain_goes_on(grammar, word, live, whole, i)
    }
  }

  spans
}

fn can_go_on(grammar: Grammar, word: Str, live: [List<Span>], span: Span) -> Bool {
  proved require is_sound(grammar, word, live), is_placed(grammar, word, span)
  claim result == goes_on(grammar, word, live, span)

  if span.end == word.size { return fits(grammar, word, span, none) }
  for next in live[span.end] {
    if fits(grammar, word, span, next) { return true }
  }

  false
}

// Returns the roots that the word begins with, or the suffixes that it has at a later position.
fn spans_at(grammar: Grammar, word: Str, start: Size) -> List<Span> {
  proved require start < word.size
  claim every span in result { span.start == start and is_placed(grammar, word, span) }
  claim result.all_distinct(span => span)
  claim every span: Span {
    if span.start == start and is_candidate(grammar, word, span) { result.has(span) }
  }

  var spans = List<Span>()
  for index, piece in grammar.pieces {
    if (piece.kind is :suffix) != (start > 0) { continue }
    ends = ends_of(piece, word, start)
    for i, end in ends {
      invariant every span in spans {
        span.piece < index or (span.piece == index and ends[..i].has(span.end))
      }

      spans.push(Span { piece: index, start, end })
    }

    prove every span: Span {
      if span.start == start and span.piece == index and is_candidate(grammar, word, span) {
        spans.has(span)
      }
    } by {
      prove ends.has(span.end)
    }
  }

  spans
}

// Returns where each of the piece's spellings that the word has at `start` ends.
fn ends_of(piece: Piece, word: Str, start: Size) -> List<Size> {
  proved require start < word.size
  claim every end in result { start < end <= word.size }
  claim result.all_distinct(end => end)
  claim every end in start + 1..=word.size {
    if has_spelling(piece, word.bytes[start..end]) { result.has(end) }
  }

  spellings = piece.spellings()
  var ends = List<Size>()
  for i, spelling in spellings {
    invariant every end in start + 1..=word.size {
      every seen in spellings[..i] {
        if seen.bytes == word.bytes[start..end] { ends.has(end) }
      }
    }

    invariant every end in ends {
      start < end <= word.size
        and any seen in spellings[..i] { seen.bytes == word.bytes[start..end] }
    }

    if not spelling.is_empty() and word.bytes[start..].starts_with(spelling) {
      ends.push(start + spelling.size)
    }
  }

  ends
}

// Says whether a span may come before `next`, which is none at the end of the word.
fn fits(grammar: Grammar, word: Str, span: Span, next: Span?) -> Bool {
  proved require is_placed(grammar, word, span)
  proved require if next is some(follower) {
    is_placed(grammar, word, follower) and follower.start == span.end
  } else {
    span.end == word.size
  }

  claim result
    == if next is some(follower) {
      leads_to(grammar, word, span, follower)
    } else {
      ends_word(grammar, word, span)
    }

  piece = grammar.pieces[span.piece]
  place = place_of(grammar, word, span, next)
  grammar.allows(piece.class, place.next_class)
    and piece.is_written(word.bytes[span.start..span.end], place)
}

pub fn place_of(grammar: Grammar, word: Str, span: Span, next: Span?) -> Place {
  Place {
    preceding: word.bytes[..span.start],
    next_class: next.map(follower => grammar.pieces[follower.piece].class),
  }
}
