// The lemmas for the proof that fetching only some of the rules loses no reading.
part of rules

// The same span, with its piece's index among the fetched pieces.
spec fn renumbered(span: Span, fetched: Grammar, whole: Grammar) -> Span {
  piece = whole.pieces.get(span.piece) else return span
  Span { ..span, piece: fetched.pieces.find(piece) else 0 }
}

proof fn chain_is_shown(
  shown: [Reading],
  fetched: Grammar,
  whole: Grammar,
  word: Str,
  runs: [Text],
  chain: Chain,
) {
  require letters.has_every_run(runs, word)
  require has_what_bears(fetched, whole, runs), has_all(shown, [fetched], word)
  require is_chain(whole, word, chain)
  claim any reading in shown { shows(reading, whole, word, chain) }

  prove every i in 0..chain.size { is_among(whole.pieces[chain[i].piece], runs) } by {
    is_fetched(
      whole.pieces[chain[i].piece],
      word,
      chain[i],
      chain.get(i + 1).map(next => whole.pieces[next.piece].class),
      runs,
    )
  }

  same = chain.map(span => renumbered(span, fetched, whole))
  prove every i in 0..chain.size {
    same[i].start == chain[i].start
      and same[i].end == chain[i].end
      and same[i].piece < fetched.pieces.size
      and fetched.pieces[same[i].piece] == whole.pieces[chain[i].piece]
  }

  prove every i in 0..chain.size { is_placed(fetched, word, same[i]) }
  prove every i in 1..chain.size { leads_to(fetched, word, same[i - 1], same[i]) }
  prove every reading in shown {
    if shows(reading, fetched, word, same) { shows(reading, whole, word, chain) }
  }
}

proof fn is_fetched(piece: Piece, word: [u8], span: Span, next_class: Text?, runs: [Text]) {
  require letters.has_every_run(runs, word), span.start < span.end <= word.size
  require is_spelled(piece, word[span.start..span.end], word[..span.start], next_class)
  claim is_among(piece, runs)

  prove every run: Text {
    if run.bytes == word[span.start..span.end] { runs.has(run) }
  } by {
    prove letters.is_run_at(word, run, span.start)
  }
}
