// The lemmas for the proof that names only add their own readings.
part of given_names

// A chain that has only entered pieces means the same with the names as without them.
proof fn is_the_same_chain(
  named: Grammar,
  entered: Grammar,
  names: Set<Text>,
  word: [u8],
  chain: Chain,
) {
  require has_just_names_added(named, entered, names)
  require every span in chain { span.piece < entered.pieces.size }
  claim is_chain(named, word, chain) == is_chain(entered, word, chain)
  claim every reading: Reading {
    shows(reading, named, word, chain) == shows(reading, entered, word, chain)
  }

  prove every i in 0..chain.size {
    is_placed(named, word, chain[i]) == is_placed(entered, word, chain[i])
  }

  prove every i in 1..chain.size {
    leads_to(named, word, chain[i - 1], chain[i]) == leads_to(entered, word, chain[i - 1], chain[i])
  }
}

proof fn chain_is_kept(
  shown: [Reading],
  named: Grammar,
  entered: Grammar,
  names: Set<Text>,
  word: [u8],
  chain: Chain,
) {
  require has_just_names_added(named, entered, names), has_all(shown, [named], word)
  require is_chain(entered, word, chain)
  claim any reading in shown { shows(reading, entered, word, chain) }

  is_the_same_chain(named, entered, names, word, chain)
}

proof fn chain_is_explained(
  reading: Reading,
  named: Grammar,
  entered: [Grammar],
  at: Int,
  names: Set<Text>,
  word: [u8],
  chain: Chain,
) {
  require 0 <= at < entered.size, has_just_names_added(named, entered[at], names)
  require is_chain(named, word, chain), shows(reading, named, word, chain)
  claim is_allowed(reading, entered, word) or is_built_on_name(reading, entered, names)

  // A name isn't a suffix, so it can only come first.
  prove every i in 1..chain.size { chain[i].start > 0 }

  prove every i in 1..chain.size { chain[i].piece < entered[at].pieces.size }

  if chain[0].piece < entered[at].pieces.size {
    is_the_same_chain(named, entered[at], names, word, chain)
  } else {
    prove every i in 1..chain.size { is_entered_suffix(reading.pieces[i], entered[at]) }
  }
}
