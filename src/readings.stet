// A word's readings in every variety, with each piece explained.
part proofs/readings

import codec
import json { Json }
import sha256
import ./chains {
  Chain, Sample, Span, are_different_chains, has_more_than, spans_in, ends_word, is_chain, leads_to,
}
import ./grammar { Grammar, Kind, Meaning, is_right_note }

// The most pieces that a word's readings may have between them, as in 1,000 readings of 10 each.
pub const max_pieces_per_word = 10_000

// One piece of a reading. `written` is its letters in this word.
pub data ShownPiece is Json {
  written: Text,
  piece_id: Int?,  // A name has none.
  kind: Kind,
  form: Text,
  class: Text,
  explanation: Text,
  meanings: List<Meaning>,
  spelling_change: Text?,  // Why it isn't written as its form is.
}

// One that has a name has no id, so it can't be confirmed.
pub data Reading is Json {
  id: Text?,
  variety: Text,
  is_confirmed: Bool,
  pieces: List<ShownPiece>,
  also_in: List<Repeat>? = none,  // Only a folded answer's readings have this.
}

// A reading that was folded into another.
pub data Repeat is Json { variety: Text, id: Text?, is_confirmed: Bool }

// ## What a right reading is

pub spec fn spells(reading: Reading, word: [u8]) -> Bool { letters_of(reading.pieces) == word }

spec fn letters_of(pieces: [ShownPiece]) -> [u8] { pieces.flat_map(piece => piece.written.bytes) }

// The reading is one that a single variety's rules give the word.
pub spec fn is_allowed(reading: Reading, grammars: [Grammar], word: [u8]) -> Bool {
  any grammar in grammars {
    any chain: Chain {
      is_chain(grammar, word, chain) and shows(reading, grammar, word, chain)
    }
  }
}

// Whatever reading the rules give the word is among these.
pub spec fn has_all(readings: [Reading], grammars: [Grammar], word: [u8]) -> Bool {
  every grammar in grammars {
    every chain: Chain {
      if is_chain(grammar, word, chain) {
        any reading in readings { shows(reading, grammar, word, chain) }
      }
    }
  }
}

pub spec fn has_none(grammars: [Grammar], word: [u8]) -> Bool {
  every grammar in grammars {
    every chain: Chain { not is_chain(grammar, word, chain) }
  }
}

// No two of these have the same variety and the same pieces, written the same way.
pub spec fn has_no_repeats(readings: [Reading]) -> Bool {
  readings.all_distinct(reading => split_of(reading))
}

pub spec fn split_of(reading: Reading) -> (Text, [(Identity, Text)]) {
  (
    reading.variety,
    reading.pieces.map(piece => (identity(piece.piece_id, piece.form, piece.class), piece.written)),
  )
}

// What tells a piece from the others of its variety.
pub type Identity = entered(id: Int) | given(form: Text, class: Text)

pub spec fn identity(id: Int?, form: Text, class: Text) -> Identity {
  if id is some(number) { :entered(number) } else { :given(form, class) }
}

pub spec fn has_each_piece_once(grammar: Grammar) -> Bool {
  grammar.pieces.all_distinct(piece => identity(piece.id, piece.form, piece.class))
}

// It's marked as confirmed just if it has an id, and that was confirmed.
pub spec fn is_rightly_marked(reading: Reading, confirmed: Set<Text>) -> Bool {
  reading.is_confirmed == (reading.id is some(id) and confirmed.has(id))
}

pub spec fn total_pieces(readings: [Reading]) -> Int {
  readings.sum(reading => reading.pieces.size)
}

// A list of chains for each grammar. It may stop short of the last ones.
spec data Samples { by_grammar: [[[Span]]] }

// The rules give the word different readings that have more than `limit` pieces between them.
pub spec fn has_too_many(grammars: [Grammar], word: [u8], limit: Int) -> Bool {
  any samples: Samples {
    are_sampled(grammars, word, samples.by_grammar)
      and samples.by_grammar.sum(sampled => spans_in(sampled)) > limit
  }
}

spec fn are_sampled(grammars: [Grammar], word: [u8], by_grammar: [[[Span]]]) -> Bool {
  by_grammar.size <= grammars.size
    and every i, sampled in by_grammar { are_different_chains(grammars[i], word, sampled) }
}

// No variety is given twice, and no piece is given twice in a variety.
pub spec fn are_given_once(grammars: [Grammar]) -> Bool {
  grammars.all_distinct(grammar => grammar.variety)
    and every grammar in grammars { has_each_piece_once(grammar) }
}

// The reading has the chain's pieces, each as the seniors entered it, and with the right note on
// its spelling.
pub spec fn shows(reading: Reading, grammar: Grammar, word: [u8], chain: [Span]) -> Bool {
  reading.variety == grammar.variety
    and reading.pieces.size == chain.size
    and every i, span in chain {
      shows_span(reading.pieces[i], grammar, word, span, chain.get(i + 1))
    }
}

spec fn shows_span(
  shown: ShownPiece,
  grammar: Grammar,
  word: [u8],
  span: Span,
  next: Span?,
) -> Bool {
  piece = grammar.pieces.get(span.piece) else return false
  next_class = if next is some(follower) { grammar.pieces.get(follower.piece)?.class } else { none }
  span.start <= span.end <= word.size
    and shown.written.bytes == word[span.start..span.end]
    and shown.piece_id == piece.id
    and shown.kind == piece.kind
    and shown.form == piece.form
    and shown.class == piece.class
    and shown.explanation == piece.explanation
    and shown.meanings == piece.meanings
    and is_right_note(shown.spelling_change, piece, shown.written, word[..span.start], next_class)
}

pub spec fn is_right(
  reading: Reading,
  grammars: [Grammar],
  word: [u8],
  confirmed: Set<Text>,
) -> Bool {
  spells(reading, word)
    and is_allowed(reading, grammars, word)
    and is_rightly_marked(reading, confirmed)
    and reading.also_in is none
}

// ## Finding them

// Returns all of the word's readings, or fails if they have more than `limit` pieces between them.
pub fn find(
  grammars: [Grammar],
  word: Str,
  confirmed: Set<Text>,
  limit: Size = max_pieces_per_word,
) -> List<Reading> {
  claim if succeeds {
    every reading in result { is_right(reading, grammars, word, confirmed) }
  }

  claim if succeeds {
    every reading in result { reading.id == id_of(reading.pieces) }
  }

  claim if succeeds { has_all(result, grammars, word) }
  claim if succeeds and are_given_once(grammars) { has_no_repeats(result) }
  claim if succeeds { total_pieces(result) <= limit } else { has_too_many(grammars, word, limit) }

  // Nothing is explained until the word is known to fit. That's most of the work, and a passage may
  // have 200 words that don't.
  found = chains_by_grammar(grammars, word, limit)
  var readings = List<Reading>()
  for i, grammar in grammars {
    invariant every reading in readings {
      any earlier in grammars[..i] { earlier.variety == reading.variety }
    }

    invariant if are_given_once(grammars) { has_no_repeats(readings) }
    invariant has_all(readings, grammars[..i], word)
    invariant every reading in readings { is_right(reading, grammars, word, confirmed) }
    invariant every reading in readings { reading.id == id_of(reading.pieces) }
    invariant total_pieces(readings) == found[..i].sum(each => spans_in(each))

    readings.append(explain_all(grammar, word, found[i], confirmed))
  }

  readings
}

fn chains_by_grammar(grammars: [Grammar], word: Str, limit: Size) -> List<List<Chain>> {
  claim if succeeds {
    result.size == grammars.size
      and are_sampled(grammars, word, result)
      and (every i, own in result { has_every_chain(grammars[i], word, own) })
      and result.sum(each => spans_in(each)) <= limit
  } else {
    has_too_many(grammars, word, limit)
  }

  var found = List<List<Chain>>(), room = Int(limit)
  for i, grammar in grammars {
    invariant found.size == i and are_sampled(grammars, word, found)

    // Each variety gets the room that the earlier ones have left.
    invariant 0 <= room == limit - found.sum(each => spans_in(each))

    proof no_room_is_too_many(grammars, word, found, limit, room)
    own = chains.find(grammar, word, room)
    room -= own.sum(chain => chain.size)
    found.push(own)
  }

  found
}

fn explain_all(grammar: Grammar, word: Str, found: [Chain], confirmed: Set<Text>) -> List<Reading> {
  proved require are_different_chains(grammar, word, found)
  claim result.size == found.size and every i, reading in result {
    shows(reading, grammar, word, found[i])
      and spells(reading, word)
      and reading.id == id_of(reading.pieces)
      and is_rightly_marked(reading, confirmed)
      and reading.also_in is none
  }

  claim total_pieces(result) == spans_in(found)
  claim if has_each_piece_once(grammar) { has_no_repeats(result) } by {
    none_look_alike(grammar, word, result, found)
  }

  found.map(chain => explain(grammar, word, chain, confirmed))
}

fn explain(grammar: Grammar, word: Str, chain: Chain, confirmed: Set<Text>) -> Reading {
  proved require is_chain(grammar, word, chain)
  claim shows(result, grammar, word, chain)
  claim spells(result, word) by { rebuilds(result, grammar, word, chain, chain.size) }
  claim result.id == id_of(result.pieces),
    is_rightly_marked(result, confirmed),
    result.also_in is none

  pieces = List.filled_by(chain.size, i => explain_span(grammar, word, chain[i], chain.get(i + 1)))
  id = id_of(pieces)
  is_confirmed = id is some(own) and confirmed.has(own)
  Reading { id, variety: grammar.variety, is_confirmed, pieces }
}

// Confirmations are saved under the id, so a change to this or to ShownPiece's JSON ends them all.
pub fn id_of(pieces: [ShownPiece]) -> Text? {
  claim (result is none) == any piece in pieces { piece.kind is :name }

  if pieces.any(piece => piece.kind is :name) { return none }
  codec.hex(sha256.sha256(vouched_for(pieces)))
}

// A senior who confirms a reading vouches for all that's shown of its pieces, apart from the notes
// on their spelling. It's written as JSON, so that no explanation can pass for other fields.
fn vouched_for(pieces: [ShownPiece]) -> Text {
  json.encode(pieces.map(piece => ShownPiece {
    ..piece,
    meanings: piece.meanings.sorted_by(meaning => meaning.distinction[..]),
    spelling_change: none,
  }))
}

// The text can be read back, so a confirmation could only pass to other pieces if SHA-256 gave two
// texts the same hash.
pub proof fn vouches_for_no_other(one: [ShownPiece], other: [ShownPiece]) {
  claim if vouched_for(one) == vouched_for(other) {
    json.try_decode<List<ShownPiece>>(vouched_for(one)) is not none and are_same_pieces(one, other)
  }
}

spec fn are_same_pieces(one: [ShownPiece], other: [ShownPiece]) -> Bool {
  one.size == other.size and every i, piece in one {
    piece.piece_id == other[i].piece_id
      and piece.written == other[i].written
      and piece.form == other[i].form
      and piece.class == other[i].class
      and piece.explanation == other[i].explanation
      and is_permutation(piece.meanings, other[i].meanings)
  }
}

fn explain_span(grammar: Grammar, word: Str, span: Span, next: Span?) -> ShownPiece {
  proved require if next is some(follower) {
    leads_to(grammar, word, span, follower)
  } else {
    ends_word(grammar, word, span)
  }

  claim shows_span(result, grammar, word, span, next)

  piece = grammar.pieces[span.piece]
  written = word[span.start..span.end]
  place = chains.place_of(grammar, word, span, next)
  change =
    piece.spelling_changes.first_where(each => each.written == written and each.applies(place))
  ShownPiece {
    written,
    piece_id: piece.id,
    kind: piece.kind,
    form: piece.form,
    class: piece.class,
    explanation: piece.explanation,
    meanings: piece.meanings,
    spelling_change: if written == piece.form { none } else { change?.explanation },
  }
}
