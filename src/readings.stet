// A word's readings in every variety, with each piece explained.
import codec
import json { Json }
import sha256
import ./chains { Chain, Span }
import ./grammar { Grammar, Kind, Meaning }

// The most pieces that a word's readings may have between them, as in 1,000 readings of 10 each.
pub const max_parts = 10_000

// One piece of a reading. `written` is its letters in this word.
pub data Part is Json {
  written: Text,
  piece_id: Int,
  kind: Kind,
  form: Text,
  class: Text,
  explanation: Text,
  meanings: List<Meaning>,
  spelling_change: Text?,  // Why it isn't written as its form is.
}

pub data Reading is Json { id: Text, variety: Text, is_confirmed: Bool, pieces: List<Part> }

// Returns all of the word's readings, or fails if they have more than `limit` pieces between them.
pub fn find(
  grammars: [Grammar],
  word: Str,
  confirmed: Set<Text>,
  limit: Int = max_parts,
) -> List<Reading> {
  var readings = List<Reading>(), room = limit
  for grammar in grammars {
    found = chains.find(grammar, word, room)
    room -= found.sum(chain => chain.size)
    readings.append(found.map(chain => explain(grammar, word, chain, confirmed)))
  }

  readings
}

fn explain(grammar: Grammar, word: Str, chain: Chain, confirmed: Set<Text>) -> Reading {
  pieces = List.filled_by(chain.size, i => explain_span(grammar, word, chain[i], chain.get(i + 1)))
  id = id_of(pieces)
  Reading { id, variety: grammar.variety, is_confirmed: confirmed.has(id), pieces }
}

// The id covers what a senior vouches for: the pieces, their letters and their meanings. So a
// confirmation outlasts a reworded explanation, but doesn't pass to a meaning that nobody
// confirmed. Confirmations are saved under it, so any change to this function would lose them all.
fn id_of(pieces: [Part]) -> Text {
  var vouched = ""
  for piece in pieces {
    meanings = piece.meanings.map(meaning => "{meaning.distinction}={meaning.value}").sorted()
    vouched.add("{piece.piece_id} {piece.written} {piece.form} {meanings.join(",")}\n")
  }

  codec.hex(sha256.sha256(vouched))
}

fn explain_span(grammar: Grammar, word: Str, span: Span, next: Span?) -> Part {
  piece = grammar.pieces[span.piece]
  written = word[span.start..span.end]
  place = chains.place_of(grammar, word, span, next)
  change =
    piece.spelling_changes.first_where(each => each.written == written and each.applies(place))
  Part {
    written,
    piece_id: piece.id,
    kind: piece.kind,
    form: piece.form,
    class: piece.class,
    explanation: piece.explanation,
    meanings: piece.meanings,
    spelling_change: if written == piece.form { none } else { change?.explanation },
  }
}
