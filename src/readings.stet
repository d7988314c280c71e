// A word's readings in every variety, with each piece explained.
import json { Json }
import ./chains { Chain, Span }
import ./grammar { Grammar, Kind }

// The most pieces that a word's readings may have between them, as in 1,000 readings of 10 each.
pub const max_parts = 10_000

// One piece of a reading. `written` is its letters in this word.
pub data Part is Json {
  written: Text,
  piece_id: Int,
  kind: Kind,
  form: Text,
  class: Text,
  explanation: Text,
}

pub data Reading is Json { variety: Text, pieces: List<Part> }

// Returns all of the word's readings, or fails if they have more than `limit` pieces between them.
pub fn find(grammars: [Grammar], word: Str, limit: Int = max_parts) -> List<Reading> {
  var readings = List<Reading>(), room = limit
  for grammar in grammars {
    found = chains.find(grammar, word, room)
    room -= found.sum(chain => chain.size)
    readings.append(found.map(chain => explain(grammar, word, chain)))
  }

  readings
}

fn explain(grammar: Grammar, word: Str, chain: Chain) -> Reading {
  Reading { variety: grammar.variety, pieces: chain.map(span => explain_span(grammar, word, span)) }
}

fn explain_span(grammar: Grammar, word: Str, span: Span) -> Part {
  piece = grammar.pieces[span.piece]
  Part {
    written: word[span.start..span.end],
    piece_id: piece.id,
    kind: piece.kind,
    form: piece.form,
    class: piece.class,
    explanation: piece.explanation,
  }
}
