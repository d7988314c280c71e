// Reads from the database the rules that could bear on some words.
part proofs/rules

import server/db { Tx }
import ./access { Class, Link, PieceRow }
import ./answers { Rules }
import ./chains { Chain, Span, is_chain, is_placed, leads_to }
import ./differences { Distinction }
import ./grammar { Grammar, Piece, is_spelled }
import ./letters
import ./pieces
import ./readings { Reading, has_all, shows }

// Rules that are there for one word change nothing for another, so each word gets the same answer
// from these as from its own. `has_names` adds the classes that take names, with their links.
pub fn for_words(edit tx: Tx, words: [Text], has_names: Bool = false) -> Rules {
  Rules {
    grammars: grammars_for(edit tx, words, has_names),
    distinctions: tx.all<Distinction>("select * from {access.distinctions()} order by name"),
    confirmed: Set.of(
      tx.all<Text>("select reading_id from {access.confirmations()} where word = any({words})")
    ),
  }
}

// Returns a grammar for each variety that has a piece in one of the words, or a class for the
// names. It leaves out the other pieces, so the cost doesn't grow with the dictionary. Varieties
// are in order of name, and pieces of id, so that a word's readings don't move with the other
// words.
fn grammars_for(edit tx: Tx, words: [Text], has_names: Bool) -> List<Grammar> {
  // A word can have 5,000 runs of letters, so they're sent for one word at a time.
  var rows = Map<Int, PieceRow>()
  for word in words {
    for row in fetch_pieces_for(edit tx, word) { rows[row.id] = row }
  }

  classes = tx.all<Class>("""
    select * from {access.classes()}
    where (variety, name) in (select variety, class from {access.pieces()} where id = any({rows.keys()}))
    union
    select * from {access.classes()} where takes_names and {has_names}
    order by variety, name
    """)

  rows_by_variety = rows.values().sorted_by(row => row.id).group_by(row => row.variety)
  var grammars = List<Grammar>()
  for variety, own_classes in classes.group_by(class => class.variety) {
    grammars.push(grammar_of(edit tx, variety, own_classes, rows_by_variety.get(variety) else []))
  }

  grammars
}

fn fetch_pieces_for(edit tx: Tx, word: Str) -> List<PieceRow> {
  runs = letters.runs(word)
  tx.all<PieceRow>("""
    select * from {access.pieces()} where form = any({runs})
    union
    select * from {access.pieces()}
    where id in (select piece_id from {access.spelling_changes()} where written = any({runs}))
    """)
}

fn grammar_of(edit tx: Tx, variety: Str, classes: [Class], rows: [PieceRow]) -> Grammar {
  class_names = classes.map(class => class.name)
  links = tx.all<Link>("""
    select * from {access.links()}
    where variety = {variety} and class = any({class_names}) and next_class = any({class_names})
    """)

  details = pieces.fetch_details(edit tx, rows)
  Grammar {
    variety,
    pieces: rows.map(row => details.piece_of(row)),
    links: Set.of(links.map(link => (link.class, link.next_class))),
    endings: Set.of(classes.filter(class => class.may_end_word).map(class => class.name)),
    name_classes: Set.of(classes.filter(class => class.takes_names).map(class => class.name)),
  }
}

// ## Why that's enough
// A proof can't see what a statement returns. `has_what_bears` says what the ones above are meant
// to return, and test/model.py and test/history.py check the answers that come of it.

// `fetched` has each of the variety's pieces that has a spelling among `runs`, with the links
// between their classes, and those of the classes that may end a word. For a passage, both
// grammars have its names among their pieces.
pub spec fn has_what_bears(fetched: Grammar, whole: Grammar, runs: [Text]) -> Bool {
  fetched.variety == whole.variety
    and (every piece in whole.pieces {
      if is_among(piece, runs) { fetched.pieces.has(piece) }
    })
    and every piece in fetched.pieces {
      (if whole.endings.has(piece.class) { fetched.endings.has(piece.class) })
        and every next in fetched.pieces {
          if whole.links.has((piece.class, next.class)) {
            fetched.links.has((piece.class, next.class))
          }
        }
    }
}

spec fn is_among(piece: Piece, runs: [Text]) -> Bool {
  runs.has(piece.form) or any change in piece.spelling_changes { runs.has(change.written) }
}

// An answer that has every reading from the fetched rules has every reading from all of them.
pub proof fn loses_no_reading(shown: [Reading], fetched: Grammar, whole: Grammar, word: Str) {
  claim if letters.runs(word) returns runs {
    if has_what_bears(fetched, whole, runs) and has_all(shown, [fetched], word) {
      has_all(shown, [whole], word)
    }
  }

  runs = letters.runs(word)
  if has_what_bears(fetched, whole, runs) and has_all(shown, [fetched], word) {
    prove every chain: Chain {
      if is_chain(whole, word, chain) {
        any reading in shown { shows(reading, whole, word, chain) }
      }
    } by {
      chain_is_shown(shown, fetched, whole, word, runs, chain)
    }
  }
}
