// Reads from the database the rules that could bear on one word.
import server/db { Tx }
import ./access { Class, Link, PieceRow }
import ./answers { Rules }
import ./differences { Distinction }
import ./grammar { Grammar }
import ./letters
import ./pieces

pub fn for_word(edit tx: Tx, word: Str) -> Rules {
  Rules {
    grammars: grammars_for(edit tx, word),
    distinctions: tx.all<Distinction>("select * from {access.distinctions()} order by name"),
    confirmed: Set.of(
      tx.all<Text>("select reading_id from {access.confirmations()} where word = {word}")
    ),
  }
}

// Returns a grammar for each variety that has a piece in the word. It leaves out the other pieces,
// so the cost doesn't grow with the dictionary.
fn grammars_for(edit tx: Tx, word: Str) -> List<Grammar> {
  runs = letters.runs(word)
  rows = tx.all<PieceRow>("""
    select * from {access.pieces()} where form = any({runs})
    union
    select * from {access.pieces()}
    where id in (select piece_id from {access.spelling_changes()} where written = any({runs}))
    order by variety, id
    """)

  var grammars = List<Grammar>()
  for variety, own_rows in rows.group_by(row => row.variety) {
    grammars.push(grammar_of(edit tx, variety, own_rows))
  }

  grammars
}

fn grammar_of(edit tx: Tx, variety: Str, rows: [PieceRow]) -> Grammar {
  classes = Set.of(rows.map(row => row.class)).keys()
  links = tx.all<Link>("""
    select * from {access.links()}
    where variety = {variety} and class = any({classes}) and next_class = any({classes})
    """)
  endings = tx.all<Text>("""
    select name from {access.classes()}
    where variety = {variety} and name = any({classes}) and may_end_word
    """)

  Grammar {
    variety,
    pieces: pieces.from_rows(edit tx, rows),
    links: Set.of(links.map(link => (link.class, link.next_class))),
    endings: Set.of(endings),
  }
}
