// Makes roots of the names that a colleague gives with a passage. They go into that request's own
// copy of the rules, and nowhere else.
part proofs/given_names

import ./answers { Rules }
import ./chains { Chain, Span, is_chain, is_placed, leads_to }
import ./grammar { Grammar, Piece }
import ./readings { ShownPiece, Reading, has_all, is_allowed, shows }

// The names have to be in standard form.
pub fn added_to(rules: Rules, names: Set<Text>) -> Rules {
  claim have_just_names_added(result.grammars, rules.grammars, names)
  claim result.distinctions == rules.distinctions, result.confirmed == rules.confirmed

  Rules { ..rules, grammars: rules.grammars.map(grammar => with_names(grammar, names)) }
}

fn with_names(grammar: Grammar, names: Set<Text>) -> Grammar {
  claim has_just_names_added(result, grammar, names)

  var pieces = grammar.pieces
  for class in grammar.name_classes {
    for form in names {
      pieces.push(Piece { id: none, kind: :name, form, class, explanation: "a name that you gave" })
    }
  }

  Grammar { ..grammar, pieces }
}

// ## What names may change

pub spec fn have_just_names_added(named: [Grammar], entered: [Grammar], names: Set<Text>) -> Bool {
  named.size == entered.size
    and every i, grammar in entered { has_just_names_added(named[i], grammar, names) }
}

// After its own pieces it has each name in each class that takes names, and nothing else is new.
spec fn has_just_names_added(named: Grammar, entered: Grammar, names: Set<Text>) -> Bool {
  named.variety == entered.variety
    and named.links == entered.links
    and named.endings == entered.endings
    and entered.pieces.is_prefix_of(named.pieces)
    and (every i in entered.pieces.size..named.pieces.size {
      is_given_name(named.pieces[i])
        and names.has(named.pieces[i].form)
        and entered.name_classes.has(named.pieces[i].class)
    })
    and every class in entered.name_classes {
      every form in names {
        any piece in named.pieces {
          is_given_name(piece) and piece.form == form and piece.class == class
        }
      }
    }
}

spec fn is_given_name(piece: Piece) -> Bool {
  piece.kind is :name
    and piece.id is none
    and piece.meanings.size == 0
    and piece.spelling_changes.size == 0
}

// Its root is one of the names, marked as a name, and in a class that takes names in its variety.
// The rest are suffixes that the seniors entered in that variety.
pub spec fn is_built_on_name(reading: Reading, entered: [Grammar], names: Set<Text>) -> Bool {
  root = reading.pieces.first() else return false
  root.kind is :name
    and names.has(root.form)
    and root.written == root.form
    and root.piece_id is none
    and root.meanings.size == 0
    and any grammar in entered {
      grammar.variety == reading.variety
        and grammar.name_classes.has(root.class)
        and every i in 1..reading.pieces.size { is_entered_suffix(reading.pieces[i], grammar) }
    }
}

spec fn is_entered_suffix(shown: ShownPiece, grammar: Grammar) -> Bool {
  shown.kind is :suffix and any piece in grammar.pieces {
    piece.kind is :suffix
      and shown.piece_id == piece.id
      and shown.form == piece.form
      and shown.class == piece.class
      and shown.explanation == piece.explanation
      and shown.meanings == piece.meanings
  }
}

// Names take no reading from a word, and give it none but those that are built on one of them.
pub proof fn only_add_readings(
  shown: [Reading],
  named: [Grammar],
  entered: [Grammar],
  names: Set<Text>,
  word: [u8],
) {
  require have_just_names_added(named, entered, names)
  require has_all(shown, named, word), every reading in shown { is_allowed(reading, named, word) }
  claim has_all(shown, entered, word)
  claim every reading in shown {
    is_allowed(reading, entered, word) or is_built_on_name(reading, entered, names)
  }

  prove every i in 0..entered.size {
    every chain: Chain {
      if is_chain(entered[i], word, chain) {
        any reading in shown { shows(reading, entered[i], word, chain) }
      }
    }
  } by {
    chain_is_kept(shown, named[i], entered[i], names, word, chain)
  }

  prove every reading in shown {
    every i in 0..entered.size {
      every chain: Chain {
        if is_chain(named[i], word, chain) and shows(reading, named[i], word, chain) {
          is_allowed(reading, entered, word) or is_built_on_name(reading, entered, names)
        }
      }
    }
  } by {
    chain_is_explained(reading, named[i], entered, i, names, word, chain)
  }
}
