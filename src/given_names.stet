// Makes roots of the names that a colleague gives with a passage. They go into that request's own
// copy of the rules, and nowhere else.
import ./answers { Rules }
import ./grammar { Grammar, Piece }

// The names have to be in standard form.
pub fn added_to(rules: Rules, names: Set<Text>) -> Rules {
  Rules { ..rules, grammars: rules.grammars.map(grammar => with_names(grammar, names)) }
}

fn with_names(grammar: Grammar, names: Set<Text>) -> Grammar {
  var pieces = grammar.pieces
  for class in grammar.name_classes {
    for form in names {
      pieces.push(Piece { id: none, kind: :name, form, class, explanation: "a name that you gave" })
    }
  }

  Grammar { ..grammar, pieces }
}
