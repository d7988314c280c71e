import ./grammar { Grammar, Piece }

// "a" has 150 readings of one piece, "b" has one, and "c" has too many.
fn many_senses() -> Rules {
  forms = List.filled(150, copy "a") + [copy "b"] + List.filled(10_001, copy "c")
  pieces = List.filled_by(forms.size, id => Piece {
    id,
    kind: :root,
    form: forms[id],
    class: "noun",
    explanation: "",
  })

  Rules {
    grammars: [Grammar { variety: "cusco", pieces, links: Set(), endings: Set.of(["noun"]) }],
    distinctions: [],
    confirmed: Set(),
  }
}

test "a passage may show just 30,000 pieces, and a refused word counts for none" {
  (full, rules) = ("a ".repeat(200), many_senses())
  expect for_passage(full + "c", Set(), rules).to_check == [400]
  expect for_passage(full + "b", Set(), rules) fails TooManyReadings {}
}
