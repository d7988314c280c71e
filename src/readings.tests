import ./chains { TooManyReadings }
import ./grammar { Meaning, Piece }

fn one_root(variety: Str) -> Grammar {
  Grammar {
    variety,
    pieces: [Piece { id: 1, kind: :root, form: "wasi", class: "noun", explanation: "house" }],
    links: Set(),
    endings: Set.of(["noun"]),
  }
}

test "the limit is on all varieties together, and none is dropped to meet it" {
  grammars = [one_root("ayacucho"), one_root("cusco")]
  expect find(grammars, "wasi", Set(), 2).map(reading => reading.variety) == ["ayacucho", "cusco"]
  expect find(grammars, "wasi", Set(), 1) fails TooManyReadings {}
}

test "a reading's id stays the same from one release to the next" {
  var grammar = one_root("cusco")
  grammar.pieces[0].meanings = [
    Meaning { distinction: "place", value: "home" },
    Meaning { distinction: "number", value: "one" },
  ]
  expect find([grammar], "wasi", Set())[0].id
    == "ccd3d16f12ae1cb23bce7f415bac5debbd35da60ce7a9393fd89fcb41d71520e"
}
