import ./chains { TooManyReadings }
import ./grammar { Piece }

fn one_root(variety: Str) -> Grammar {
  Grammar {
    variety,
    pieces: [Piece { id: 1, kind: :root, form: "wasi", class: "noun", explanation: "house" }],
    links: Set(),
    endings: Set.of(["noun"]),
  }
}

test "the limit is on all varieties together, and none is dropped to meet it" {
  grammars = [one_root("ayacucho"), one_root("cusco")]
  expect find(grammars, "wasi", 2).map(reading => reading.variety) == ["ayacucho", "cusco"]
  expect find(grammars, "wasi", 1) fails TooManyReadings {}
}
