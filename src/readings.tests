import ./chains { TooManyReadings }
import ./grammar { Meaning, Piece, SpellingChange }

fn one_root(variety: Str) -> Grammar {
  Grammar {
    variety,
    pieces: [Piece { id: 1, kind: :root, form: "wasi", class: "noun", explanation: "house" }],
    links: Set(),
    endings: Set.of(["noun"]),
  }
}

test "the limit is on all varieties together, and none is dropped to meet it" {
  grammars = [one_root("ayacucho"), one_root("cusco")]
  expect find(grammars, "wasi", Set(), 2).map(reading => reading.variety) == ["ayacucho", "cusco"]
  expect find(grammars, "wasi", Set(), 1) fails TooManyReadings {}
}

test "a reading's id stays the same from one release to the next" {
  var grammar = one_root("cusco")
  grammar.pieces[0].explanation = "a \"house\",\nñ/\\"  // JSON has several ways to write these.
  grammar.pieces[0].meanings = [
    Meaning { distinction: "place", value: "home" },
    Meaning { distinction: "number", value: "one" },
  ]
  expect find([grammar], "wasi", Set())[0].id
    == "1b0ce38528fda2b3d4b1423745fa7da253e4bb622b4b2404d6d4ead7bfeb2793"
}

// Several of the suffix's changes give the same letters, each for its own reason.
fn with_rival_changes() -> Grammar {
  changes = [
    SpellingChange { written: "m", after: ["u"], explanation: "Other letters" },
    SpellingChange { written: "n", after: ["a"], before_class: "last", explanation: "Both" },
    SpellingChange { written: "n", before_class: "last", explanation: "Before the class" },
    SpellingChange { written: "n", after: ["a", "u"], explanation: "After a vowel" },
    SpellingChange { written: "mi", after: ["ya"], explanation: "An exception" },
  ]

  roots = ["sara", "runtu", "atuq", "paya"].map(form => Piece {
    id: 1,
    kind: :root,
    form,
    class: "noun",
    explanation: "",
  })

  Grammar {
    variety: "cusco",
    pieces: roots + [
      Piece {
        id: 2,
        kind: :suffix,
        form: "mi",
        class: "evidence",
        explanation: "",
        spelling_changes: changes,
      },
      Piece { id: 3, kind: :suffix, form: "qa", class: "last", explanation: "" },
    ],
    links: Set.of([("noun", "evidence"), ("evidence", "last")]),
    endings: Set.of(["evidence", "last"]),
  }
}

fn change_named_in(word: Str) -> Text? {
  find([with_rival_changes()], word, Set())[0].pieces[1].spelling_change
}

test change_named_in {
  "saran"   => "After a vowel"
  "runtun"  => "After a vowel"
  "runtum"  => "Other letters"
  "atuqnqa" => "Before the class"
  "saranqa" => "Both"  // Three apply, and it's the first.
  "atuqmi"  => none
  "payami"  => none
}
