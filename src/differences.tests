import ./grammar { Meaning }
import ./readings { ShownPiece }

// Returns a reading with a piece for each of these meanings.
fn saying(meanings: [(Str, Str)]) -> Reading {
  pieces = meanings.map(((distinction, value)) => ShownPiece {
    written: "a",
    piece_id: 0,
    kind: :suffix,
    form: "a",
    class: "any",
    explanation: "",
    meanings: [Meaning { distinction, value }],
    spelling_change: none,
  })

  Reading { id: "", variety: "cusco", is_confirmed: false, pieces }
}

const marked: List<Distinction> = [
  Distinction { name: "evidence", description: "How they know", is_important: true },
  Distinction { name: "number", description: "How many", is_important: false },
]

test "readings are grouped by what they say, and silence is a side" {
  (seen, heard) = (saying([("evidence", "seen")]), saying([("evidence", "heard")]))
  expect find([seen, heard, saying([("number", "one")]), seen], marked) == [
    Difference {
      distinction: "evidence",
      description: "How they know",
      sides: [
        Side { values: ["seen"], readings: [0, 3] },
        Side { values: ["heard"], readings: [1] },
        Side { values: [], readings: [2] },
      ],
    },
  ]
}

test "nothing is highlighted where readings agree, or differ in what isn't important" {
  one = saying([("number", "one"), ("evidence", "seen")])
  many = saying([("evidence", "seen"), ("number", "many")])
  expect find([], marked).is_empty() and find([one], marked).is_empty()
  expect find([one, many], marked).is_empty()
}

test "the order and the number of values count" {
  seen = ("evidence", "seen")
  heard = ("evidence", "heard")
  expect find([saying([seen, heard]), saying([heard, seen])], marked).size == 1
  expect find([saying([heard]), saying([heard, heard])], marked).size == 1
}

test "readings agree only on what's important, and what every one of them says" {
  heard = saying([("number", "one"), ("evidence", "heard")])
  expect agreed([heard, heard], marked)
    == [Agreement { distinction: "evidence", description: "How they know", values: ["heard"] }]

  silent = saying([("number", "one")])
  expect agreed([], marked).is_empty() and agreed([silent, silent], marked).is_empty()
  other = each(copy silent, saying([("evidence", "seen")]), saying([("evidence", "heard"); 2]))
  expect agreed([heard, heard, other], marked).is_empty()
  expect agreed([other, heard], marked).is_empty()
}

test "agreements are in name order, however the distinctions were fetched" {
  names = ["ab", "a-c", "a0"]
  reading = saying(names.map(name => (name, "yes")))
  all = names.map(name => Distinction { name, description: "", is_important: true })
  expect agreed([reading], all).map(agreement => agreement.distinction) == ["a-c", "a0", "ab"]
}
