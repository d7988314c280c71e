import ./grammar { Meaning }
import ./readings { ShownPiece }

const marked: List<Distinction> = [
  Distinction { name: "evidence", description: "How they know", is_important: true },
]

fn piece(written: Str, evidence: [Str] = []) -> ShownPiece {
  ShownPiece {
    written,
    piece_id: 0,
    kind: :suffix,
    form: "a",
    class: "any",
    explanation: "",
    meanings: evidence.map(value => Meaning { distinction: "evidence", value }),
    spelling_change: none,
  }
}

// Folds readings that have these varieties and pieces, and returns their positions, as in "0+2 1".
fn folded(given: [(Str, List<ShownPiece>)]) -> Text {
  long = List.filled_by(given.size, i => Reading {
    id: "{i}",
    variety: given[i].0,
    is_confirmed: false,
    pieces: given[i].1,
  })

  differing = differences.find(long, marked)
  answer = Answer { word: "aaa", differences: differing, agreed: [], readings: long }

  fold(answer, marked).readings.map(ids_in).join(" ")
}

fn ids_in(reading: Reading) -> Text {
  repeats = reading.also_in else panic("a folded reading has also_in")
  ([reading.id] + repeats.map(repeat => repeat.id)).filter_map(id => id).join("+")
}

// Each letter is the variety of a reading, and they're all alike.
fn folded_alike(varieties: Str) -> Text {
  folded(List.filled_by(varieties.size, i => (varieties[i..i + 1], List.filled(1, piece("aaa")))))
}

test folded_alike {
  ""        => ""
  "aa"      => "0 1"
  "aabb"    => "0+2 1+3"
  "abb"     => "0+1 2"
  "abbccc"  => "0+1+3 2+4 5"
  "baabcab" => "0+1+4 2+3 5+6"  // Confirmations can mix the varieties up like this.
}

test "a repeat has to cut the word at the same places" {
  expect folded([("x", [piece("a"), piece("aa")]), ("y", [piece("aa"), piece("a")])]) == "0 1"
}

test "a repeat has to give the same important values in the same order, on whichever pieces" {
  early: List<ShownPiece> = [piece("a", ["heard"]), piece("aa")]
  late: List<ShownPiece> = [piece("a"), piece("aa", ["heard"])]
  rising: List<ShownPiece> = [piece("a", ["heard"]), piece("aa", ["seen"])]
  falling: List<ShownPiece> = [piece("a", ["seen"]), piece("aa", ["heard"])]
  expect folded([("x", rising), ("x", early), ("y", late), ("y", falling)]) == "0 1+2 3"
}
