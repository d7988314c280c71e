import json
import ./answers
import ./grammar { SpellingChange }

// Two classes take names. Only a person's may end a word, and only a place's takes -pi.
fn people_and_places() -> Rules {
  short = SpellingChange { written: "s", after: ["a", "i"], explanation: "After a vowel" }
  grammar = Grammar {
    variety: "cusco",
    pieces: [
      Piece { id: 1, kind: :root, form: "inti", class: "person", explanation: "sun" },
      Piece { id: 2, kind: :suffix, form: "pi", class: "case", explanation: "in" },
      Piece {
        id: 3,
        kind: :suffix,
        form: "si",
        class: "evidential",
        explanation: "told",
        spelling_changes: [short],
      },
    ],
    links: Set.of([
      ("place", "case"),
      ("place", "evidential"),
      ("person", "evidential"),
      ("person", "person"),
    ]),
    endings: Set.of(["person", "case", "evidential"]),
    name_classes: Set.of(["person", "place"]),
  }

  Rules { grammars: [grammar], distinctions: [], confirmed: Set() }
}

fn with_juan_rosa_and_inti() -> Rules {
  added_to(people_and_places(), Set.of(["juan", "rosa", "inti"]))
}

// Returns the kind and class of each reading's root.
fn roots_of(word: Str) -> List<Text> {
  answers.for_word(word, with_juan_rosa_and_inti()).readings
    .map(reading => "{reading.pieces[0].kind.name} {reading.pieces[0].class}")
    .sorted()
}

test roots_of {
  "juan"     => ["name person"]
  "juanpi"   => ["name place"]
  "juansi"   => ["name person", "name place"]
  "rosas"    => ["name person", "name place"]
  "inti"     => ["name person", "root person"]
  "juans"    => []
  "rosasi"   => []
  "juanrosa" => []  // The link is there, but a name is never a suffix.
  "pedro"    => []
}

test "a reading with a name has no ids, and isn't confirmed" {
  expect json.encode(answers.for_word("juan", with_juan_rosa_and_inti()).readings)
    == `[{"variety":"cusco","is_confirmed":false,"pieces":[{"written":"juan","kind":"name",`
      + `"form":"juan","class":"person","explanation":"a name that you gave","meanings":[]}]}]`
}
