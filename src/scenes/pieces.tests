// Entering roots and suffixes, with their spelling changes and meanings.
import json
import tasks
import server/scenarios
import /src/grammar { Meaning, SpellingChange }
import /src/main { with_server }
import ./helpers/replies { refusal, splits }
import ./helpers/requests {
  Entry, add_account, add_class, add_piece, add_variety, admin, ask, enter, replace_piece, root,
  set_distinction, suffix,
}
import ./helpers/samples { add_nouns, add_sample_rules, cusco_kuna, cusco_wasi, missing_piece }

with scenarios

// Each of these has one field at its limit, or that much past it.
fn at_limits(excess: Int) -> List<(Text, Entry)> {
  plain = suffix("pi", "noun")
  change = SpellingChange { written: "p", explanation: "Shortened" }
  meanings = List.filled_by(10 + excess, i => Meaning { distinction: "point-{i}", value: "yes" })
  [
    ("form", Entry { ..plain, form: "ñ".repeat(100 + excess) }),
    ("explanation", Entry { ..plain, explanation: "ñ".repeat(300 + excess) }),
    ("meanings", Entry { ..plain, meanings }),
    ("meanings[0].value", plain.meaning("point-0", "v".repeat(60 + excess))),
    ("spelling_changes", Entry { ..plain, spelling_changes: List.filled(20 + excess, change) }),
    (
      "spelling_changes[0].after",
      Entry {
        ..plain,
        spelling_changes: [
          SpellingChange { ..change, after: List.filled_by(100 + excess, _ => copy "a") },
        ],
      },
    ),
  ]
}

test "a piece is entered, found, corrected and removed" {
  with_server(() => {
    for variety in ["cusco", "ancash"] {
      add_variety(variety)
      add_class(variety, "noun")
    }

    id = add_piece("cusco", root("T’anta", "noun"))
    _ = add_piece("cusco", root("wasi", "noun"))
    found = admin().get("/varieties/cusco/pieces?form=t'anta")
    expect found.int_at("items.size") == 1 and found.text_at("items.0.form") == "t'anta"
    expect admin().get("/varieties/ancash/pieces").int_at("items.size") == 0
    expect admin().delete("/varieties/cusco/classes/noun").status() == 409

    expect replace_piece("ancash", id, root("tanta", "noun")).status() == 404
    expect replace_piece("cusco", id, root("tanta", "noun")).status() == 204
    expect admin().get("/varieties/cusco/pieces").text_at("items.0.form") == "tanta"

    expect admin().delete("/varieties/ancash/pieces/{id}").status() == 404
    expect admin().delete("/varieties/cusco/pieces/{id}").status() == 204
    expect admin().get("/varieties/cusco/pieces").int_at("items.size") == 1
  })
}

test "an empty form lists every piece" {
  with_server(() => {
    add_sample_rules()
    listed = admin().get("/varieties/cusco/pieces?form=")
    expect listed.int_at("items.size") == 7
    expect listed.body == admin().get("/varieties/cusco/pieces").body
  })
}

test "a piece needs letters, and a class of its own variety" {
  with_server(() => {
    for variety in ["cusco", "ancash"] { add_variety(variety) }
    add_class("cusco", "case")
    expect enter("cusco", suffix("", "case")).text_at("field") == "form"
    expect enter("cusco", suffix("-pi", "case")).text_at("field") == "form"
    expect enter("ancash", suffix("pi", "case")).text_at("field") == "class"
    expect enter("puno", suffix("pi", "case")).status() == 404
  })
}

test "a senior can't enter a name as a piece" {
  with_server(() => {
    add_nouns("cusco")
    entry = Entry { ..root("juan", "noun"), kind: "name" }
    for reply in [enter("cusco", entry), replace_piece("cusco", cusco_wasi, entry)] {
      expect reply.status() == 400 and reply.text_at("error") == "kind: must be root or suffix"
    }
  })
}

test "when two seniors enter a piece at once, it's kept once" {
  with_server(() => {
    add_variety("cusco")
    add_class("cusco", "noun")
    statuses = tasks.map_index(2, _ => enter("cusco", root("wasi", "noun")).status())
    expect statuses.sorted() == [201, 409]
  })
}

test "a piece that's sent again after a lost reply is kept once" {
  with_server(() => {
    add_nouns("cusco")
    rosa = add_account("rosa", "senior").with_header("idempotency-key", "k")
    body = json.encode(root("qucha", "noun"))
    _ = simulate(only: [:lost_reply], () => rosa.post("/varieties/cusco/pieces", body))
    expect rosa.post("/varieties/cusco/pieces", body).status() == 201
    expect splits(ask("qucha")) == ["cusco qucha"]
  })
}

// ## Spelling changes

test "a piece is found by its changed spelling, which is explained" {
  with_server(() => {
    add_nouns("cusco")
    add_class("cusco", "evidence", after: ["noun"])
    shortened = SpellingChange {
      written: "N",
      after: ["A", "I"],
      explanation: "Short after a vowel",
    }

    id = add_piece("cusco", Entry { ..suffix("mi", "evidence"), spelling_changes: [shortened] })

    reply = ask("wasin")
    expect splits(reply) == ["cusco wasi-n"] and splits(ask("wasimi")).is_empty()
    expect reply.text_at("readings.0.pieces.1.form") == "mi"
    expect reply.text_at("readings.0.pieces.1.spelling_change") == "Short after a vowel"
    expect admin().get("/varieties/cusco/pieces").json_at("items.1.spelling_changes.0.after")
      == `["a","i"]`

    expect replace_piece("cusco", id, suffix("mi", "evidence")).status() == 204
    expect splits(ask("wasin")).is_empty() and splits(ask("wasimi")) == ["cusco wasi-mi"]
  })
}

test "a piece with a wrong spelling change isn't saved at all" {
  with_server(() => {
    add_nouns("cusco")
    change = SpellingChange { written: "qocha", explanation: "With five vowels" }
    for (wrong, field) in [
      (SpellingChange { ..change, written: "" }, "written"),
      (SpellingChange { ..change, after: ["a"] }, "after"),
      (SpellingChange { ..change, before_class: "verb" }, "before_class"),
    ] {
      entry = Entry { ..root("qucha", "noun"), spelling_changes: [change, wrong] }
      expect enter("cusco", entry).text_at("field") == "spelling_changes[1].{field}"
      expect replace_piece("cusco", cusco_wasi, entry).status() == 400
    }

    expect splits(ask("qocha")).is_empty() and splits(ask("wasi")) == ["cusco wasi"]
    entry = Entry { ..root("qucha", "noun"), spelling_changes: [change] }
    expect replace_piece("cusco", missing_piece, entry).status() == 404
  })
}

test "a class stays while a spelling change names it" {
  with_server(() => {
    add_nouns("cusco")
    add_class("cusco", "case")
    change = SpellingChange { written: "ñam", before_class: "case", explanation: "Before -pi" }
    id = add_piece("cusco", Entry { ..root("ñan", "noun"), spelling_changes: [change] })
    expect admin().delete("/varieties/cusco/classes/case").status() == 409
    expect admin().delete("/varieties/cusco/pieces/{id}").status() == 204
    expect admin().delete("/varieties/cusco/classes/case").status() == 204
  })
}

// ## Meanings

test "a piece's meanings name known distinctions, and are shown with it" {
  with_server(() => {
    add_nouns("cusco")
    add_class("cusco", "evidence", after: ["noun"])
    reported = suffix("si", "evidence").meaning("evidence", "reported")
    expect enter("cusco", reported).text_at("field") == "meanings[0].distinction"

    set_distinction("evidence", is_important: true)
    expect admin().get("/distinctions").json_at("items.0.is_important") == "true"
    expect enter("cusco", reported.meaning("evidence", "guessed")).text_at("field")
      == "meanings[1].distinction"
    id = add_piece("cusco", reported)
    expect ask("wasisi").json_at("readings.0.pieces.1.meanings")
      == `[{"distinction":"evidence","value":"reported"}]`
    expect admin().delete("/distinctions/evidence").status() == 409

    forgetful =
      `{"kind":"suffix","form":"si","class":"evidence","explanation":"x","spelling_changes":[]}`
    expect admin().put("/varieties/cusco/pieces/{id}", forgetful).status() == 400
    expect replace_piece("cusco", id, suffix("si", "evidence")).status() == 204
    expect ask("wasisi").int_at("readings.0.pieces.1.meanings.size") == 0
    expect admin().delete("/distinctions/evidence").status() == 204
  })
}

// ## The order of faults

test "a piece's faults are found in one order, whether it's new or corrected" {
  with_server(() => {
    add_sample_rules()
    change = SpellingChange { written: "-", explanation: "Shortened" }
    wrong_change = Entry { ..suffix("ta", "case").explained("in, at"), spelling_changes: [change] }

    // Each of these adds a fault that's found sooner than those that it already has.
    wrong_meaning = wrong_change.meaning("no-such-point", "any")
    repeated = Entry { ..wrong_meaning, form: "pi" }
    wrong_form = Entry { ..wrong_meaning, form: "" }
    wrong_class = Entry { ..wrong_form, class: "verb" }

    before = admin().get("/varieties/cusco/pieces").body
    for (entry, field) in [
      (wrong_change, "spelling_changes[0].written"),
      (wrong_meaning, "meanings[0].distinction"),
      (wrong_form, "form"),
      (wrong_class, "class"),
    ] {
      expect enter("cusco", entry).text_at("field") == field
      expect replace_piece("cusco", cusco_kuna, entry).text_at("field") == field
    }

    expect enter("cusco", repeated).status() == 409
    expect replace_piece("cusco", cusco_kuna, repeated).status() == 409
    expect enter("puno", wrong_class).status() == 404
    expect replace_piece("puno", cusco_kuna, wrong_class).status() == 404

    // A missing piece is found when it's saved, or before all of those if there's a version.
    expect replace_piece("cusco", missing_piece, wrong_meaning).status() == 404
    expect refusal(replace_piece("cusco", missing_piece, wrong_form)) == "form"
    expect replace_piece("cusco", missing_piece, wrong_class.correcting(1)).status() == 404
    expect admin().get("/varieties/cusco/pieces").body == before
  })
}

// ## Limits

test "each field of a piece is taken at its limit, and refused past it" {
  with_server(() => {
    add_nouns("cusco")
    for i in 0..11 { set_distinction("point-{i}", is_important: false) }
    for (_, entry) in at_limits(0) {
      expect replace_piece("cusco", cusco_wasi, entry).status() == 204
    }

    for (field, entry) in at_limits(1) {
      reply = replace_piece("cusco", cusco_wasi, entry)
      expect reply.status() == 400 and reply.text_at("field") == field
    }

    body = json.encode(root("wasi", "noun"))
    expect admin().put("/varieties/cusco/pieces/{cusco_wasi}", body.pad_end(65_536)).status() == 204
    expect admin().put("/varieties/cusco/pieces/{cusco_wasi}", body.pad_end(65_537)).status() == 413
  })
}
