// Confirming a reading, and how long that holds.
import tasks
import server/scenarios { kill, start }
import /src/grammar { SpellingChange }
import /src/main { with_server }
import ./helpers/replies { confirmations, in_effect, marks, splits }
import ./helpers/requests {
  Entry, add_account, add_class, add_piece, admin, ask, confirm, confirm_split, replace_piece, root,
  set_distinction, suffix,
}
import ./helpers/samples {
  add_sample_rules, add_wasin, ayacucho_wasi, cusco_kuna, cusco_si, cusco_wasi, evidential,
  firsthand_n, owner_n,
}

with scenarios

// Each of these leaves "wasin" with both of its readings, and alters the one in which -n is the
// owner.
fn altered_owners() -> List<Entry> {
  change = SpellingChange { written: "n", explanation: "Shortened" }
  [
    Entry { ..suffix("nin", "owner"), spelling_changes: [change] },
    suffix("n", "owner").meaning("evidence", "guessed"),
  ]
}

test "a confirmed reading comes first, with its rival still beside it" {
  with_server(() => {
    add_wasin()
    rosa = add_account("rosa", "senior")
    owned = ask("wasin").text_at("readings.1.id")
    expect confirm(rosa, "Wasin", owned).status() == 204
    kill()
    start([])

    reply = ask("wasin")
    expect reply.text_at("readings.0.id") == owned
    expect reply.json_at("readings.0.is_confirmed") == "true"
    expect reply.json_at("readings.1.is_confirmed") == "false"
    expect reply.json_at("differences.0.sides")
      == `[{"values":[],"readings":[0]},{"values":["firsthand"],"readings":[1]}]`
    expect rosa.get("/confirmations").int_at("items.0.confirmed_by") == 2

    expect rosa.delete("/confirmations/{owned}").status() == 204
    expect rosa.delete("/confirmations/{owned}").status() == 404
    expect ask("wasin").text_at("readings.1.id") == owned
  })
}

test "only a reading that the rules give can be confirmed, and it lasts only while they give it" {
  with_server(() => {
    add_wasin()
    firsthand = ask("wasin").text_at("readings.0.id")
    expect confirm(admin(), "wasi", firsthand).text_at("code") == "no_such_reading"
    expect confirm(admin(), "wasin", "made-up").text_at("code") == "no_such_reading"
    expect confirm(admin(), "wasin", firsthand).status() == 204

    _ = replace_piece(
      "cusco",
      firsthand_n,
      suffix("n", "evidence").meaning("evidence", "firsthand"),
    )
    expect ask("wasin").json_at("readings.0.is_confirmed") == "true"

    _ = replace_piece("cusco", firsthand_n, suffix("n", "evidence").meaning("evidence", "reported"))
    expect not ask("wasin").contains(`"is_confirmed":true`)
    expect confirm(admin(), "wasin", firsthand).text_at("code") == "no_such_reading"

    for class in ["owner", "evidence"] { _ = admin().delete("/varieties/cusco/links/noun/{class}") }
    expect ask("wasin").text_at("status") == "unknown"
  })
}

test "a confirmation has no effect while a form or a meaning is different, but stays in the list" {
  with_server(() => {
    add_wasin()
    owned = ask("wasin").text_at("readings.1.id")
    expect confirm(add_account("rosa", "senior"), "wasin", owned).status() == 204
    confirmed = ask("wasin").body

    for altered in altered_owners() {
      expect replace_piece("cusco", owner_n, altered).status() == 204
      expect marks("wasin") == [false, false]
      expect ask("wasin").text_at("readings.1.pieces.1.class") == "owner"
      expect confirm(admin(), "wasin", owned).text_at("code") == "no_such_reading"
      expect confirmations() == ["wasin {owned} 2"]

      expect replace_piece("cusco", owner_n, suffix("n", "owner")).status() == 204
      expect marks("wasin") == [true, false] and ask("wasin").body == confirmed
    }
  })
}

test "a confirmation has no effect while an explanation is different, even by a comma" {
  with_server(() => {
    add_sample_rules()
    expect splits(ask("wasipi")) == ["ayacucho wasi-pi", "cusco wasi-pi"]
    id = confirm_split("wasipi", "cusco wasi-pi")
    confirmed = ask("wasipi")
    expect confirmed.text_at("readings.0.id") == id and marks("wasipi") == [true, false]
    expect in_effect() == [id]

    wasi = root("wasi", "noun")
    for explanation in ["to kill", "house,"] {
      expect replace_piece("cusco", cusco_wasi, wasi.explained(explanation)).status() == 204
      expect marks("wasipi") == [false, false] and not ask("wasipi").contains(id)
      expect confirmations().size == 1 and in_effect().is_empty()
      refused = confirm(admin(), "wasipi", id)
      expect refused.status() == 409 and refused.text_at("code") == "no_such_reading"

      expect replace_piece("cusco", cusco_wasi, wasi.explained("house")).status() == 204
      expect ask("wasipi").body == confirmed.body and in_effect() == [id]
    }
  })
}

test "a confirmation doesn't follow a piece into another class" {
  with_server(() => {
    add_sample_rules()
    as_noun = confirm_split("wasipi", "cusco wasi-pi")
    add_class("cusco", "place")
    add_class("cusco", "case", after: ["place"])
    expect replace_piece("cusco", cusco_wasi, root("wasi", "place").explained("house")).status()
      == 204
    expect marks("wasipi") == [false, false]

    as_place = confirm_split("wasipi", "cusco wasi-pi")
    expect confirmations() == ["wasipi {as_noun} 1", "wasipi {as_place} 1"].sorted()
    expect in_effect() == [as_place]
    expect admin().delete("/confirmations/{as_noun}").status() == 204
    expect marks("wasipi") == [true, false] and ask("wasipi").text_at("readings.0.id") == as_place
  })
}

test "a confirmation outlasts edits that leave its reading's pieces as they were" {
  with_server(() => {
    add_sample_rules()
    id = confirm_split("wasipis", "cusco wasi-pi-s")
    si = evidential("si", "s", "reported", note: "Reworded").explained("the speaker was told it")
    for (variety, piece, entry) in [
      ("cusco", cusco_si, si),
      ("cusco", cusco_kuna, suffix("kuna", "plural").explained("several")),
      ("ayacucho", ayacucho_wasi, root("wasi", "noun").explained("home")),
    ] {
      expect replace_piece(variety, piece, entry).status() == 204
    }

    set_distinction("evidence", is_important: false)
    reply = ask("wasipis")
    expect reply.text_at("readings.0.id") == id and marks("wasipis") == [true, false, false]
    expect reply.text_at("readings.0.pieces.2.spelling_change") == "Reworded"
    expect in_effect() == [id]
  })
}

test "any senior may withdraw a confirmation that has no effect, and it doesn't come back" {
  with_server(() => {
    add_wasin()
    (rosa, inti) = (add_account("rosa", "senior"), add_account("inti", "senior"))
    (firsthand, owned) =
      (ask("wasin").text_at("readings.0.id"), ask("wasin").text_at("readings.1.id"))
    for id in [firsthand, owned] { expect confirm(rosa, "wasin", id).status() == 204 }
    expect replace_piece("cusco", owner_n, altered_owners()[0]).status() == 204

    expect add_account("ana", "interpreter").delete("/confirmations/{owned}").status() == 403
    expect confirmations().size == 2
    expect inti.delete("/confirmations/{owned}").status() == 204
    expect confirmations() == ["wasin {firsthand} 2"]

    expect replace_piece("cusco", owner_n, suffix("n", "owner")).status() == 204
    expect marks("wasin") == [true, false] and ask("wasin").text_at("readings.1.id") == owned
  })
}

test "a confirmation comes back with a link, but doesn't pass to a piece that's entered anew" {
  with_server(() => {
    add_wasin()
    owned = ask("wasin").text_at("readings.1.id")
    expect confirm(admin(), "wasin", owned).status() == 204

    expect admin().delete("/varieties/cusco/links/noun/owner").status() == 204
    expect marks("wasin") == [false]
    add_class("cusco", "owner", after: ["noun"])
    expect marks("wasin") == [true, false]

    expect admin().delete("/varieties/cusco/pieces/{owner_n}").status() == 204
    _ = add_piece("cusco", suffix("n", "owner"))
    expect marks("wasin") == [false, false]
    expect confirmations() == ["wasin {owned} 1"]
  })
}

test "the list shows a confirmation as lapsed while the rules don't give its reading" {
  with_server(() => {
    add_sample_rules()
    id = confirm_split("wasipi", "cusco wasi-pi")
    expect admin().delete("/varieties/cusco/links/noun/case").status() == 204
    expect splits(ask("wasipi")) == ["ayacucho wasi-pi"]
    expect confirmations().size == 1 and in_effect().is_empty()

    add_class("cusco", "case", after: ["noun"])
    expect in_effect() == [id]
  })
}

test "the list shows a word's confirmations as lapsed while it has too many readings" {
  with_server(() => {
    add_sample_rules()
    add_class("ayacucho", "case", after: ["case"])
    long_word = "wasi" + "pi".repeat(10)
    long = confirm_split(long_word, "ayacucho wasi" + "-pi".repeat(10))
    short = confirm_split("wasipi", "cusco wasi-pi")
    expect in_effect() == [short, long]

    _ = add_piece("ayacucho", suffix("pi", "case"))
    expect ask(long_word).status() == 422
    expect confirmations().size == 2 and in_effect() == [short]
  })
}

test "a confirmation that races a correction never passes to the corrected reading" {
  with_server(() => {
    add_wasin()
    owned = ask("wasin").text_at("readings.1.id")
    statuses = simulate(only: [], () => tasks.map_index(2, i => {
      reply = if i == 0 {
        confirm(admin(), "wasin", owned)
      } else {
        replace_piece("cusco", owner_n, altered_owners()[1])
      }

      reply.status()
    }))

    expect statuses == [if confirmations().is_empty() { 409 } else { 204 }, 204]
    expect marks("wasin") == [false, false]
  })
}

test "when seniors confirm at once, each reading is confirmed once" {
  with_server(() => {
    add_wasin()
    seniors = [add_account("rosa", "senior"), add_account("inti", "senior")]
    ids = List.filled_by(2, i => ask("wasin").text_at("readings.{i}.id"))
    statuses = tasks.map_index(4, i => confirm(seniors[i % 2], "wasin", ids[i / 2]).status())
    expect statuses == [204, 204, 204, 204]
    expect admin().get("/confirmations").int_at("items.size") == 2
    expect ask("wasin").int_at("differences.size") == 1
  })
}
