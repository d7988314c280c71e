// Folding repeated readings, in a word and in a passage.
import json
import server/scenarios
import /src/main { with_server }
import ./helpers/replies { fields_of, folded_splits, has_answer, in_effect, refusal, splits }
import ./helpers/requests {
  Entry, add_class, add_piece, add_variety, admin, ask, confirm, confirm_split, replace_piece, root,
  send_passage, set_distinction, suffix, take_names, with_member,
}
import ./helpers/samples { add_sample_rules, add_second_pi, cusco_pi, cusco_si, evidential }

with scenarios

// The `also_in` of a reading that has just this repeat.
fn only_repeat(variety: Str, id: Str, is_confirmed: Bool) -> Text {
  repeat = json.object().put("variety", variety).put("id", id).put("is_confirmed", is_confirmed)
  "[{repeat.finish()}]"
}

test "a repeated reading is folded into the first, and only if that's asked for" {
  with_server(() => {
    add_sample_rules()
    (long, folded) = (ask("wasipi"), ask("wasipi", fold: true))
    expect splits(long) == ["ayacucho wasi-pi", "cusco wasi-pi"] and not long.contains("also_in")
    expect admin().get("/readings?word=wasipi&fold=false").body == long.body

    expect splits(folded) == ["ayacucho wasi-pi"]
    expect folded.json_at("readings.0.also_in")
      == only_repeat("cusco", long.text_at("readings.1.id"), false)
    for field in fields_of(long.json_at("readings.0")) {
      expect folded.json_at("readings.0.{field}") == long.json_at("readings.0.{field}")
    }

    expect folded_splits(ask("wasim", fold: true)) == ["ayacucho wasi-m []"]
    expect ask("llaqta", fold: true).text_at("status") == "unknown"
    expect ask("llaqta", fold: true).body == ask("llaqta").body
  })
}

test "a folded answer's differences refer to its shorter list" {
  with_server(() => {
    add_sample_rules()
    too = ask("wasipis", fold: true)
    expect folded_splits(too) == ["ayacucho wasi-pi-s [cusco]", "cusco wasi-pis []"]
    expect too.json_at("differences.0.sides")
      == `[{"values":["reported"],"readings":[0]},{"values":[],"readings":[1]}]`

    owned = ask("wasin", fold: true)
    expect folded_splits(owned) == ["ayacucho wasi-n [cusco]", "cusco wasi-n []"]
    expect owned.text_at("readings.0.pieces.1.explanation") == "his or her"
    expect owned.text_at("readings.1.pieces.1.explanation") == "the speaker knows it firsthand"

    heard = ask("wasis", fold: true)
    expect folded_splits(heard) == ["ayacucho wasi-s [cusco]"]
    expect heard.text_at("agreed.0.distinction") == "evidence"
    expect heard.json_at("agreed.0.values") == `["reported"]`
  })
}

test "a repeat needs the same explanations, and not the same classes" {
  with_server(() => {
    add_sample_rules()
    expect replace_piece("cusco", cusco_pi, suffix("pi", "case").explained("in")).status() == 204
    expect folded_splits(ask("wasipi", fold: true)) == ["ayacucho wasi-pi []", "cusco wasi-pi []"]

    add_class("cusco", "place", after: ["noun"])
    moved = suffix("pi", "place").explained("in, at")
    expect replace_piece("cusco", cusco_pi, moved).status() == 204
    expect folded_splits(ask("wasipi", fold: true)) == ["ayacucho wasi-pi [cusco]"]
    expect ask("wasipi", fold: true).text_at("readings.0.pieces.1.class") == "case"
  })
}

test "a repeat needs the same forms, and not the same notes on spelling" {
  with_server(() => {
    add_sample_rules()
    for (form, expected) in [("si", 1), ("shi", 2)] {
      entry = evidential(form, "s", "reported", "Cut short").explained("the speaker was told it")
      expect replace_piece("cusco", cusco_si, entry).status() == 204
      expect ask("wasis", fold: true).int_at("readings.size") == expected
    }
  })
}

test "a reading lists its repeats in their old order" {
  with_server(() => {
    add_sample_rules()
    add_variety("puno")
    add_class("puno", "noun")
    _ = add_piece("puno", root("wasi", "noun").explained("house"))
    expect folded_splits(ask("wasi", fold: true)) == ["ayacucho wasi [cusco puno]"]
  })
}

test "readings stay apart while they differ in a meaning that's marked important" {
  with_server(() => {
    add_sample_rules()
    guessed = evidential("si", "s", "guessed").explained("the speaker was told it")
    unmarked = Entry { ..guessed, meanings: [] }
    expect replace_piece("cusco", cusco_si, each(guessed, unmarked)).status() == 204
    apart = ask("wasis", fold: true)
    expect folded_splits(apart) == ["ayacucho wasi-s []", "cusco wasi-s []"]
    expect apart.text_at("differences.0.distinction") == "evidence"
    expect apart.json_at("differences") == ask("wasis").json_at("differences")
    expect apart.json_at("agreed") == "[]"

    set_distinction("evidence", is_important: false)
    expect folded_splits(ask("wasis", fold: true)) == ["ayacucho wasi-s [cusco]"]
  })
}

test "a confirmed reading stays first when it's folded, and lends its mark to no other" {
  with_server(() => {
    add_sample_rules()
    cusco = confirm_split("wasipis", "cusco wasi-pi-s")
    folded = ask("wasipis", fold: true)
    expect folded_splits(folded) == ["cusco wasi-pi-s [ayacucho]", "cusco wasi-pis []"]
    expect folded.text_at("readings.0.id") == cusco
    expect folded.json_at("readings.0.is_confirmed") == "true"
    expect folded.body.count(`"is_confirmed":true`) == 1 and in_effect() == [cusco]

    // A reading can be confirmed by the id that `also_in` gives.
    ayacucho = folded.text_at("readings.0.also_in.0.id")
    expect confirm(admin(), "wasipis", ayacucho).status() == 204
    both = ask("wasipis", fold: true)
    expect folded_splits(both) == ["ayacucho wasi-pi-s [cusco]", "cusco wasi-pis []"]
    expect both.json_at("readings.0.is_confirmed") == "true"
    expect in_effect().sorted() == [ayacucho, cusco].sorted()
  })
}

test "each repeat says whether it's confirmed in its own variety" {
  with_server(() => {
    add_sample_rules()
    take_names("cusco", "noun")
    cusco = confirm_split("wasis", "cusco wasi-s")
    ayacucho = ask("wasis").text_at("readings.1.id")
    one = ask("wasis", fold: true)
    expect splits(one) == ["cusco wasi-s"] and one.json_at("readings.0.is_confirmed") == "true"
    expect one.json_at("readings.0.also_in") == only_repeat("ayacucho", ayacucho, false)

    expect confirm(admin(), "wasis", ayacucho).status() == 204
    both = ask("wasis", fold: true)
    expect splits(both) == ["ayacucho wasi-s"] and both.json_at("readings.0.is_confirmed") == "true"
    expect both.json_at("readings.0.also_in") == only_repeat("cusco", cusco, true)

    take_names("ayacucho", "noun")
    named = send_passage("Juansi", ["Juan"], fold: true)
    expect splits(named, "parts.0.readings") == ["ayacucho juan-si"]
    expect named.json_at("parts.0.readings.0.also_in")
      == `[{"variety":"cusco","is_confirmed":false}]`
  })
}

test "a word's limit counts its readings before they're folded" {
  with_server(() => {
    add_sample_rules()
    add_second_pi(["ayacucho", "cusco"])
    word = "wasi" + "pi".repeat(8)
    expect ask(word).int_at("readings.size") == 512

    folded = ask(word, fold: true).body
    expect folded.count(`"variety":"ayacucho","is_confirmed"`) == 256
    expect folded.count(`"also_in":[{"variety":"cusco",`) == 256
      and folded.count(`"variety"`) == 512

    refused = ask(word + "pi", fold: true)
    expect refused.status() == 422 and refused.body == ask(word + "pi").body
  })
}

test "a word's fold is true or false, and nothing else" {
  with_server(() => {
    for wrong in ["=yes", "=", "", "=1", "=0", "=on", "=TRUE", "=true%20", "=true&fold=false"] {
      expect refusal(admin().get("/readings?word=wasi&fold{wrong}")) == "fold"
    }
  })
}

test "each word of a passage is folded as it is alone, and a name's repeat has no id" {
  with_server(() => {
    add_sample_rules()
    for variety in ["ayacucho", "cusco"] { take_names(variety, "noun") }
    reply = send_passage("Juansi wasipis", ["Juan"], fold: true)
    expect splits(reply, "parts.0.readings") == ["ayacucho juan-si"]
    expect reply.json_at("parts.0.readings.0.also_in")
      == `[{"variety":"cusco","is_confirmed":false}]`
    expect has_answer(reply, 2, ask("wasipis", fold: true)) and reply.json_at("to_check") == "[2]"

    take_names("cusco", "person")
    long = send_passage("Juan", ["Juan"])
    expect splits(long, "parts.0.readings") == ["ayacucho juan", "cusco juan", "cusco juan"]
    folded = send_passage("Juan", ["Juan"], fold: true)
    expect folded_splits(folded, "parts.0.readings") == ["ayacucho juan [cusco]", "cusco juan []"]
    expect folded.json_at("parts.0.readings.1.pieces") == long.json_at("parts.0.readings.2.pieces")
  })
}

test "a name's reading repeats an entered root's only if that's explained as a name is" {
  with_server(() => {
    add_sample_rules()
    take_names("cusco", "noun")
    killa = root("killa", "noun")
    id = add_piece("ayacucho", killa.explained("a name that you gave"))
    alike = send_passage("killapi", ["Killa"], fold: true)
    expect splits(alike, "parts.0.readings") == ["ayacucho killa-pi"]
    expect alike.text_at("parts.0.readings.0.pieces.0.kind") == "root"
    expect alike.json_at("parts.0.readings.0.also_in")
      == `[{"variety":"cusco","is_confirmed":false}]`
    expect alike.json_at("to_check") == "[]"

    expect replace_piece("ayacucho", id, killa.explained("month")).status() == 204
    apart = send_passage("killapi", ["Killa"], fold: true)
    expect folded_splits(apart, "parts.0.readings") == ["ayacucho killa-pi []", "cusco killa-pi []"]
    expect apart.json_at("to_check") == "[]"
  })
}

test "folding leaves a passage's other parts alone, and a word that differs is still to check" {
  with_server(() => {
    add_sample_rules()
    add_second_pi(["ayacucho", "cusco"])
    no_readings = "¿llaqta, 1990 wasi{"pi".repeat(9)}?"
    expect send_passage(no_readings, fold: true).json_at("to_check") == "[1,3,5]"
    expect send_passage(no_readings, fold: true).body == send_passage(no_readings).body

    guessed = evidential("si", "s", "guessed").explained("the speaker was told it")
    expect replace_piece("cusco", cusco_si, guessed).status() == 204
    reply = send_passage("wasis", fold: true)
    expect reply.int_at("parts.0.readings.size") == 2 and reply.json_at("to_check") == "[0]"
    expect has_answer(reply, 0, ask("wasis", fold: true))
  })
}

test "a passage's limit counts its readings before they're folded" {
  with_server(() => {
    add_sample_rules()
    add_second_pi(["ayacucho", "cusco"])
    word = "wasi" + "pi".repeat(8) + " "
    expect send_passage(word.repeat(6), fold: true).int_at("parts.10.readings.size") == 256
    refused = send_passage(word.repeat(7), fold: true)
    expect refused.status() == 422 and refused.body == send_passage(word.repeat(7)).body
  })
}

test "a passage's fold is true or false, and nothing else" {
  with_server(() => {
    add_sample_rules()
    long = send_passage("wasipi")
    body = `{"text":"wasipi"}`
    expect admin().post("/passages", with_member(body, "fold", "false")).body == long.body
    expect not long.contains("also_in")
    for wrong in [`"true"`, `""`, "1", "null", "[true]"] {
      expect refusal(admin().post("/passages", with_member(body, "fold", wrong))) == "fold"
    }
  })
}
