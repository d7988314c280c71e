// These tests run the real server beside an empty database, on a simulated network and clock.
import json
import sql
import tasks
import server/db { Schema }
import server/scenarios { anonymous, checkpoint, run_command, send_sigterm, set_peer }
import server/test_db
import ./scenes/helpers/replies {
  fields_of, folded_splits, has_answer, in_effect, is_as_alone, marks, of_parts, refusal, splits,
  to_check_in,
}
import ./scenes/helpers/requests {
  Entry, add_account, add_class, add_piece, add_variety, admin, admin_token, ask, confirm,
  confirm_split, replace_piece, root, send_passage, set_distinction, suffix, take_names,
  with_member,
}
import ./scenes/helpers/samples { add_sample_rules, add_second_pi, cusco_pi, cusco_si, evidential }

with scenarios

pub fn with_server(scene: fn()) {
  test_db.run(main, database.Migrations.steps, settings: ["ADMIN_TOKEN={admin_token}"], scene)
}

// Starts the server on a database that has these rows, and no migration from the one that added
// this column on.
pub fn with_database_before(column: Str, rows: [Sql], scene: fn()) {
  steps = database.Migrations.steps
  count = steps.find_where(step => adds_column(step, column)) else panic("a migration adds it")
  test_db.run(main, steps[..count], settings: ["ADMIN_TOKEN={admin_token}"], inserts: rows, scene)
}

fn adds_column(step: db.Step, column: Str) -> Bool {
  step.statement().text_if_constant() is some(text) and text.contains("add column {column} ")
}

test "the server doesn't start with an admin's token that could be guessed" {
  short = "ADMIN_TOKEN=fifteen-letters"
  test_db.run(main, database.Migrations.steps, autostart: false, settings: [short], () => {
    ended = run_command("")
    expect ended.exit_code == 2 and ended.stderr.contains("ADMIN_TOKEN")
  })
}

// ## Passages

test "a passage has its gaps and words in order, and each word has its own answer" {
  with_server(() => {
    add_sample_rules()
    text = "¿Wasipis? WASIS,\nllaqtapi."
    reply = send_passage(text)
    expect of_parts(reply, "text") == ["¿", "Wasipis", "? ", "WASIS", ",\n", "llaqtapi", "."]
    expect of_parts(reply, "status") == ["gap", "known", "gap", "known", "gap", "unknown", "gap"]
    expect reply.json_at("parts.6") == `{"status":"gap","text":"."}`
    expect reply.int_at("parts.1.readings.size") == 3 and reply.json_at("parts.1.agreed") == "[]"
    expect reply.text_at("parts.1.differences.0.distinction") == "evidence"
    expect reply.text_at("parts.3.word") == "wasis" and reply.int_at("parts.3.readings.size") == 2
    expect reply.json_at("parts.3.differences") == "[]"
    expect reply.text_at("parts.3.agreed.0.distinction") == "evidence"
    expect reply.json_at("parts.3.agreed.0.values") == `["reported"]`
    expect reply.json_at("to_check") == "[1,5]"
    for position in [1, 3, 5] { expect is_as_alone(reply, position) }

    _ = confirm_split("wasipis", "cusco wasi-pis")
    expect send_passage(text).json_at("to_check") == "[1,5]"

    set_distinction("evidence", is_important: false)
    expect send_passage(text).json_at("parts.3.agreed") == "[]"
    expect send_passage(text).json_at("to_check") == "[5]"
  })
}

test "the order of a word's readings doesn't depend on the words before it" {
  with_server(() => {
    add_sample_rules()
    _ = add_piece("cusco", root("llaqta", "noun"))
    _ = add_piece("cusco", root("wasipi", "noun"))

    // The first words bring in a later variety, and then a later piece, before the others.
    reply = send_passage("llaqta pis wasipis")
    expect reply.int_at("parts.4.readings.size") == 4 and is_as_alone(reply, 4)
  })
}

// The part that a word should have, if it's refused alone.
fn refused_part(text: Str, status: Str) -> Text {
  message = ask(text).text_at("error")
  json.object().put("status", status).put("text", text).put("error", message).finish()
}

test "an unreadable word has its own error, and doesn't fail the passage" {
  with_server(() => {
    add_sample_rules()
    reply = send_passage("wasi-pi tʻanta 1990 wasi: wasim")
    expect reply.int_at("parts.size") == 9 and reply.json_at("to_check") == "[0,2,4,6]"
    for (position, text, code) in [
      (0, "wasi-pi", "U+002D"),
      (2, "tʻanta", "U+02BB"),
      (4, "1990", "U+0031"),
    ] {
      expect reply.json_at("parts.{position}") == refused_part(text, "unreadable")
      expect reply.text_at("parts.{position}.error").contains(code)
    }

    expect reply.text_at("parts.6.status") == "unknown"
    expect splits(reply, "parts.8.readings") == ["ayacucho wasi-m"]
    expect reply.json_at("parts.8.agreed.0.values") == `["firsthand"]`

    for text in ["a".repeat(101), "wa\u{0}si", "\u{303}a", "\u{feff}"] {
      expect send_passage(text).json_at("parts.0") == refused_part(text, "unreadable")
    }

    expect send_passage("... ").body == `{"parts":[{"status":"gap","text":"... "}],"to_check":[]}`
  })
}

test "a word that ends in a colon is to check, even if it's confirmed" {
  with_server(() => {
    add_sample_rules()
    take_names("cusco", "noun")
    _ = add_piece("cusco", suffix(":", "owner").explained("my"))
    text = "wasi: wasi:pi wasi llaqta:"
    reply = send_passage(text)
    expect of_parts(reply, "status") == ["known", "gap", "known", "gap", "known", "gap", "unknown"]
    expect splits(reply, "parts.0.readings") == ["cusco wasi-:"] and is_as_alone(reply, 0)
    expect to_check_in(text) == "[0,6]"

    _ = confirm_split("wasi:", "cusco wasi-:")
    expect marks("wasi:") == [true] and to_check_in(text) == "[0,6]"
  })
}

test "a word with too many readings is refused by itself, and a passage with too many is refused whole" {
  with_server(() => {
    add_sample_rules()
    add_second_pi(["ayacucho"])
    too_long = "wasi" + "pi".repeat(10)
    reply = send_passage("{too_long} wasipi")
    expect reply.json_at("parts.0") == refused_part(too_long, "too_many_readings")
    expect reply.int_at("parts.2.readings.size") == 3 and reply.json_at("to_check") == "[0]"

    long = "wasi" + "pi".repeat(9) + " "
    expect send_passage(long.repeat(5)).int_at("parts.8.readings.size") == 512
    refused = send_passage(long.repeat(6))
    expect refused.status() == 422 and refused.text_at("code") == "too_many_readings"
  })
}

test "a passage is taken at its limits, from anyone who's signed in, and refused past them" {
  with_server(() => {
    add_sample_rules()
    body = json.object().put("text", List.filled(200, copy "wasi").join(" ")).finish()
    expect add_account("ana", "interpreter").post("/passages", body).int_at("parts.size") == 399
    expect anonymous().post("/passages", body).status() == 401
    expect send_passage("…".repeat(5000)).int_at("parts.size") == 1

    for text in ["wasi ".repeat(201), "1 ".repeat(201), "", " ".repeat(5001)] {
      expect refusal(send_passage(text)) == "text"
    }
  })
}

// ## Names in a passage

test "a name is a root of the classes that take names, for its own request alone" {
  with_server(() => {
    add_sample_rules()
    text = "Juanmi Juansi Rosas"
    all_unknown = send_passage(text)
    expect of_parts(all_unknown, "status") == ["unknown", "gap", "unknown", "gap", "unknown"]
    expect send_passage(text, ["Juan", "JUAN"]).body == all_unknown.body

    take_names("cusco", "noun")
    reply = send_passage(text, ["Juan", "JUAN"])
    expect splits(reply, "parts.0.readings") == ["cusco juan-mi"]
    expect splits(reply, "parts.2.readings") == ["cusco juan-si"]
    for position in [0, 2] {
      expect reply.text_at("parts.{position}.readings.0.pieces.0.kind") == "name"
      expect reply.text_at("parts.{position}.readings.0.pieces.0.class") == "noun"
    }

    expect reply.text_at("parts.4.status") == "unknown" and reply.json_at("to_check") == "[4]"

    with_rosa = send_passage(text, ["Juan", "JUAN", "Rosa"])
    expect splits(with_rosa, "parts.4.readings") == ["cusco rosa-s"]
    expect with_rosa.json_at("to_check") == "[]"

    expect send_passage(text).body == all_unknown.body
    expect ask("Juanmi").text_at("status") == "unknown"
  })
}

test "a name is read in a variety that has no piece in the passage, by that variety's endings" {
  with_server(() => {
    for variety in ["ancash", "cusco", "puno"] { add_variety(variety) }
    for class in ["person", "place"] { take_names("cusco", class) }
    take_names("ancash", "person")
    take_names("puno", "person", may_end_word: false)
    expect splits(send_passage("JOSE\u{301}", ["José"]), "parts.0.readings")
      == ["ancash josé", "cusco josé", "cusco josé"]
  })
}

test "a name's readings join the word's others, and leave its confirmation as it was" {
  with_server(() => {
    add_sample_rules()
    take_names("cusco", "noun")
    id = confirm_split("wasis", "cusco wasi-s")
    plain = send_passage("Wasis")
    expect splits(plain, "parts.0.readings") == ["cusco wasi-s", "ayacucho wasi-s"]
    expect plain.json_at("parts.0.readings.0.is_confirmed") == "true"
    expect plain.text_at("parts.0.readings.0.id") == id and plain.json_at("to_check") == "[]"

    whole = send_passage("Wasis", ["Wasis"])
    expect splits(whole, "parts.0.readings") == ["cusco wasi-s", "ayacucho wasi-s", "cusco wasis"]
    expect whole.json_at("parts.0.readings.0") == plain.json_at("parts.0.readings.0")
    expect whole.json_at("parts.0.differences.0.sides")
      == `[{"values":["reported"],"readings":[0,1]},{"values":[],"readings":[2]}]`
    expect whole.json_at("parts.0.agreed") == "[]" and whole.json_at("to_check") == "[0]"

    stem = send_passage("Wasis", ["Wasi"])
    expect splits(stem, "parts.0.readings") == ["cusco wasi-s", "ayacucho wasi-s", "cusco wasi-s"]
    expect stem.body.count(`"is_confirmed":true`) == 1
    expect stem.json_at("parts.0.agreed.0.values") == `["reported"]`
    expect in_effect() == [id]
  })
}

test "a word with no capital is to check while only a name makes it known" {
  with_server(() => {
    add_sample_rules()
    take_names("cusco", "noun")
    text = "killapi Killapi KILLA wasipi"
    reply = send_passage(text, ["Killa", "Wasi"])
    expect of_parts(reply, "status") == ["known", "gap", "known", "gap", "known", "gap", "known"]
    for (position, count) in [(0, 1), (2, 1), (4, 1), (6, 3)] {
      expect reply.int_at("parts.{position}.readings.size") == count
      expect reply.json_at("parts.{position}").count(`"kind":"name"`) == 1
    }

    expect to_check_in(text, ["Killa", "Wasi"]) == "[0]"
    expect to_check_in(text, ["killa", "wasi"]) == "[0]"
    expect to_check_in("ñustapi Ñustapi", ["Ñusta"]) == "[0]"

    _ = add_piece("cusco", root("killa", "noun").explained("month"))
    expect send_passage(text, ["Killa", "Wasi"]).int_at("parts.0.readings.size") == 2
    expect to_check_in(text, ["Killa", "Wasi"]) == "[]"
  })
}

test "a name's readings count toward the word's limit" {
  with_server(() => {
    add_sample_rules()
    add_second_pi(["ayacucho"])
    take_names("ayacucho", "noun")
    long = "wasi" + "pi".repeat(9)
    expect send_passage(long).text_at("parts.0.status") == "known"
    reply = send_passage(long, ["Wasi"])
    expect reply.status() == 200 and reply.text_at("parts.0.status") == "too_many_readings"
  })
}

test "a name needs a word's letters, and there may be 50" {
  with_server(() => {
    expect refusal(send_passage("wasi", ["Rosa", "Juan Carlos"])) == "names[1] U+0020"
    for name in ["", "a".repeat(101)] { expect refusal(send_passage("wasi", [name])) == "names[0]" }

    expect send_passage("wasi", List.filled(50, "ñ".repeat(100))).status() == 200
    expect refusal(send_passage("wasi", List.filled(51, copy "Juan"))) == "names"
  })
}

test "colleagues who send passages at once each get their own names, and nobody else's" {
  with_server(() => {
    add_sample_rules()
    take_names("cusco", "noun")
    names: List<List<Text>> = [["Juan"], ["Rosa"], []]
    to_check = tasks.map_index(3, i => send_passage("Juansi Rosas", names[i]).json_at("to_check"))
    expect to_check == ["[2]", "[0]", "[0,2]"]
  })
}

test "nothing of a passage or its names is saved or logged, however that ends" {
  with_server(() => {
    add_sample_rules()
    add_second_pi(["ayacucho"])
    take_names("ayacucho", "noun")
    (since, rows) = (checkpoint(), test_db.read_rows())

    long = " wasi" + "pi".repeat(9)
    for (text, name, status) in [
      (copy "quispem", "Mamani", 200),
      (copy "quispe-ŋ", "Mamani", 200),
      ("quispe" + long + "pi", "Mamani", 200),
      ("quispe" + long.repeat(6), "Mamani", 422),
      ("quispe ".repeat(201), "Mamani", 400),
      ("quispe".repeat(1000), "Mamani", 400),
      (copy "quispe", "Mamaniŋ", 400),
    ] {
      expect send_passage(text, ["quispe", name]).status() == status
    }

    body = `{"text":"quispe","names":["Mamani"]}`
    expect admin().with_header("idempotency-key", "k").post("/passages", body).status() == 200
    expect anonymous().post("/passages", body).status() == 401
    for wrong in [`{"text":"quispe`, `{"text":"a","names":"Mamani"}`, `{"text":"a","Mamani":1}`] {
      expect admin().post("/passages", wrong).status() == 400
    }

    expect test_db.read_rows() == rows
    set_peer("sql", :down)
    expect admin().post("/passages", body).status() == 503

    send_sigterm()
    expect since.places_reached("quispe") == [:peer("sql")]  // Its words are only looked up there.
    for secret in ["Mamani", "mamani", "U+014B"] { expect since.places_reached(secret).is_empty() }
  })
}

// ## Folding

test "a repeated reading is folded into the first, and only if that's asked for" {
  with_server(() => {
    add_sample_rules()
    (long, folded) = (ask("wasipi"), ask("wasipi", fold: true))
    expect splits(long) == ["ayacucho wasi-pi", "cusco wasi-pi"] and not long.contains("also_in")
    expect admin().get("/readings?word=wasipi&fold=false").body == long.body

    expect splits(folded) == ["ayacucho wasi-pi"]
    expect folded.json_at("readings.0.also_in")
      == only_repeat("cusco", long.text_at("readings.1.id"), false)
    for field in fields_of(long.json_at("readings.0")) {
      expect folded.json_at("readings.0.{field}") == long.json_at("readings.0.{field}")
    }

    expect folded_splits(ask("wasim", fold: true)) == ["ayacucho wasi-m []"]
    expect ask("llaqta", fold: true).text_at("status") == "unknown"
    expect ask("llaqta", fold: true).body == ask("llaqta").body
  })
}

test "a folded answer's differences refer to its shorter list" {
  with_server(() => {
    add_sample_rules()
    too = ask("wasipis", fold: true)
    expect folded_splits(too) == ["ayacucho wasi-pi-s [cusco]", "cusco wasi-pis []"]
    expect too.json_at("differences.0.sides")
      == `[{"values":["reported"],"readings":[0]},{"values":[],"readings":[1]}]`

    owned = ask("wasin", fold: true)
    expect folded_splits(owned) == ["ayacucho wasi-n [cusco]", "cusco wasi-n []"]
    expect owned.text_at("readings.0.pieces.1.explanation") == "his or her"
    expect owned.text_at("readings.1.pieces.1.explanation") == "the speaker knows it firsthand"

    heard = ask("wasis", fold: true)
    expect folded_splits(heard) == ["ayacucho wasi-s [cusco]"]
    expect heard.text_at("agreed.0.distinction") == "evidence"
    expect heard.json_at("agreed.0.values") == `["reported"]`
  })
}

test "a repeat needs the same explanations, and not the same classes" {
  with_server(() => {
    add_sample_rules()
    expect replace_piece("cusco", cusco_pi, suffix("pi", "case").explained("in")).status() == 204
    expect folded_splits(ask("wasipi", fold: true)) == ["ayacucho wasi-pi []", "cusco wasi-pi []"]

    add_class("cusco", "place", after: ["noun"])
    moved = suffix("pi", "place").explained("in, at")
    expect replace_piece("cusco", cusco_pi, moved).status() == 204
    expect folded_splits(ask("wasipi", fold: true)) == ["ayacucho wasi-pi [cusco]"]
    expect ask("wasipi", fold: true).text_at("readings.0.pieces.1.class") == "case"
  })
}

test "a repeat needs the same forms, and not the same notes on spelling" {
  with_server(() => {
    add_sample_rules()
    for (form, expected) in [("si", 1), ("shi", 2)] {
      entry = evidential(form, "s", "reported", "Cut short").explained("the speaker was told it")
      expect replace_piece("cusco", cusco_si, entry).status() == 204
      expect ask("wasis", fold: true).int_at("readings.size") == expected
    }
  })
}

test "a reading lists its repeats in their old order" {
  with_server(() => {
    add_sample_rules()
    add_variety("puno")
    add_class("puno", "noun")
    _ = add_piece("puno", root("wasi", "noun").explained("house"))
    expect folded_splits(ask("wasi", fold: true)) == ["ayacucho wasi [cusco puno]"]
  })
}

test "readings stay apart while they differ in a meaning that's marked important" {
  with_server(() => {
    add_sample_rules()
    guessed = evidential("si", "s", "guessed").explained("the speaker was told it")
    unmarked = Entry { ..guessed, meanings: [] }
    expect replace_piece("cusco", cusco_si, each(guessed, unmarked)).status() == 204
    apart = ask("wasis", fold: true)
    expect folded_splits(apart) == ["ayacucho wasi-s []", "cusco wasi-s []"]
    expect apart.text_at("differences.0.distinction") == "evidence"
    expect apart.json_at("differences") == ask("wasis").json_at("differences")
    expect apart.json_at("agreed") == "[]"

    set_distinction("evidence", is_important: false)
    expect folded_splits(ask("wasis", fold: true)) == ["ayacucho wasi-s [cusco]"]
  })
}

test "a confirmed reading stays first when it's folded, and lends its mark to no other" {
  with_server(() => {
    add_sample_rules()
    cusco = confirm_split("wasipis", "cusco wasi-pi-s")
    folded = ask("wasipis", fold: true)
    expect folded_splits(folded) == ["cusco wasi-pi-s [ayacucho]", "cusco wasi-pis []"]
    expect folded.text_at("readings.0.id") == cusco
    expect folded.json_at("readings.0.is_confirmed") == "true"
    expect folded.body.count(`"is_confirmed":true`) == 1 and in_effect() == [cusco]

    // A reading can be confirmed by the id that `also_in` gives.
    ayacucho = folded.text_at("readings.0.also_in.0.id")
    expect confirm(admin(), "wasipis", ayacucho).status() == 204
    both = ask("wasipis", fold: true)
    expect folded_splits(both) == ["ayacucho wasi-pi-s [cusco]", "cusco wasi-pis []"]
    expect both.json_at("readings.0.is_confirmed") == "true"
    expect in_effect().sorted() == [ayacucho, cusco].sorted()
  })
}

// The `also_in` of a reading that has just this repeat.
fn only_repeat(variety: Str, id: Str, is_confirmed: Bool) -> Text {
  repeat = json.object().put("variety", variety).put("id", id).put("is_confirmed", is_confirmed)
  "[{repeat.finish()}]"
}

test "each repeat says whether it's confirmed in its own variety" {
  with_server(() => {
    add_sample_rules()
    take_names("cusco", "noun")
    cusco = confirm_split("wasis", "cusco wasi-s")
    ayacucho = ask("wasis").text_at("readings.1.id")
    one = ask("wasis", fold: true)
    expect splits(one) == ["cusco wasi-s"] and one.json_at("readings.0.is_confirmed") == "true"
    expect one.json_at("readings.0.also_in") == only_repeat("ayacucho", ayacucho, false)

    expect confirm(admin(), "wasis", ayacucho).status() == 204
    both = ask("wasis", fold: true)
    expect splits(both) == ["ayacucho wasi-s"] and both.json_at("readings.0.is_confirmed") == "true"
    expect both.json_at("readings.0.also_in") == only_repeat("cusco", cusco, true)

    take_names("ayacucho", "noun")
    named = send_passage("Juansi", ["Juan"], fold: true)
    expect splits(named, "parts.0.readings") == ["ayacucho juan-si"]
    expect named.json_at("parts.0.readings.0.also_in")
      == `[{"variety":"cusco","is_confirmed":false}]`
  })
}

test "a word's limit counts its readings before they're folded" {
  with_server(() => {
    add_sample_rules()
    add_second_pi(["ayacucho", "cusco"])
    word = "wasi" + "pi".repeat(8)
    expect ask(word).int_at("readings.size") == 512

    folded = ask(word, fold: true).body
    expect folded.count(`"variety":"ayacucho","is_confirmed"`) == 256
    expect folded.count(`"also_in":[{"variety":"cusco",`) == 256
      and folded.count(`"variety"`) == 512

    refused = ask(word + "pi", fold: true)
    expect refused.status() == 422 and refused.body == ask(word + "pi").body
  })
}

test "a word's fold is true or false, and nothing else" {
  with_server(() => {
    for wrong in ["=yes", "=", "", "=1", "=0", "=on", "=TRUE", "=true%20", "=true&fold=false"] {
      expect refusal(admin().get("/readings?word=wasi&fold{wrong}")) == "fold"
    }
  })
}

test "each word of a passage is folded as it is alone, and a name's repeat has no id" {
  with_server(() => {
    add_sample_rules()
    for variety in ["ayacucho", "cusco"] { take_names(variety, "noun") }
    reply = send_passage("Juansi wasipis", ["Juan"], fold: true)
    expect splits(reply, "parts.0.readings") == ["ayacucho juan-si"]
    expect reply.json_at("parts.0.readings.0.also_in")
      == `[{"variety":"cusco","is_confirmed":false}]`
    expect has_answer(reply, 2, ask("wasipis", fold: true)) and reply.json_at("to_check") == "[2]"

    take_names("cusco", "person")
    long = send_passage("Juan", ["Juan"])
    expect splits(long, "parts.0.readings") == ["ayacucho juan", "cusco juan", "cusco juan"]
    folded = send_passage("Juan", ["Juan"], fold: true)
    expect folded_splits(folded, "parts.0.readings") == ["ayacucho juan [cusco]", "cusco juan []"]
    expect folded.json_at("parts.0.readings.1.pieces") == long.json_at("parts.0.readings.2.pieces")
  })
}

test "folding leaves a passage's other parts alone, and a word that differs is still to check" {
  with_server(() => {
    add_sample_rules()
    add_second_pi(["ayacucho", "cusco"])
    no_readings = "¿llaqta, 1990 wasi{"pi".repeat(9)}?"
    expect send_passage(no_readings, fold: true).json_at("to_check") == "[1,3,5]"
    expect send_passage(no_readings, fold: true).body == send_passage(no_readings).body

    guessed = evidential("si", "s", "guessed").explained("the speaker was told it")
    expect replace_piece("cusco", cusco_si, guessed).status() == 204
    reply = send_passage("wasis", fold: true)
    expect reply.int_at("parts.0.readings.size") == 2 and reply.json_at("to_check") == "[0]"
    expect has_answer(reply, 0, ask("wasis", fold: true))
  })
}

test "a passage's limit counts its readings before they're folded" {
  with_server(() => {
    add_sample_rules()
    add_second_pi(["ayacucho", "cusco"])
    word = "wasi" + "pi".repeat(8) + " "
    expect send_passage(word.repeat(6), fold: true).int_at("parts.10.readings.size") == 256
    refused = send_passage(word.repeat(7), fold: true)
    expect refused.status() == 422 and refused.body == send_passage(word.repeat(7)).body
  })
}

test "a passage's fold is true or false, and nothing else" {
  with_server(() => {
    add_sample_rules()
    long = send_passage("wasipi")
    body = `{"text":"wasipi"}`
    expect admin().post("/passages", with_member(body, "fold", "false")).body == long.body
    expect not long.contains("also_in")
    for wrong in [`"true"`, `""`, "1", "null", "[true]"] {
      expect refusal(admin().post("/passages", with_member(body, "fold", wrong))) == "fold"
    }
  })
}
