// The names that a colleague gives with a passage.
import tasks
import server/scenarios { anonymous, checkpoint, send_sigterm, set_peer }
import server/test_db
import /src/main { with_server }
import ./helpers/replies { in_effect, of_parts, refusal, splits, to_check_in }
import ./helpers/requests {
  add_piece, add_variety, admin, ask, confirm_split, root, send_passage, suffix, take_names,
}
import ./helpers/samples { add_sample_rules, add_second_pi }

with scenarios

test "a name is a root of the classes that take names, for its own request alone" {
  with_server(() => {
    add_sample_rules()
    text = "Juanmi Juansi Rosas"
    all_unknown = send_passage(text)
    expect of_parts(all_unknown, "status") == ["unknown", "gap", "unknown", "gap", "unknown"]
    expect send_passage(text, ["Juan", "JUAN"]).body == all_unknown.body

    take_names("cusco", "noun")
    reply = send_passage(text, ["Juan", "JUAN"])
    expect splits(reply, "parts.0.readings") == ["cusco juan-mi"]
    expect splits(reply, "parts.2.readings") == ["cusco juan-si"]
    for position in [0, 2] {
      expect reply.text_at("parts.{position}.readings.0.pieces.0.kind") == "name"
      expect reply.text_at("parts.{position}.readings.0.pieces.0.class") == "noun"
    }

    expect reply.text_at("parts.4.status") == "unknown" and reply.json_at("to_check") == "[4]"

    with_rosa = send_passage(text, ["Juan", "JUAN", "Rosa"])
    expect splits(with_rosa, "parts.4.readings") == ["cusco rosa-s"]
    expect with_rosa.json_at("to_check") == "[]"

    expect send_passage(text).body == all_unknown.body
    expect ask("Juanmi").text_at("status") == "unknown"
  })
}

test "a name is read in a variety that has no piece in the passage, by that variety's endings" {
  with_server(() => {
    for variety in ["ancash", "cusco", "puno"] { add_variety(variety) }
    for class in ["person", "place"] { take_names("cusco", class) }
    take_names("ancash", "person")
    take_names("puno", "person", may_end_word: false)
    expect splits(send_passage("JOSE\u{301}", ["José"]), "parts.0.readings")
      == ["ancash josé", "cusco josé", "cusco josé"]
  })
}

test "a name's readings join the word's others, and leave its confirmation as it was" {
  with_server(() => {
    add_sample_rules()
    take_names("cusco", "noun")
    id = confirm_split("wasis", "cusco wasi-s")
    plain = send_passage("Wasis")
    expect splits(plain, "parts.0.readings") == ["cusco wasi-s", "ayacucho wasi-s"]
    expect plain.json_at("parts.0.readings.0.is_confirmed") == "true"
    expect plain.text_at("parts.0.readings.0.id") == id and plain.json_at("to_check") == "[]"

    whole = send_passage("Wasis", ["Wasis"])
    expect splits(whole, "parts.0.readings") == ["cusco wasi-s", "ayacucho wasi-s", "cusco wasis"]
    expect whole.json_at("parts.0.readings.0") == plain.json_at("parts.0.readings.0")
    expect whole.json_at("parts.0.differences.0.sides")
      == `[{"values":["reported"],"readings":[0,1]},{"values":[],"readings":[2]}]`
    expect whole.json_at("parts.0.agreed") == "[]" and whole.json_at("to_check") == "[0]"

    stem = send_passage("Wasis", ["Wasi"])
    expect splits(stem, "parts.0.readings") == ["cusco wasi-s", "ayacucho wasi-s", "cusco wasi-s"]
    expect stem.body.count(`"is_confirmed":true`) == 1
    expect stem.json_at("parts.0.agreed.0.values") == `["reported"]`
    expect in_effect() == [id]
  })
}

test "a word with no capital is to check while only a name makes it known" {
  with_server(() => {
    add_sample_rules()
    take_names("cusco", "noun")
    text = "killapi Killapi KILLA wasipi"
    reply = send_passage(text, ["Killa", "Wasi"])
    expect of_parts(reply, "status") == ["known", "gap", "known", "gap", "known", "gap", "known"]
    for (position, count) in [(0, 1), (2, 1), (4, 1), (6, 3)] {
      expect reply.int_at("parts.{position}.readings.size") == count
      expect reply.json_at("parts.{position}").count(`"kind":"name"`) == 1
    }

    expect to_check_in(text, ["Killa", "Wasi"]) == "[0]"
    expect to_check_in(text, ["killa", "wasi"]) == "[0]"
    expect to_check_in("ñustapi Ñustapi", ["Ñusta"]) == "[0]"

    _ = add_piece("cusco", root("killa", "noun").explained("month"))
    expect send_passage(text, ["Killa", "Wasi"]).int_at("parts.0.readings.size") == 2
    expect to_check_in(text, ["Killa", "Wasi"]) == "[]"
  })
}

test "a name is to check if it ends in a colon, even with a capital" {
  with_server(() => {
    add_sample_rules()
    take_names("cusco", "noun")
    _ = add_piece("cusco", suffix(":", "owner"))
    text = "Juan:, juan: Juan:pi juan:pi :"
    statuses = of_parts(send_passage(text, ["Juan"]), "status").filter(status => status != "gap")
    expect statuses == ["known", "known", "known", "known", "unknown"]
    expect to_check_in(text, ["Juan"]) == "[0,2,6,8]"
  })
}

test "a name's readings count toward the word's limit" {
  with_server(() => {
    add_sample_rules()
    add_second_pi(["ayacucho"])
    take_names("ayacucho", "noun")
    long = "wasi" + "pi".repeat(9)
    expect send_passage(long).text_at("parts.0.status") == "known"
    reply = send_passage(long, ["Wasi"])
    expect reply.status() == 200 and reply.text_at("parts.0.status") == "too_many_readings"
  })
}

test "a name needs a word's letters, and there may be 50" {
  with_server(() => {
    expect refusal(send_passage("wasi", ["Rosa", "Juan Carlos"])) == "names[1] U+0020"
    for name in ["", "a".repeat(101)] { expect refusal(send_passage("wasi", [name])) == "names[0]" }

    expect send_passage("wasi", List.filled(50, "ñ".repeat(100))).status() == 200
    expect refusal(send_passage("wasi", List.filled(51, copy "Juan"))) == "names"
  })
}

test "colleagues who send passages at once each get their own names, and nobody else's" {
  with_server(() => {
    add_sample_rules()
    take_names("cusco", "noun")
    names: List<List<Text>> = [["Juan"], ["Rosa"], []]
    to_check = tasks.map_index(3, i => send_passage("Juansi Rosas", names[i]).json_at("to_check"))
    expect to_check == ["[2]", "[0]", "[0,2]"]
  })
}

test "nothing of a passage or its names is saved or logged, however that ends" {
  with_server(() => {
    add_sample_rules()
    add_second_pi(["ayacucho"])
    take_names("ayacucho", "noun")
    (since, rows) = (checkpoint(), test_db.read_rows())

    long = " wasi" + "pi".repeat(9)
    for (text, name, status) in [
      (copy "quispem", "Mamani", 200),
      (copy "quispe-ŋ", "Mamani", 200),
      ("quispe" + long + "pi", "Mamani", 200),
      ("quispe" + long.repeat(6), "Mamani", 422),
      ("quispe ".repeat(201), "Mamani", 400),
      ("quispe".repeat(1000), "Mamani", 400),
      (copy "quispe", "Mamaniŋ", 400),
    ] {
      expect send_passage(text, ["quispe", name]).status() == status
    }

    body = `{"text":"quispe","names":["Mamani"]}`
    expect admin().with_header("idempotency-key", "k").post("/passages", body).status() == 200
    expect anonymous().post("/passages", body).status() == 401
    for wrong in [`{"text":"quispe`, `{"text":"a","names":"Mamani"}`, `{"text":"a","Mamani":1}`] {
      expect admin().post("/passages", wrong).status() == 400
    }

    expect test_db.read_rows() == rows
    set_peer("sql", :down)
    expect admin().post("/passages", body).status() == 503

    send_sigterm()
    expect since.places_reached("quispe") == [:peer("sql")]  // Its words are only looked up there.
    for secret in ["Mamani", "mamani", "U+014B"] { expect since.places_reached(secret).is_empty() }
  })
}
