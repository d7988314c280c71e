// Asking about a word.
import server/scenarios { anonymous, checkpoint, send_sigterm, set_peer }
import server/test_db
import /src/main { with_server }
import ./helpers/replies { refusal, splits }
import ./helpers/requests {
  Entry, add_class, add_piece, ask, send_passage, set_distinction, suffix,
}
import ./helpers/samples { add_nouns, add_sample_rules, add_wasin }

with scenarios

test "a word is taken apart, and each piece is explained" {
  with_server(() => {
    add_nouns("cusco")
    add_class("cusco", "case", after: ["noun"])
    _ = add_piece("cusco", Entry { ..suffix("ña", "case"), explanation: "already" })

    reply = ask(each("wasiña", "WASIN\u{303}A"))
    expect reply.text_at("word") == "wasiña" and reply.text_at("status") == "known"
    expect splits(reply) == ["cusco wasi-ña"]
    expect reply.text_at("readings.0.pieces.0.explanation") == "house"
    expect reply.text_at("readings.0.pieces.1.explanation") == "already"
    expect reply.text_at("readings.0.pieces.1.kind") == "suffix"
  })
}

test "a word that can't be completed is unknown, and one that isn't a word is refused" {
  with_server(() => {
    add_nouns("cusco")
    for word in ["wasipi", "was", "qucha"] {
      expect ask(word).text_at("status") == "unknown" and splits(ask(word)).is_empty()
    }

    for word in ["", "wasi wasi", "a".repeat(101)] { expect ask(word).status() == 400 }
  })
}

test "a reading takes its pieces, links and ending from one variety" {
  with_server(() => {
    for variety in ["ancash", "cusco"] { add_nouns(variety) }
    add_class("cusco", "case", after: ["noun"])
    add_class("ancash", "case")
    _ = add_piece("ancash", suffix("chaw", "case"))
    _ = add_piece("cusco", suffix("pi", "case"))
    expect splits(ask("wasi")) == ["ancash wasi", "cusco wasi"]
    expect splits(ask("wasipi")) == ["cusco wasi-pi"]
    expect splits(ask("wasichaw")).is_empty()  // One has the suffix, and the other has the link.

    add_class("ancash", "case", after: ["noun"], may_end_word: false)
    expect splits(ask("wasichaw")).is_empty()
    add_class("ancash", "case")
    expect splits(ask("wasichaw")) == ["ancash wasi-chaw"]
  })
}

test "a word with too many readings is refused, and not called unknown" {
  with_server(() => {
    add_nouns("cusco")
    add_class("cusco", "loop", after: ["noun", "loop"])
    for form in ["a", "aa"] { _ = add_piece("cusco", suffix(form, "loop")) }
    reply = ask("wasi" + "a".repeat(96))
    expect reply.status() == 422 and reply.text_at("code") == "too_many_readings"
    expect reply.text_at("error") == "the word has too many readings to show together"
    expect ask("wasi" + "a".repeat(95) + "x").text_at("status") == "unknown"
  })
}

test "a word that's only asked about isn't saved or logged, however that ends" {
  with_server(() => {
    add_nouns("cusco")
    add_class("cusco", "loop", after: ["noun", "loop"])
    for form in ["a", "aa"] { _ = add_piece("cusco", suffix(form, "loop")) }
    (since, rows) = (checkpoint(), test_db.read_rows())

    expect ask("wasiaa").text_at("status") == "known"
      and ask("wasiaax").text_at("status") == "unknown"
    expect ask("wasiaa?").status() == 400 and ask("wasi" + "a".repeat(96)).status() == 422
    expect refusal(ask("wasiaaŋ")) == "word U+014B"
    expect anonymous().get("/readings?word=wasiaa").status() == 401
    expect test_db.read_rows() == rows
    set_peer("sql", :down)
    expect ask("wasiaa").status() == 503

    send_sigterm()
    expect since.places_reached("wasiaa") == [:peer("sql")]  // It's only looked up there.
    expect since.places_reached("U+014B").is_empty()
  })
}

test "a word isn't called unknown when the database is down" {
  with_server(() => {
    add_nouns("cusco")
    set_peer("sql", :down)
    expect ask("wasi").status() == 503 and send_passage("wasi").status() == 503
    expect anonymous().get("/healthz").status() == 200  // It tells nothing of the database.
  })
}

// ## Differences

test "a difference is highlighted for as long as it's marked important" {
  with_server(() => {
    add_wasin()
    reply = ask("wasin")
    expect reply.int_at("differences.size") == 1
    expect reply.text_at("differences.0.description") == "About evidence"
    expect reply.text_at("readings.0.pieces.1.class") == "evidence"
    expect reply.json_at("differences.0.sides")
      == `[{"values":["firsthand"],"readings":[0]},{"values":[],"readings":[1]}]`

    set_distinction("evidence", is_important: false)
    expect ask("wasin").int_at("differences.size") == 0 and splits(ask("wasin")).size == 2
  })
}

test "readings in different varieties are compared too" {
  with_server(() => {
    set_distinction("evidence", is_important: true)
    for (variety, value) in [("ancash", "reported"), ("cusco", "guessed")] {
      add_nouns(variety)
      add_class(variety, "evidence", after: ["noun"])
      _ = add_piece(variety, suffix("sh", "evidence").meaning("evidence", value))
    }

    reply = ask("wasish")
    expect splits(reply) == ["ancash wasi-sh", "cusco wasi-sh"]
    expect reply.json_at("differences.0.sides")
      == `[{"values":["reported"],"readings":[0]},{"values":["guessed"],"readings":[1]}]`
  })
}

test "hearsay that every reading has is pointed out, for as long as it's marked important" {
  with_server(() => {
    add_sample_rules()
    expect splits(ask("wasis")).size == 2
      and ask("wasis").json_at("agreed")
        == `[{"distinction":"evidence","description":"About evidence","values":["reported"]}]`
    for word in ["wasipis", "wasipi", "llaqtas"] { expect ask(word).json_at("agreed") == "[]" }

    set_distinction("evidence", is_important: false)
    expect ask("wasis").json_at("agreed") == "[]"
  })
}
