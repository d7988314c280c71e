// Sending a passage of testimony.
import json
import server/scenarios { anonymous }
import /src/main { with_server }
import ./helpers/replies { is_as_alone, marks, of_parts, refusal, splits, to_check_in }
import ./helpers/requests {
  add_account, add_piece, admin, ask, confirm_split, root, send_passage, set_distinction, suffix,
  take_names, with_member,
}
import ./helpers/samples { add_sample_rules, add_second_pi }

with scenarios

// The part that a word should have, if it's refused alone.
fn refused_part(text: Str, status: Str) -> Text {
  message = ask(text).text_at("error")
  json.object().put("status", status).put("text", text).put("error", message).finish()
}

test "a passage has its gaps and words in order, and each word has its own answer" {
  with_server(() => {
    add_sample_rules()
    text = "¿Wasipis? WASIS,\nllaqtapi."
    reply = send_passage(text)
    expect of_parts(reply, "text") == ["¿", "Wasipis", "? ", "WASIS", ",\n", "llaqtapi", "."]
    expect of_parts(reply, "status") == ["gap", "known", "gap", "known", "gap", "unknown", "gap"]
    expect reply.json_at("parts.6") == `{"status":"gap","text":"."}`
    expect reply.int_at("parts.1.readings.size") == 3 and reply.json_at("parts.1.agreed") == "[]"
    expect reply.text_at("parts.1.differences.0.distinction") == "evidence"
    expect reply.text_at("parts.3.word") == "wasis" and reply.int_at("parts.3.readings.size") == 2
    expect reply.json_at("parts.3.differences") == "[]"
    expect reply.text_at("parts.3.agreed.0.distinction") == "evidence"
    expect reply.json_at("parts.3.agreed.0.values") == `["reported"]`
    expect reply.json_at("to_check") == "[1,5]"
    for position in [1, 3, 5] { expect is_as_alone(reply, position) }

    _ = confirm_split("wasipis", "cusco wasi-pis")
    expect send_passage(text).json_at("to_check") == "[1,5]"

    set_distinction("evidence", is_important: false)
    expect send_passage(text).json_at("parts.3.agreed") == "[]"
    expect send_passage(text).json_at("to_check") == "[5]"
  })
}

test "an answer's fields keep their order, alone and in a passage" {
  with_server(() => {
    lists = `"differences":[],"agreed":[],"readings":[]}`
    expect ask("Wasi").body == `{"word":"wasi","status":"unknown",` + lists
    expect send_passage("Wasi").json_at("parts.0")
      == `{"status":"unknown","text":"Wasi","word":"wasi",` + lists
  })
}

test "the order of a word's readings doesn't depend on the words before it" {
  with_server(() => {
    add_sample_rules()
    _ = add_piece("cusco", root("llaqta", "noun"))
    _ = add_piece("cusco", root("wasipi", "noun"))

    // The first words bring in a later variety, and then a later piece, before the others.
    reply = send_passage("llaqta pis wasipis")
    expect reply.int_at("parts.4.readings.size") == 4 and is_as_alone(reply, 4)
  })
}

test "an unreadable word has its own error, and doesn't fail the passage" {
  with_server(() => {
    add_sample_rules()
    reply = send_passage("wasi-pi tʻanta 1990 wasi: wasim")
    expect reply.int_at("parts.size") == 9 and reply.json_at("to_check") == "[0,2,4,6]"
    for (position, text, code) in [
      (0, "wasi-pi", "U+002D"),
      (2, "tʻanta", "U+02BB"),
      (4, "1990", "U+0031"),
    ] {
      expect reply.json_at("parts.{position}") == refused_part(text, "unreadable")
      expect reply.text_at("parts.{position}.error").contains(code)
    }

    expect reply.text_at("parts.6.status") == "unknown"
    expect splits(reply, "parts.8.readings") == ["ayacucho wasi-m"]
    expect reply.json_at("parts.8.agreed.0.values") == `["firsthand"]`

    for text in ["a".repeat(101), "wa\u{0}si", "\u{303}a", "\u{feff}"] {
      expect send_passage(text).json_at("parts.0") == refused_part(text, "unreadable")
    }

    expect send_passage("... ").body == `{"parts":[{"status":"gap","text":"... "}],"to_check":[]}`
  })
}

test "a word that ends in a colon is to check, even if it's confirmed" {
  with_server(() => {
    add_sample_rules()
    take_names("cusco", "noun")
    _ = add_piece("cusco", suffix(":", "owner").explained("my"))
    text = "wasi: wasi:pi wasi llaqta:"
    reply = send_passage(text)
    expect of_parts(reply, "status") == ["known", "gap", "known", "gap", "known", "gap", "unknown"]
    expect splits(reply, "parts.0.readings") == ["cusco wasi-:"] and is_as_alone(reply, 0)
    expect to_check_in(text) == "[0,6]"

    _ = confirm_split("wasi:", "cusco wasi-:")
    expect marks("wasi:") == [true] and to_check_in(text) == "[0,6]"
  })
}

test "a word with too many readings is refused by itself, and a passage with too many is refused whole" {
  with_server(() => {
    add_sample_rules()
    add_second_pi(["ayacucho"])
    too_long = "wasi" + "pi".repeat(10)
    reply = send_passage("{too_long} wasipi")
    expect reply.json_at("parts.0") == refused_part(too_long, "too_many_readings")
    expect reply.int_at("parts.2.readings.size") == 3 and reply.json_at("to_check") == "[0]"

    long = "wasi" + "pi".repeat(9) + " "
    expect send_passage(long.repeat(5)).int_at("parts.8.readings.size") == 512
    refused = send_passage(long.repeat(6))
    expect refused.status() == 422 and refused.text_at("code") == "too_many_readings"
    expect refused.text_at("error") == "the passage has too many readings to show together"
  })
}

test "a passage is taken at its limits, from anyone who's signed in, and refused past them" {
  with_server(() => {
    add_sample_rules()
    body = json.object().put("text", List.filled(200, copy "wasi").join(" ")).finish()
    expect add_account("ana", "interpreter").post("/passages", body).int_at("parts.size") == 399
    expect anonymous().post("/passages", body).status() == 401
    expect send_passage("…".repeat(5000)).int_at("parts.size") == 1

    for text in ["wasi ".repeat(201), "1 ".repeat(201), "", " ".repeat(5001)] {
      expect refusal(send_passage(text)) == "text"
    }
  })
}

test "a passage's names can't be null, and its body may have 256 KiB" {
  with_server(() => {
    add_sample_rules()
    body = `{"text": "wasi"}`
    expect refusal(admin().post("/passages", with_member(body, "names", "null"))) == "names"
    expect admin().post("/passages", body.pad_end(262_144)).status() == 200
    expect admin().post("/passages", body.pad_end(262_145)).status() == 413
  })
}
