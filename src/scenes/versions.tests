// A piece's version, which keeps one correction from undoing another.
import json
import tasks
import server/scenarios { Reply }
import /src/main { with_server }
import ./helpers/replies { refusal, splits }
import ./helpers/requests {
  Entry, add_account, add_piece, admin, ask, is_saved, replace_piece, root, suffix, with_member,
}
import ./helpers/samples {
  add_nouns, add_sample_rules, cusco_kuna, cusco_pi, cusco_wasi, missing_piece,
}

with scenarios

fn listed_pi() -> Reply { admin().get("/varieties/cusco/pieces?form=pi") }

fn outcome(reply: Reply) -> Text {
  if reply.status() == 409 { "409 {reply.text_at("code")}" } else { "{reply.status()}" }
}

fn correct_pi(entry: Entry) -> Text { outcome(replace_piece("cusco", cusco_pi, entry)) }

type Senior = Int where 0 <= it < 2

type Edit =
  | fetch(Senior)
  | correct(Senior)
  | correct_wrongly(Senior)
  | correct_without_version
  | correct_by_earlier_release  // Its copies go on serving during an upgrade.
  | correct_another_piece

type Edits = List<Edit> where it.size <= 12

test "a correction is refused if another was saved since its version" {
  with_server(() => {
    add_sample_rules()
    first = suffix("pi", "case").explained("in, at").meaning("evidence", "firsthand")
    second = suffix("pi", "case").explained("in")
    expect listed_pi().int_at("items.0.version") == 1
    expect correct_pi(first.correcting(1)) == "204"
    expect correct_pi(second.correcting(1)) == "409 piece_changed"

    kept = listed_pi()
    expect kept.int_at("items.0.version") == 2 and kept.text_at("items.0.explanation") == "in, at"
    expect kept.json_at("items.0.meanings") == `[{"distinction":"evidence","value":"firsthand"}]`

    for version in [3, 0, -1, Int.max_value()] {
      expect correct_pi(second.correcting(version)) == "409 piece_changed"
    }

    for wrong in [`"2"`, "null", "2.5", "true", "[2]"] {
      body = with_member(json.encode(second), "version", wrong)
      expect refusal(admin().put("/varieties/cusco/pieces/{cusco_pi}", body)) == "version"
    }

    expect listed_pi().body == kept.body
    expect correct_pi(second.correcting(2)) == "204" and listed_pi().int_at("items.0.version") == 3
    expect correct_pi(second) == "204" and listed_pi().int_at("items.0.version") == 4
  })
}

test "a version is a whole number of 64 bits, and a stale one is found before a wrong class" {
  with_server(() => {
    add_sample_rules()
    path = "/varieties/cusco/pieces/{cusco_pi}"
    body = json.encode(suffix("pi", "case").explained("in, at"))
    for wrong in ["1e0", "9223372036854775808"] {
      expect refusal(admin().put(path, with_member(body, "version", wrong))) == "version"
    }

    expect admin().put(path, with_member(body, "version", "1.0")).status() == 204
    kept = listed_pi()
    expect kept.int_at("items.0.version") == 2

    verb = suffix("pi", "verb")
    expect correct_pi(verb.correcting(1)) == "409 piece_changed"
    expect refusal(replace_piece("cusco", cusco_pi, verb.correcting(2))) == "class"
    expect listed_pi().body == kept.body
  })
}

test "a correction that would repeat another piece is refused, and leaves the version as it was" {
  with_server(() => {
    add_sample_rules()
    before = admin().get("/varieties/cusco/pieces").body
    pi = suffix("pi", "case").correcting(1)
    refused = replace_piece("cusco", cusco_kuna, pi.explained("in, at"))
    expect refused.status() == 409 and not refused.contains("piece_changed")
    expect admin().get("/varieties/cusco/pieces").body == before
    expect admin().get("/varieties/cusco/pieces?form=kuna").int_at("items.0.version") == 1

    expect replace_piece("cusco", cusco_kuna, pi.explained("on")).status() == 204
    listed = listed_pi()
    expect listed.int_at("items.0.id") == cusco_kuna and listed.int_at("items.0.version") == 2
    expect listed.int_at("items.1.id") == cusco_pi and listed.int_at("items.1.version") == 1
    expect splits(ask("wasipi")) == ["ayacucho wasi-pi", "cusco wasi-pi", "cusco wasi-pi"]
  })
}

test "a new piece can't be given a version, and a missing one isn't said to have changed" {
  with_server(() => {
    add_sample_rules()
    entry = suffix("ta", "case")
    for version in ["1", "null"] {
      body = with_member(json.encode(entry), "version", version)
      expect admin().post("/varieties/cusco/pieces", body).status() == 400
    }

    expect admin().get("/varieties/cusco/pieces").int_at("items.size") == 7
    for version in [1, 2] {
      expect replace_piece("cusco", missing_piece, entry.correcting(version)).status() == 404
      expect replace_piece("ayacucho", cusco_pi, entry.correcting(version)).status() == 404
    }
  })
}

test "a correction that's sent again after a lost reply counts once" {
  with_server(() => {
    add_sample_rules()
    rosa = add_account("rosa", "senior").with_header("idempotency-key", "k")
    path = "/varieties/cusco/pieces/{cusco_pi}"
    body = json.encode(suffix("pi", "case").correcting(1))
    _ = simulate(only: [:lost_reply], () => rosa.put(path, body))
    expect rosa.put(path, body).status() == 204 and listed_pi().int_at("items.0.version") == 2
  })
}

test "when eight seniors correct one version at once, just one of them is saved" {
  with_server(() => {
    add_sample_rules()
    seniors = List.filled_by(8, i => add_account("senior-{i}", "senior"))
    outcomes = tasks.map_index(8, i => {
      body = json.encode(suffix("pi", "case").explained("Sense {i}").correcting(1))
      loop {
        reply = seniors[i].put("/varieties/cusco/pieces/{cusco_pi}", body)
        if reply.status() != 503 { return outcome(reply) }
      }
    })

    expect outcomes.count(each => each == "409 piece_changed") == 7
    saved = outcomes.find("204") else panic("one of them is saved")
    expect listed_pi().int_at("items.0.version") == 2
    expect listed_pi().text_at("items.0.explanation") == "Sense {saved}"
  })
}

test "a correction is saved just if nothing was saved since its senior fetched the piece" (
  edits: Edits,
) {
  with_server(() => {
    add_nouns("cusco")
    id = add_piece("cusco", suffix("pi", "noun").explained("At first"))
    first = listed_pi().int_at("items.0.version")
    var fetched = [first, first], is_fresh = [true, true], saved: List<Text> = ["At first"]
    for step, each in edits {
      entry = suffix("pi", "noun").explained("Step {step}")
      var is_saved_now = false
      match each {
        :fetch(senior) => {
          fetched[senior] = listed_pi().int_at("items.0.version")
          is_fresh[senior] = true
        }
        :correct(senior) => {
          is_saved_now = is_fresh[senior]
          expect outcome(replace_piece("cusco", id, entry.correcting(fetched[senior])))
            == if is_fresh[senior] { "204" } else { "409 piece_changed" }
        }
        :correct_wrongly(senior) => {
          wrong = entry.meaning("no-such-point", "any").correcting(fetched[senior])
          expect outcome(replace_piece("cusco", id, wrong))
            == if is_fresh[senior] { "400" } else { "409 piece_changed" }
        }
        :correct_without_version => {
          is_saved_now = true
          expect replace_piece("cusco", id, entry).status() == 204
        }
        :correct_by_earlier_release => {
          is_saved_now = true
          expect is_saved("update piece set explanation = {entry.explanation} where id = {id}")
        }
        :correct_another_piece => {
          expect replace_piece("cusco", cusco_wasi, root("wasi", "noun")).status() == 204
        }
      }

      if is_saved_now {
        saved.push(entry.explanation)
        is_fresh = [false, false]
      }

      listed = listed_pi()
      expect listed.text_at("items.0.explanation") == saved[saved.size - 1]
      expect listed.int_at("items.0.version") == saved.size
    }
  })
}
