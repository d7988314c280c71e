// Accounts, their tokens, and what each role may do.
import json
import server/access_test { Customer }
import server/scenarios { anonymous, checkpoint, send_sigterm }
import /src/grammar { SpellingChange }
import /src/main { with_server }
import ./helpers/replies { confirmations, in_effect, marks, splits }
import ./helpers/requests {
  Entry, add_account, add_piece, admin, admin_token, ask, confirm, replace_piece, set_distinction,
  suffix, with_token,
}
import ./helpers/samples { add_sample_rules, add_wasin }

with scenarios

fn with_rules(scene: fn()) {
  with_server(() => {
    add_wasin()
    _ = confirm(admin(), "wasin", ask("wasin").text_at("readings.0.id"))
    scene()
  })
}

fn set_up_interpreter(name: Str) -> Customer {
  interpreter = add_account(name, "interpreter")
  for list in ["classes", "links", "pieces"] { _ = interpreter.get("/varieties/cusco/{list}") }
  expect interpreter.get("/readings?word=wasin").status() == 200
  expect interpreter.post("/passages", `{"text":"wasin"}`).status() == 200

  // The test can't make these requests up by itself.
  set_distinction("unused", is_important: false)
  expect admin().delete("/distinctions/unused").status() == 204
  set_distinction("number", is_important: false)
  change = SpellingChange { written: "s", after: ["a", "i"], explanation: "Short after a vowel" }
  entry = Entry { ..suffix("si", "evidence"), explanation: name, spelling_changes: [change] }
    .meaning("evidence", "reported")
    .meaning("number", "one")
  expect replace_piece("cusco", add_piece("cusco", entry), entry).status() == 204

  Customer {
    people: [interpreter],
    staff: [admin()],
    staff_only: ["/accounts/*", "/confirmations/*"],
    refused: [(interpreter, "POST PUT PATCH DELETE /* except /passages")],
  }
}

test "a new token ends the last one, and the admin can end it too" {
  with_server(() => {
    ana = add_account("ana", "interpreter")
    expect ana.get("/varieties").status() == 200 and anonymous().get("/varieties").status() == 401
    expect admin().get("/accounts").text_at("items.1.name") == "ana"

    again = with_token("ana", admin().post("/accounts/2/token", "").text_at("token"))
    expect ana.get("/varieties").status() == 401 and again.get("/varieties").status() == 200

    expect admin().delete("/accounts/2/token").status() == 204
    expect again.get("/varieties").status() == 401
    expect admin().delete("/accounts/9/token").status() == 404
  })
}

test "only the admin manages accounts, and the admin's token is only the setting" {
  with_server(() => {
    rosa = add_account("rosa", each("senior", "interpreter"))
    expect rosa.get("/accounts").status() == 403
    expect rosa.post("/accounts", `{"name":"spare","role":"senior"}`).status() == 403
    expect rosa.post("/accounts/1/token", "").status() == 403
    expect rosa.delete("/accounts/2/token").status() == 403
    expect admin().post("/accounts/1/token", "").status() == 409
    expect admin().delete("/accounts/1/token").status() == 409
  })
}

test "a token is shown once, and is never saved or logged" {
  with_server(() => {
    since = checkpoint()
    _ = admin().post("/accounts", `{"name":"Rosa Mamani","role":"senior"}`)
    token = admin().post("/accounts/2/token", "").text_at("token")
    expect with_token("rosa", token).put("/varieties/cusco", `{"description":"Cusco"}`).status()
      == 204
    expect admin().get("/accounts").json_at("items.1")
      == `{"id":2,"name":"Rosa Mamani","role":"senior"}`
    expect admin().delete("/accounts/2/token").status() == 204
    expect with_token("rosa", token).get("/varieties").status() == 401

    send_sigterm()
    expect since.places_reached("Rosa Mamani") == [:peer("sql")]
    expect since.places_reached(token).is_empty() and since.places_reached(admin_token).is_empty()
  })
}

test "an account's name has 1 to 100 characters, and no U+0000" {
  with_server(() => {
    for (name, status) in [
      (copy "", 400),
      ("ñ".repeat(101), 400),
      (copy "a\u{0}", 400),
      ("ñ".repeat(100), 201),
    ] {
      body = json.object().put("name", name).put("role", "senior").finish()
      expect admin().post("/accounts", body).status() == status
    }
  })
}

test "a senior's confirmation outlasts their token" {
  with_server(() => {
    add_sample_rules()
    senior = add_account("ñ".repeat(100), "senior")
    account = admin().get("/accounts").int_at("items.1.id")
    id = ask("wasis").text_at("readings.1.id")
    expect confirm(senior, "wasis", id).status() == 204
    expect admin().delete("/accounts/{account}/token").status() == 204
    expect senior.get("/varieties").status() == 401

    expect splits(ask("wasis")) == ["cusco wasi-s", "ayacucho wasi-s"]
    expect marks("wasis") == [true, false]
    expect confirmations() == ["wasis {id} {account}"] and in_effect() == [id]
  })
}

// This finds each route by itself, including any that's added later.
test "an interpreter can change nothing" {
  set_time_limit(5m)
  access_test.run(with_rules, set_up_interpreter, [:shared("/*")])
}
