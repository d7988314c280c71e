// The calls that scenes make to the server.
import error
import json { Json }
import sql
import server/db
import server/scenarios { Reply, TestClient, as_user }
import server/test_db
import /src/grammar { Meaning, SpellingChange }
import ./replies { splits }

// ## Accounts

pub const admin_token: Str = "the admin's token for tests"

pub fn with_token(name: Str, token: Str) -> TestClient {
  as_user(name).with_header("authorization", "Bearer {token}")
}

pub fn admin() -> TestClient { with_token("admin", admin_token) }

pub fn add_account(name: Str, role: Str) -> TestClient {
  id = admin()
    .post("/accounts", json.object().put("name", name).put("role", role).finish())
    .int_at("id")
  with_token(name, admin().post("/accounts/{id}/token", "").text_at("token"))
}

// ## Entering rules

pub fn add_variety(variety: Str) {
  expect admin().put("/varieties/{variety}", `{"description":"For a test"}`).status() == 204
}

pub fn add_class(variety: Str, class: Str, after: [Str] = [], may_end_word: Bool = true) {
  body = json.object().put("may_end_word", may_end_word).finish()
  expect admin().put("/varieties/{variety}/classes/{class}", body).status() == 204
  for earlier in after {
    expect admin().put("/varieties/{variety}/links/{earlier}/{class}", "").status() == 204
  }
}

pub fn take_names(variety: Str, class: Str, may_end_word: Bool = true) {
  body = json.object().put("may_end_word", may_end_word).put("takes_names", true).finish()
  expect admin().put("/varieties/{variety}/classes/{class}", body).status() == 204
}

pub fn set_distinction(name: Str, is_important: Bool) {
  body = json.object().put("description", "About {name}").put("is_important", is_important).finish()
  expect admin().put("/distinctions/{name}", body).status() == 204
}

// The body that enters a piece. It's left loose, so that a test can send a wrong one.
pub data Entry is Json {
  kind: Text,
  form: Text,
  class: Text,
  explanation: Text = "Explained",
  meanings: List<Meaning> = [],
  spelling_changes: List<SpellingChange> = [],
  version: Int? = none,
}

pub fn root(form: Str, class: Str) -> Entry { Entry { kind: "root", form, class } }

pub fn suffix(form: Str, class: Str) -> Entry { Entry { kind: "suffix", form, class } }

pub fn Entry.explained(self, explanation: Str) -> Entry { Entry { ..self, explanation } }

pub fn Entry.correcting(self, version: Int) -> Entry { Entry { ..self, version } }

pub fn Entry.meaning(self, distinction: Str, value: Str) -> Entry {
  Entry { ..self, meanings: @meanings + [Meaning { distinction, value }] }
}

pub fn enter(variety: Str, entry: Entry) -> Reply {
  admin().post("/varieties/{variety}/pieces", json.encode(entry))
}

pub fn add_piece(variety: Str, entry: Entry) -> Int { enter(variety, entry).int_at("id") }

pub fn replace_piece(variety: Str, id: Int, entry: Entry) -> Reply {
  admin().put("/varieties/{variety}/pieces/{id}", json.encode(entry))
}

// ## Asking and confirming

// A `fold` that's false is left out of the request, here and in `send_passage`.
pub fn ask(word: Str, fold: Bool = false) -> Reply {
  path = "/readings?word={word.percent_encode()}"
  admin().get(if fold { "{path}&fold=true" } else { path })
}

pub fn send_passage(text: Str, names: List<Text> = [], fold: Bool = false) -> Reply {
  body = json.object().put("text", text).put("names", names).finish()
  admin().post("/passages", if fold { with_member(body, "fold", "true") } else { body })
}

// Adds a member to a JSON object. Its value is written as JSON, so that it can be of any type.
pub fn with_member(object: Str, name: Str, value: Str) -> Text {
  "{object.trim_suffix("}")},{json.quote(name)}:{value}}"
}

pub fn confirm(client: TestClient, word: Str, reading_id: Str) -> Reply {
  client.post(
    "/confirmations",
    json.object().put("word", word).put("reading_id", reading_id).finish(),
  )
}

// Confirms one of the word's readings, given as in "cusco wasi-pi", and returns its id.
pub fn confirm_split(word: Str, split: Str) -> Text {
  reply = ask(word)
  position = splits(reply).find(split) else panic("the word has that reading")
  id = reply.text_at("readings.{position}.id")
  expect confirm(admin(), word, id).status() == 204
  id
}

// ## Going around the routes

// Sends a statement straight to the server's database, and says whether its constraints allow it.
pub fn is_saved(statement: sql.Statement) -> Bool {
  with db.Pool = db.new_pool(), db.Db = test_db.of_scene() {
    db.transaction(tx => tx.execute(statement)) catch error.Error { status: 409, .. } {
      return false
    }
  }

  true
}
