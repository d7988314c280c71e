// Helpers for the tests that call the real server.
import json { Json }
import server/scenarios { Reply, TestClient, as_user }
import ./grammar { Meaning, SpellingChange }

pub const admin_token: Str = "the admin's token for tests"

pub fn with_token(name: Str, token: Str) -> TestClient {
  as_user(name).with_header("authorization", "Bearer {token}")
}

pub fn admin() -> TestClient { with_token("admin", admin_token) }

pub fn add_account(name: Str, role: Str) -> TestClient {
  id = admin()
    .post("/accounts", json.object().put("name", name).put("role", role).finish())
    .int_at("id")
  with_token(name, admin().post("/accounts/{id}/token", "").text_at("token"))
}

pub fn add_variety(variety: Str) {
  expect admin().put("/varieties/{variety}", `{"description":"For a test"}`).status() == 204
}

pub fn add_class(variety: Str, class: Str, after: [Str] = [], may_end_word: Bool = true) {
  body = json.object().put("may_end_word", may_end_word).finish()
  expect admin().put("/varieties/{variety}/classes/{class}", body).status() == 204
  for earlier in after {
    expect admin().put("/varieties/{variety}/links/{earlier}/{class}", "").status() == 204
  }
}

pub fn take_names(variety: Str, class: Str, may_end_word: Bool = true) {
  body = json.object().put("may_end_word", may_end_word).put("takes_names", true).finish()
  expect admin().put("/varieties/{variety}/classes/{class}", body).status() == 204
}

pub fn set_distinction(name: Str, is_important: Bool) {
  body = json.object().put("description", "About {name}").put("is_important", is_important).finish()
  expect admin().put("/distinctions/{name}", body).status() == 204
}

// The body that enters a piece. It's left loose, so that a test can send a wrong one.
pub data Entry is Json {
  kind: Text,
  form: Text,
  class: Text,
  explanation: Text = "Explained",
  meanings: List<Meaning> = [],
  spelling_changes: List<SpellingChange> = [],
  version: Int? = none,
}

pub fn root(form: Str, class: Str) -> Entry { Entry { kind: "root", form, class } }

pub fn suffix(form: Str, class: Str) -> Entry { Entry { kind: "suffix", form, class } }

pub fn Entry.explained(self, explanation: Str) -> Entry { Entry { ..self, explanation } }

pub fn Entry.correcting(self, version: Int) -> Entry { Entry { ..self, version } }

pub fn Entry.meaning(self, distinction: Str, value: Str) -> Entry {
  Entry { ..self, meanings: @meanings + [Meaning { distinction, value }] }
}

pub fn enter(variety: Str, entry: Entry) -> Reply {
  admin().post("/varieties/{variety}/pieces", json.encode(entry))
}

pub fn add_piece(variety: Str, entry: Entry) -> Int { enter(variety, entry).int_at("id") }

pub fn replace_piece(variety: Str, id: Int, entry: Entry) -> Reply {
  admin().put("/varieties/{variety}/pieces/{id}", json.encode(entry))
}

// The ids that `add_sample_rules` gives to some of its pieces.
pub const cusco_wasi = 1
pub const cusco_kuna = 3
pub const cusco_pi = 4
pub const cusco_si = 7
pub const ayacucho_wasi = 8

// Enters the rules of examples/nouns.sh.
pub fn add_sample_rules() {
  set_distinction("evidence", is_important: true)
  classes = ["noun", "owner", "plural", "case", "additive", "evidential"]
  for (variety, short_mi, too) in [("cusco", "n", "pis"), ("ayacucho", "m", "pas")] {
    add_variety(variety)
    for i, class in classes { add_class(variety, class, after: classes[..i]) }
    for entry in [
      root("wasi", "noun").explained("house"),
      suffix("n", "owner").explained("his or her"),
      suffix("kuna", "plural").explained("more than one"),
      suffix("pi", "case").explained("in, at"),
      suffix(too, "additive").explained("too, even"),
      evidential("mi", short_mi, "firsthand").explained("the speaker knows it firsthand"),
      evidential("si", "s", "reported").explained("the speaker was told it"),
    ] {
      _ = add_piece(variety, entry)
    }
  }
}

pub fn evidential(
  form: Str,
  short: Str,
  value: Str,
  note: Str = "Shortened after a vowel",
) -> Entry {
  vowels: List<Text> = ["a", "e", "i", "o", "u", "á", "é", "í", "ó", "ú"]
  change = SpellingChange { written: short, after: vowels, explanation: note }
  Entry { ..suffix(form, "evidential"), spelling_changes: [change] }.meaning("evidence", value)
}

pub fn ask(word: Str) -> Reply { admin().get("/readings?word={word.percent_encode()}") }

pub fn ask_folded(word: Str) -> Reply {
  admin().get("/readings?word={word.percent_encode()}&fold=true")
}

pub fn send_passage(text: Str, names: List<Text> = []) -> Reply {
  admin().post("/passages", json.object().put("text", text).put("names", names).finish())
}

pub fn send_folded(text: Str, names: List<Text> = []) -> Reply {
  body = json.object().put("text", text).put("names", names).put("fold", true).finish()
  admin().post("/passages", body)
}

// Returns each reading in the reply's order, as in "cusco wasi-pi". `at` is the path of their list.
pub fn splits(reply: Reply, at: Str = "readings") -> List<Text> {
  var found = List<Text>()
  for i in 0..reply.int_at("{at}.size") {
    count = reply.int_at("{at}.{i}.pieces.size")
    written = List.filled_by(count, j => reply.text_at("{at}.{i}.pieces.{j}.written"))
    found.push("{reply.text_at("{at}.{i}.variety")} {written.join("-")}")
  }

  found
}

// Returns each reading of a folded answer with its `also_in`, as in "ayacucho wasi-pi [cusco]".
pub fn folded_splits(reply: Reply, at: Str = "readings") -> List<Text> {
  var found = List<Text>()
  for i, split in splits(reply, at) {
    count = reply.int_at("{at}.{i}.also_in.size")
    varieties = List.filled_by(count, j => reply.text_at("{at}.{i}.also_in.{j}.variety"))
    found.push("{split} [{varieties.join(" ")}]")
  }

  found
}

pub fn confirm(client: TestClient, word: Str, reading_id: Str) -> Reply {
  client.post(
    "/confirmations",
    json.object().put("word", word).put("reading_id", reading_id).finish(),
  )
}
