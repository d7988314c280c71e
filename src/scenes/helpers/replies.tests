// What scenes read in the server's replies.
import json
import server/scenarios { Reply }
import ./requests { admin, ask, send_passage }

// Returns the field that a 400 is for, and any character's code that its message names, as in
// "fold" or "form U+02BB".
pub fn refusal(reply: Reply) -> Text {
  expect reply.status() == 400
  codes = reply.text_at("error").words().filter(word => word.starts_with("U+"))
  field = reply.text_at("field")
  if codes.is_empty() { field } else { "{field} {codes.join(" ")}" }
}

// ## Words

// Returns each reading in the reply's order, as in "cusco wasi-pi". `at` is the path of their list.
pub fn splits(reply: Reply, at: Str = "readings") -> List<Text> {
  var found = List<Text>()
  for i in 0..reply.int_at("{at}.size") {
    count = reply.int_at("{at}.{i}.pieces.size")
    written = List.filled_by(count, j => reply.text_at("{at}.{i}.pieces.{j}.written"))
    found.push("{reply.text_at("{at}.{i}.variety")} {written.join("-")}")
  }

  found
}

// Returns each reading of a folded answer with its `also_in`, as in "ayacucho wasi-pi [cusco]".
pub fn folded_splits(reply: Reply, at: Str = "readings") -> List<Text> {
  var found = List<Text>()
  for i, split in splits(reply, at) {
    count = reply.int_at("{at}.{i}.also_in.size")
    varieties = List.filled_by(count, j => reply.text_at("{at}.{i}.also_in.{j}.variety"))
    found.push("{split} [{varieties.join(" ")}]")
  }

  found
}

// Says whether each of the word's readings is confirmed, in the order that they're shown.
pub fn marks(word: Str) -> List<Bool> {
  reply = ask(word)
  List.filled_by(
    reply.int_at("readings.size"),
    i => reply.json_at("readings.{i}.is_confirmed") == "true",
  )
}

// ## Confirmations

// Lists each confirmation as "word id account".
pub fn confirmations() -> List<Text> {
  reply = admin().get("/confirmations")
  List.filled_by(reply.int_at("items.size"), i => {
    account = reply.int_at("items.{i}.confirmed_by")
    "{reply.text_at("items.{i}.word")} {reply.text_at("items.{i}.reading_id")} {account}"
  })
}

// Returns the ids of the confirmations that the list says are in effect.
pub fn in_effect() -> List<Text> {
  reply = admin().get("/confirmations")
  var ids = List<Text>()
  for i in 0..reply.int_at("items.size") {
    if reply.json_at("items.{i}.is_in_effect") != "false" {
      expect reply.json_at("items.{i}.is_in_effect") == "true"
      ids.push(reply.text_at("items.{i}.reading_id"))
    }
  }

  ids
}

// ## Passages

// Returns this field of each of a passage's parts.
pub fn of_parts(reply: Reply, field: Str) -> List<Text> {
  List.filled_by(reply.int_at("parts.size"), i => reply.text_at("parts.{i}.{field}"))
}

// Returns the passage's `to_check`, which has to be the same when it's folded.
pub fn to_check_in(text: Str, names: List<Text> = []) -> Text {
  positions = send_passage(text, names).json_at("to_check")
  expect send_passage(text, names, fold: true).json_at("to_check") == positions
  positions
}

// Says whether a word's part has its text and its answer from GET /readings, and nothing else.
pub fn is_as_alone(reply: Reply, position: Int) -> Bool {
  has_answer(reply, position, ask(reply.text_at("parts.{position}.text")))
}

pub fn has_answer(reply: Reply, position: Int, alone: Reply) -> Bool {
  fields = fields_of(alone.body)
  fields_of(reply.json_at("parts.{position}")).sorted() == (fields + [copy "text"]).sorted()
    and fields.all(field => reply.json_at("parts.{position}.{field}") == alone.json_at(field))
}

pub fn fields_of(object: Str) -> List<Text> { json.decode<Map<Text, json.RawJson>>(object).keys() }
