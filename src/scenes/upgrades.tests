// What an earlier release saved still holds.
import sql
import server/scenarios
import /src/main { with_database_before, with_server }
import ./helpers/replies { confirmations, in_effect, is_as_alone, marks, splits }
import ./helpers/requests {
  add_piece, admin, ask, confirm, confirm_split, is_saved, replace_piece, root, send_passage,
  take_names,
}
import ./helpers/samples { add_sample_rules, cusco_pi, cusco_si, cusco_wasi, evidential }

with scenarios

// Cusco's wasi-pi had this id in the releases whose ids left out classes and explanations.
const earlier_id: Str = "6bd80a9ea48c13b4508ed666b09efb56b874d1fb52d723b401dbe9b5aefd9fa7"

// Cusco's wasi-pi had this id in the last release before names.
const id_before_names: Str = "6ec33617dbba8aac07cb535dac8878c8fc788a0adc2025c0b6d20867504cacdc"

fn rows_before_names() -> List<Sql> {
  [
    "insert into variety values ('cusco', 'Cusco-Collao')",
    "insert into class values ('cusco', 'noun', true), ('cusco', 'case', true)",
    "insert into link values ('cusco', 'noun', 'case')",
    "insert into piece values ({cusco_wasi}, 'cusco', 'root', 'wasi', 'noun', 'house')",
    "insert into piece values ({cusco_pi}, 'cusco', 'suffix', 'pi', 'case', 'in, at')",
    "insert into confirmation values ({id_before_names}, 'wasipi', 1)",
  ]
}

// Cusco's wasi-s had this id in the last release before versions.
const id_before_versions: Str = "ac9bf31b5091b4185ea60f18b69be8ede8d9e5311e261d10d2ff7c14c4ae9efb"

// Part of the sample as that release saved it.
fn rows_before_versions() -> List<Sql> {
  [
    "insert into distinction values ('evidence', 'Whether the witness saw it or was told it', true)",
    "insert into variety values ('cusco', 'Cusco-Collao')",
    "insert into class values ('cusco', 'noun', true, true), ('cusco', 'evidential', true, false)",
    "insert into link values ('cusco', 'noun', 'evidential')",
    "insert into piece values ({cusco_wasi}, 'cusco', 'root', 'wasi', 'noun', 'house')",
    """
      insert into piece
      values ({cusco_si}, 'cusco', 'suffix', 'si', 'evidential', 'the speaker was told it')
      """,
    "insert into meaning values ({cusco_si}, 'evidence', 'reported')",
    """
      insert into spelling_change values
      ('cusco', {cusco_si}, 0, 's', array['a', 'i', 'u'], null, false, 'Shortened after a vowel')
      """,
    "insert into confirmation values ({id_before_versions}, 'wasis', 1)",
  ]
}

test "a piece that an earlier release saved with another letter can be corrected or removed" {
  with_server(() => {
    add_sample_rules()
    (bread, other) = (add_piece("cusco", root("a", "noun")), add_piece("cusco", root("b", "noun")))
    expect is_saved("update piece set form = 'tʻanta' where id = {bread}")
    expect is_saved("update piece set form = 'ŋa' where id = {other}")
    expect is_saved("insert into confirmation values ('earlier', 'tʻanta', 1)")

    expect admin().get("/varieties/cusco/pieces").text_at("items.7.form") == "tʻanta"
    expect confirmations() == ["tʻanta earlier 1"] and in_effect().is_empty()
    expect ask("t'anta").text_at("status") == "unknown"
    expect replace_piece("cusco", bread, root("t'anta", "noun")).status() == 204
    expect splits(ask("t'anta")) == ["cusco t'anta"]
    expect admin().delete("/varieties/cusco/pieces/{other}").status() == 204
  })
}

test "a confirmation that an earlier release saved has no effect, and can be withdrawn" {
  with_server(() => {
    add_sample_rules()
    expect is_saved("insert into confirmation values ({earlier_id}, 'wasipi', 1)")

    expect confirmations() == ["wasipi {earlier_id} 1"] and marks("wasipi") == [false, false]
    expect in_effect().is_empty()
    expect confirm(admin(), "wasipi", earlier_id).text_at("code") == "no_such_reading"

    id = confirm_split("wasipi", "cusco wasi-pi")
    expect in_effect() == [id]
    expect admin().delete("/confirmations/{earlier_id}").status() == 204
    expect confirmations() == ["wasipi {id} 1"] and marks("wasipi") == [true, false]
  })
}

test "a database from before names keeps its confirmations, and no class of it takes names" {
  with_database_before("takes_names", rows_before_names(), () => {
    classes = admin().get("/varieties/cusco/classes")
    for i in 0..2 { expect classes.json_at("items.{i}.takes_names") == "false" }

    for takes_names in [false, true] {
      if takes_names { take_names("cusco", "noun") }
      expect ask("wasipi").text_at("readings.0.id") == id_before_names and marks("wasipi") == [true]
      expect in_effect() == [id_before_names] and is_as_alone(send_passage("wasipi"), 0)
    }
  })
}

test "a database from before versions keeps its rules and confirmations, with each piece at 1" {
  with_database_before("version", rows_before_versions(), () => {
    listed = admin().get("/varieties/cusco/pieces")
    for i in 0..2 { expect listed.int_at("items.{i}.version") == 1 }
    expect listed.json_at("items.1.spelling_changes.0.after") == `["a","i","u"]`
    expect send_passage("Pedros", ["Pedro"]).text_at("parts.0.status") == "unknown"
    before = ask("wasis")
    expect marks("wasis") == [true] and not before.body.contains("version")

    widened = evidential("si", "s", "reported").explained("the speaker was told it")
    expect replace_piece("cusco", cusco_si, widened.correcting(1)).status() == 204
    expect ask("wasis").body == before.body and in_effect() == [before.text_at("readings.0.id")]
    expect send_passage("Pedros", ["Pedro"]).text_at("parts.0.status") == "known"

    corrected = admin().get("/varieties/cusco/pieces")
    expect corrected.int_at("items.0.version") == 1 and corrected.int_at("items.1.version") == 2
  })
}
