// A request that reads the rules sees them as they were at one moment.
import tasks
import server/scenarios { Reply }
import /src/grammar { SpellingChange }
import /src/main { with_server }
import ./helpers/replies { in_effect }
import ./helpers/requests {
  Entry, admin, ask, confirm_split, replace_piece, root, send_passage, suffix,
}
import ./helpers/samples { add_wasin, cusco_wasi, firsthand_n }

with scenarios

// Calls `fetch` three times while one of Cusco's pieces is corrected, in many orders. Each reply
// has to be the one from before the correction, or the one from after it.
fn expect_all_or_none(piece: Int, corrected: Entry, fetch: concurrent fn() -> Reply) {
  before = fetch().body
  bodies = simulate(only: [], () => tasks.map_index(4, i => {
    if i == 1 { replace_piece("cusco", piece, corrected).body } else { fetch().body }
  }))

  after = fetch().body
  expect after != before
  for i in [0, 2, 3] { expect bodies[i] == before or bodies[i] == after }
}

test "a word that's read during a correction sees all of it or none" {
  with_server(() => {
    add_wasin()
    change = SpellingChange { written: "n", after: ["i"], explanation: "Short after a vowel" }
    mi = Entry { ..suffix("mi", "evidence"), spelling_changes: [change] }
    expect_all_or_none(firsthand_n, mi.meaning("evidence", "guessed"), () => ask("wasin"))
  })
}

test "a passage that's read during a correction has every word by the same rules" {
  with_server(() => {
    add_wasin()
    corrected = root("wasi", "noun").meaning("evidence", "guessed")
    expect_all_or_none(cusco_wasi, corrected, () => send_passage("wasi wasin"))
  })
}

test "a list that's read during a correction sees all of it or none" {
  with_server(() => {
    add_wasin()
    ids = [confirm_split("wasi", "cusco wasi"), confirm_split("wasin", "cusco wasi-n")]
    expect in_effect() == ids

    corrected = root("wasi", "noun").meaning("evidence", "guessed")
    expect_all_or_none(cusco_wasi, corrected, () => admin().get("/confirmations"))
    expect in_effect().is_empty()
  })
}
