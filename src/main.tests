// Starts the real server beside its own database, on a simulated network and clock. The tests of
// its routes are in scenes/, one file for each subject, and the helpers that they share in
// scenes/helpers/.
import sql
import server/db { Schema }
import server/scenarios { run_command }
import server/test_db
import ./scenes/helpers/requests { admin_token }

with scenarios

pub fn with_server(scene: fn()) {
  test_db.run(main, database.Migrations.steps, settings: ["ADMIN_TOKEN={admin_token}"], scene)
}

// Starts the server on an earlier release's database, which has these rows. Its migrations stop
// just short of the one that adds this column.
pub fn with_database_before(column: Str, rows: [Sql], scene: fn()) {
  steps = database.Migrations.steps
  count = steps.find_where(step => adds_column(step, column)) else panic("a migration adds it")
  test_db.run(main, steps[..count], settings: ["ADMIN_TOKEN={admin_token}"], inserts: rows, scene)
}

fn adds_column(step: db.Step, column: Str) -> Bool {
  step.statement().text_if_constant() is some(text) and text.contains("add column {column} ")
}

test "the server doesn't start with an admin's token that could be guessed" {
  short = "ADMIN_TOKEN=fifteen-letters"
  test_db.run(main, database.Migrations.steps, autostart: false, settings: [short], () => {
    ended = run_command("")
    expect ended.exit_code == 2 and ended.stderr.contains("ADMIN_TOKEN")
  })
}
