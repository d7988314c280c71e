// These tests run the real server beside an empty database, on a simulated network and clock.
import keys { FakeKeys }
import server/db { Schema }
import server/scenarios { anonymous }
import server/test_db
import ./clients { add_account, admin, admin_token }

with scenarios

// The test database accepts any client, so its password is empty.
with Keys, KeyChecks =
  FakeKeys.with_keys([("DATABASE_URL", "".bytes), ("ADMIN_TOKEN", admin_token.bytes)])

fn with_server(scene: fn()) { test_db.run(main, database.Migrations.steps, scene) }

// ## Varieties

test "a senior enters a variety, and can describe it again" {
  with_server(() => {
    (rosa, ana) = (add_account("rosa", "senior"), add_account("ana", "interpreter"))
    expect anonymous().put("/varieties/cusco", `{"description":"Cusco"}`).status() == 401
    expect ana.put("/varieties/cusco", `{"description":"Cusco"}`).status() == 403
    expect rosa.put("/varieties/cusco", `{"description":"Cusco"}`).status() == 204
    expect rosa.put("/varieties/cusco", `{"description":"Cusco-Collao"}`).status() == 204
    expect rosa.put("/varieties/cusco", `{"description":" "}`).status() == 400
    expect rosa.put("/varieties/Cusco", `{"description":"Cusco"}`).status() == 404
    expect test_db.rows("select description from variety") == [["Cusco-Collao"]]
  })
}
