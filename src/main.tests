// These tests run the real server beside an empty database, on a simulated network and clock.
import keys { FakeKeys }
import server/db { Schema }
import server/scenarios { anonymous }
import server/test_db
import ./clients { add_account, admin, admin_token, with_token }

with scenarios

// The test database accepts any client, so its password is empty.
with Keys, KeyChecks =
  FakeKeys.with_keys([("DATABASE_URL", "".bytes), ("ADMIN_TOKEN", admin_token.bytes)])

fn with_server(scene: fn()) { test_db.run(main, database.Migrations.steps, scene) }

// ## Accounts

test "a new token ends the last one, and the admin can end it too" {
  with_server(() => {
    ana = add_account("ana", "interpreter")
    expect ana.get("/varieties").status() == 200 and anonymous().get("/varieties").status() == 401
    expect admin().get("/accounts").text_at("items.1.name") == "ana"

    again = with_token("ana", admin().post("/accounts/2/token", "").text_at("token"))
    expect ana.get("/varieties").status() == 401 and again.get("/varieties").status() == 200

    expect admin().delete("/accounts/2/token").status() == 204
    expect again.get("/varieties").status() == 401
    expect admin().delete("/accounts/9/token").status() == 404
  })
}

test "only the admin manages accounts, and the admin's token is only the setting" {
  with_server(() => {
    rosa = add_account("rosa", each("senior", "interpreter"))
    expect rosa.get("/accounts").status() == 403
    expect rosa.post("/accounts", `{"name":"spare","role":"senior"}`).status() == 403
    expect rosa.post("/accounts/1/token", "").status() == 403
    expect rosa.delete("/accounts/2/token").status() == 403
    expect admin().post("/accounts/1/token", "").status() == 409
    expect admin().delete("/accounts/1/token").status() == 409
  })
}

// ## Varieties

test "a senior enters a variety, and can describe it again" {
  with_server(() => {
    (rosa, ana) = (add_account("rosa", "senior"), add_account("ana", "interpreter"))
    expect anonymous().put("/varieties/cusco", `{"description":"Cusco"}`).status() == 401
    expect ana.put("/varieties/cusco", `{"description":"Cusco"}`).status() == 403
    expect rosa.put("/varieties/cusco", `{"description":"Cusco"}`).status() == 204
    expect rosa.put("/varieties/cusco", `{"description":"Cusco-Collao"}`).status() == 204
    expect rosa.put("/varieties/cusco", `{"description":" "}`).status() == 400
    expect rosa.put("/varieties/Cusco", `{"description":"Cusco"}`).status() == 404
    expect ana.get("/varieties").json_at("items")
      == `[{"name":"cusco","description":"Cusco-Collao"}]`
  })
}
