// These tests run the real server beside an empty database, on a simulated network and clock.
import keys { FakeKeys }
import server/db { Schema }
import server/scenarios { anonymous }
import server/test_db
import ./club { admin, admin_token, hire }

with scenarios

// The test database accepts any client, so its password is empty.
with Keys, KeyChecks =
  FakeKeys.with_keys([("DATABASE_URL", "".bytes), ("ADMIN_TOKEN", admin_token.bytes)])

fn with_server(scene: fn()) { test_db.run(main, database.Migrations.steps, scene) }

// ## Accounts and vans

test "only an admin hands out tokens, and a new token ends the last one" {
  with_server(() => {
    eve = hire("eve", "editor")
    expect anonymous().post("/accounts/2/token", "").status() == 401
    expect eve.post("/accounts/2/token", "").status() == 403
    expect admin().post("/accounts/2/token", "").status() == 201
    expect eve.post("/accounts/2/token", "").status() == 401
  })
}

test "an admin adds a van with its tools" {
  with_server(() => {
    van = `{"name":"Van 7","tools":["multimeter"]}`
    expect hire("ann", "mechanic").post("/vans", van).status() == 403
    expect admin().post("/vans", van).text_at("tools.0") == "multimeter"
    expect admin().post("/vans", van).text_at("code") == "name_taken"
    expect admin().post("/vans", `{"name":"Van 8","tools":["Multimeter"]}`).status() == 400
  })
}

test "everyone sees a van's tools, and only an admin changes them" {
  with_server(() => {
    ann = hire("ann", "mechanic")
    id = admin().post("/vans", `{"name":"Van 7","tools":[]}`).int_at("id")
    expect ann.put("/vans/{id}/tools", `{"tools":["jack"]}`).status() == 403
    expect admin().put("/vans/{id}/tools", `{"tools":["jack"]}`).status() == 200
    expect admin().put("/vans/{id + 1}/tools", `{"tools":["jack"]}`).status() == 404
    expect ann.get("/vans").json_at("items.0.tools") == `["jack"]`
    expect anonymous().get("/vans").status() == 401
  })
}
