// Accounts, their tokens, and vans.
import server/scenarios { TestClient, anonymous }
import ../club { admin, hire, with_token }
import ../main { with_server }

with main

test "only an admin hands out tokens, and a new token ends the last one" {
  with_server(() => {
    eve = hire("eve", "editor")
    expect anonymous().post("/accounts/2/token", "").status() == 401
    expect eve.post("/accounts/2/token", "").status() == 403
    expect admin().post("/accounts/2/token", "").status() == 201
    expect eve.post("/accounts/2/token", "").status() == 401
  })
}

test "the first admin isn't given a token, since that wouldn't end ADMIN_TOKEN" {
  with_server(() => {
    refusal = admin().post("/accounts/1/token", "")
    expect refusal.status() == 409 and refusal.text_at("code") == "token_is_a_setting"
    expect admin().get("/vans").status() == 200
  })
}

test "each account has just one token that works, which is the last that it was given" {
  with_server(() => {
    var latest = [admin(), hire("al", "admin"), hire("eve", "editor"), hire("ann", "mechanic")]
    var ended = List<TestClient>()
    for at in [each(0..4), each(0..4)] {
      reply = latest[1].post("/accounts/{at + 1}/token", "")
      if at == 0 and reply.status() == 409 { continue }
      ended.push(latest[at])
      latest[at] = with_token("token {ended.size}", reply.text_at("token"))
    }

    for client in latest { expect client.get("/vans").status() == 200 }
    for client in ended { expect client.get("/vans").status() == 401 }
  })
}

test "an admin adds a van with its tools" {
  with_server(() => {
    van = `{"name":"Van 7","tools":["multimeter"]}`
    expect hire("ann", "mechanic").post("/vans", van).status() == 403
    expect admin().post("/vans", van).text_at("tools.0") == "multimeter"
    expect admin().post("/vans", van).text_at("code") == "name_taken"
    expect admin().post("/vans", `{"name":"Van 8","tools":["Multimeter"]}`).status() == 400
  })
}

test "everyone sees a van's tools, and only an admin changes them" {
  with_server(() => {
    ann = hire("ann", "mechanic")
    id = admin().post("/vans", `{"name":"Van 7","tools":[]}`).int_at("id")
    expect ann.put("/vans/{id}/tools", `{"tools":["jack"]}`).status() == 403
    expect admin().put("/vans/{id}/tools", `{"tools":["jack"]}`).status() == 200
    expect admin().put("/vans/{id + 1}/tools", `{"tools":["jack"]}`).status() == 404
    expect ann.get("/vans").json_at("items.0.tools") == `["jack"]`
    expect anonymous().get("/vans").status() == 401
  })
}
