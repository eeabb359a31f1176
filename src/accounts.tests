import keys
import server/scenarios { anonymous }
import ./access
import ./scenes { add_agent, add_sender, admin, refusal, with_old_rows, with_server, with_token }

with scenarios, Keys, keys.KeyChecks = scenes.test_keys()

test "an admin adds an account, and a stranger can't" {
  with_server(() => {
    body = `{"name":"ann","role":"sender"}`
    expect admin().post("/accounts", body).int_at("id") == 2
    expect admin().post("/accounts", `{"name":"ann","role":"owner"}`).status() == 400
    expect anonymous().post("/accounts", body).status() == 401
  })
}

test "only an admin adds accounts and hands out tokens" {
  with_server(() => {
    for client in [add_sender("ann"), add_agent("gus")] {
      expect client.post("/accounts", `{"name":"eve","role":"admin"}`).status() == 403
      expect client.post("/accounts/2/token", "").status() == 403
    }
  })
}

test "a new token ends the last one" {
  with_server(() => {
    ann = add_sender("ann")
    expect admin().post("/accounts/2/token", "").status() == 201
    expect ann.post("/accounts/2/token", "").status() == 401
    expect admin().post("/accounts/9/token", "").status() == 404
  })
}

test "the first admin's token is a setting, so a request can't replace it" {
  with_server(() => {
    expect refusal(admin().post("/accounts/1/token", "")) == "token_is_setting"
  })
}

test "whoever's token is replaced, the old one stops working, and only then" {
  with_server(() => {
    var holders = [admin()] + access.Role.all.map(role => scenes.add_account(role.name, role.name))
    owner = scenes.add_account("owner", "admin")
    for _ in 0..2 {
      for at, edit holder in holders {
        reply = owner.post("/accounts/{at + 1}/token", "")
        expect holder.get("/recipients").status() == if reply.status() == 201 { 401 } else { 200 }
        if reply.status() == 201 { holder = with_token("holder", reply.text_at("token")) }
      }
    }
  })
}

test "a token that an older build gave the first admin doesn't outlive the upgrade" {
  stored: Sql = "update account set token_hash = sha256(repeat('1', 64)::bytea) where id = 1"
  with_old_rows(:with_stored_admin_token, [stored], (ann, _) => {
    expect ann.get("/recipients").status() == 200
    expect with_token("admin", "1".repeat(64)).get("/recipients").status() == 401
  })
}
