import keys
import server/scenarios { anonymous }
import ./scenes { add_agent, add_sender, admin, with_server }

with scenarios, Keys, keys.KeyChecks = scenes.test_keys()

test "an admin adds an account, and a stranger can't" {
  with_server(() => {
    body = `{"name":"ann","role":"sender"}`
    expect admin().post("/accounts", body).int_at("id") == 2
    expect admin().post("/accounts", `{"name":"ann","role":"owner"}`).status() == 400
    expect anonymous().post("/accounts", body).status() == 401
  })
}

test "only an admin adds accounts and hands out tokens" {
  with_server(() => {
    for client in [add_sender("ann"), add_agent("gus")] {
      expect client.post("/accounts", `{"name":"eve","role":"admin"}`).status() == 403
      expect client.post("/accounts/2/token", "").status() == 403
    }
  })
}

test "a new token ends the last one" {
  with_server(() => {
    ann = add_sender("ann")
    expect admin().post("/accounts/2/token", "").status() == 201
    expect ann.post("/accounts/2/token", "").status() == 401
    expect admin().post("/accounts/9/token", "").status() == 404
  })
}

test "the first admin's token is a setting, so a request can't replace it" {
  with_server(() => {
    reply = admin().post("/accounts/1/token", "")
    expect reply.status() == 409 and reply.text_at("code") == "token_is_setting"
  })
}
