import keys
import server/scenarios { anonymous }
import ./scenes { admin, with_server }

with scenarios, Keys, keys.KeyChecks = scenes.test_keys()

test "an admin adds an account, and a stranger can't" {
  with_server(() => {
    body = `{"name":"ann","role":"sender"}`
    expect admin().post("/accounts", body).int_at("id") == 2
    expect admin().post("/accounts", `{"name":"ann","role":"owner"}`).status() == 400
    expect anonymous().post("/accounts", body).status() == 401
  })
}
