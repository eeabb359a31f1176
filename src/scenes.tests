// Helpers for tests that run the real server beside an empty database, on a simulated network and
// clock.
import json
import keys { FakeKeys }
import server/db { Schema }
import server/scenarios { Reply, TestClient, as_user }
import server/test_db
import ./database
import ./details { Details, Label, Name, NamePart }
import ./main

const admin_token: Str = "the admin's token for tests"

// The test database accepts any client, so its password is empty.
pub fn test_keys() -> FakeKeys {
  FakeKeys.with_keys([("DATABASE_URL", "".bytes), ("ADMIN_TOKEN", admin_token.bytes)])
}

pub fn with_server(scene: fn()) { test_db.run(main.main, database.Migrations.steps, scene) }

pub fn with_token(name: Str, token: Str) -> TestClient {
  as_user(name).with_header("authorization", "Bearer {token}")
}

pub fn admin() -> TestClient { with_token("admin", admin_token) }

fn add_account(name: Str, role: Str) -> TestClient {
  id = admin()
    .post("/accounts", json.object().put("name", name).put("role", role).finish())
    .int_at("id")
  with_token(name, admin().post("/accounts/{id}/token", "").text_at("token"))
}

pub fn add_sender(name: Str) -> TestClient { add_account(name, "sender") }
pub fn add_agent(name: Str) -> TestClient { add_account(name, "agent") }

// The details of one of the López García family, who collects at a counter.
pub fn relative(given_names: Str, location: Str = "Elektra León") -> Details {
  Details {
    name: Name {
      given_names: NamePart(given_names),
      first_surname: "López",
      second_surname: "García",
    },
    destination: :pickup_location(Label(location)),
  }
}

pub fn details_in(reply: Reply, path: Str = "details") -> Details {
  json.decode<Details>(reply.json_at(path))
}

pub fn add_recipient(sender: TestClient, saved: Details) -> Int {
  sender.post("/recipients", json.object().put("details", saved).finish()).int_at("id")
}
