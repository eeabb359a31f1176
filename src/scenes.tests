// Helpers for tests that run the real server beside an empty database, on a simulated network and
// clock.
import json
import keys { FakeKeys }
import sql
import time
import server/db { Schema }
import server/scenarios { Reply, TestClient, as_user, move_clock }
import server/test_db
import ./database
import ./details { Details, Label, Name, NamePart }
import ./main

// ## Starting a scene

const admin_token: Str = "the admin's token for tests"

// The test database accepts any client, so its password is empty.
pub fn test_keys() -> FakeKeys {
  FakeKeys.with_keys([("DATABASE_URL", "".bytes), ("ADMIN_TOKEN", admin_token.bytes)])
}

pub fn with_server(scene: fn()) { test_db.run(main.main, database.Migrations.steps, scene) }

// The scene gets the sender Ann, the agent Gus, and the id of an entry that Ann has saved under
// that name.
pub fn with_entry(name: Str, scene: fn(TestClient, TestClient, Int)) {
  with_server(() => {
    (ann, gus) = (add_sender("ann"), add_agent("gus"))
    scene(ann, gus, add_recipient(ann, named(name)))
  })
}

// A build whose database is upgraded in a test, with how many of today's migrations it had.
pub table OlderBuild      | steps: Size {
  with_stored_admin_token | 20  // It stops short of first_admin_has_no_stored_token.
  without_calendars       | 21  // It stops short of not_added_in_review, and has no repeats either.
}

// Starts on that build's database, with rows that it could have saved. The scene gets the sender
// Ann, who is account 2, and the agent Gus, who is account 3.
pub fn with_old_rows(build: OlderBuild, rows: [Sql], scene: fn(TestClient, TestClient)) {
  var inserts: List<Sql> = [
    "insert into account (name, role) values ('ann', 'sender'), ('gus', 'agent')",
    "update account set token_hash = sha256(repeat(id::text, 64)::bytea) where id > 1",
  ]
  inserts.extend(rows)
  test_db.run(main.main, database.Migrations.steps[..build.steps], inserts: inserts, () => {
    scene(with_token("ann", "2".repeat(64)), with_token("gus", "3".repeat(64)))
  })
}

// Returns the statement that adds an entry of Ann's, for with_old_rows.
pub fn old_entry(saved: Details) -> Sql {
  """
    insert into recipient (sender_id, details, baseline_name)
    values (2, {json.AsText(saved)}, {json.AsText(saved.name)})
    """
}

// Moves the clock to that day of 2027, as in "03-15". A scene begins on 03-01, at 09:00 UTC.
pub fn go_to(day: Str, utc: Str = "09:00") {
  wanted = time.parse("2027-{day}T{utc}:00Z") else panic("a test wrote a bad time")
  now = test_db.rows("select (extract(epoch from now()) * 1000)::bigint")[0][0]?.to_int()
  move_clock(wanted - Moment.from_ms(now else panic("the database has a clock")))
}

// ## Accounts

pub fn with_token(name: Str, token: Str) -> TestClient {
  as_user(name).with_header("authorization", "Bearer {token}")
}

pub fn admin() -> TestClient { with_token("admin", admin_token) }

pub fn add_account(name: Str, role: Str) -> TestClient {
  id = admin()
    .post("/accounts", json.object().put("name", name).put("role", role).finish())
    .int_at("id")
  with_token(name, admin().post("/accounts/{id}/token", "").text_at("token"))
}

pub fn add_sender(name: Str) -> TestClient { add_account(name, "sender") }

pub fn add_agent(name: Str) -> TestClient { add_account(name, "agent") }

// ## Entries and edits

// Reads "given names/first surname/second surname", for someone who collects at a counter. The
// second surname may be left out. Given names alone are those of one of the López Ruiz family.
pub fn named(name: Str, at: Str = "Elektra León") -> Details {
  parts = name.split('/').list()
  if parts.size == 1 { return named("{name}/López/Ruiz", at) }
  Details {
    name: Name {
      given_names: NamePart(parts[0]),
      first_surname: NamePart(parts[1]),
      second_surname: parts.get(2).map(part => NamePart(part)),
    },
    destination: :pickup_location(Label(at)),
  }
}

pub fn save_recipient(sender: TestClient, saved: Details) -> Reply {
  sender.post("/recipients", json.object().put("details", saved).finish())
}

pub fn add_recipient(sender: TestClient, saved: Details) -> Int {
  save_recipient(sender, saved).int_at("id")
}

// Edits the entry as it is now.
pub fn edit_to(sender: TestClient, recipient_id: Int, edited: Details) -> Reply {
  version = sender.get("/recipients/{recipient_id}").int_at("version")
  body = json.object().put("version", version).put("details", edited)
  sender.post("/recipients/{recipient_id}/edits", body.finish())
}

pub fn give_verdict(agent: TestClient, edit_id: Int, verdict: Str) -> Reply {
  agent.post("/edits/{edit_id}/decide", json.object().put("verdict", verdict).finish())
}

pub fn withdraw_edit(sender: TestClient, edit_id: Int, body: Str = "") -> Reply {
  sender.post("/edits/{edit_id}/withdraw", body)
}

// ## Instructions

// Asks for $200 to be sent to the entry as it is now.
pub fn instruct(
  sender: TestClient,
  recipient_id: Int,
  schedule: Str,
  starts_on: Str? = none,
) -> Reply {
  var body = json.object()
    .put("recipient_id", recipient_id)
    .put("recipient_version", sender.get("/recipients/{recipient_id}").int_at("version"))
    .put("schedule", schedule)
    .put("amount_cents", 20_000)
  if starts_on is some(day) { body = body.put("starts_on", day) }
  sender.post("/instructions", body.finish())
}

pub fn add_instruction(sender: TestClient, recipient_id: Int, schedule: Str) -> Int {
  instruct(sender, recipient_id, schedule).int_at("id")
}

pub fn add_collected(sender: TestClient, agent: TestClient, recipient_id: Int) -> Int {
  pickup = add_instruction(sender, recipient_id, "once")
  release_and_collect(agent, pickup)
  pickup
}

// A monthly instruction, a pickup that isn't released yet, and the pickup of the first run.
pub data OneOfEach { standing: Int, waiting: Int, released: Int }

pub fn add_one_of_each(sender: TestClient, agent: TestClient, recipient_id: Int) -> OneOfEach {
  standing = add_instruction(sender, recipient_id, "monthly")
  waiting = add_instruction(sender, recipient_id, "once")
  OneOfEach { standing, waiting, released: release_run(agent, standing).int_at("id") }
}

// Sends a request about one instruction, such as "cancel".
pub fn act(client: TestClient, instruction_id: Int, action: Str, body: Str = "") -> Reply {
  client.post("/instructions/{instruction_id}/{action}", body)
}

pub fn release_and_collect(agent: TestClient, pickup_id: Int) {
  for action in ["release", "collect"] { expect act(agent, pickup_id, action).status() == 200 }
}

pub fn confirm_at(sender: TestClient, instruction_id: Int, location: Str) -> Reply {
  body = json.object().object("destination", json.object().put("pickup_location", location))
  sender.post("/instructions/{instruction_id}/confirm", body.finish())
}

// Amends the pickup as it is now.
pub fn amend_to(
  agent: TestClient,
  pickup_id: Int,
  amended: Details,
  reason: Str = "as on her card",
) -> Reply {
  body = json.object()
    .put("version", agent.get("/instructions/{pickup_id}").int_at("version"))
    .put("details", amended)
    .put("reason", reason)
  agent.post("/instructions/{pickup_id}/amend", body.finish())
}

pub fn repeat_pickup(sender: TestClient, pickup_id: Int, body: Str = `{}`) -> Reply {
  sender.post("/instructions/{pickup_id}/repeat", body)
}

pub fn status_and_details(client: TestClient, instruction_id: Int) -> (Text, Details) {
  reply = client.get("/instructions/{instruction_id}")
  (reply.text_at("status"), details_in(reply))
}

// ## Runs

pub fn release_run(agent: TestClient, standing_id: Int, due_on: Str = "2027-03-01") -> Reply {
  agent.post("/instructions/{standing_id}/runs", json.object().put("due_on", due_on).finish())
}

pub fn skip_run(sender: TestClient, standing_id: Int, due_on: Str) -> Reply {
  sender.post("/instructions/{standing_id}/skip", json.object().put("due_on", due_on).finish())
}

// Describes each run of a page, as in "03-22 held by paused". The year is left out if it's 2027.
pub fn runs_in(page: Reply) -> List<Text> {
  List.filled_by(page.int_at("items.size"), i => {
    run =
      "{page.text_at("items.{i}.due_on").trim_prefix("2027-")} {page.text_at("items.{i}.state")}"
    is_held = page.json_at("items.{i}.held_by") != "null"
    if is_held { "{run} by {page.text_at("items.{i}.held_by")}" } else { run }
  })
}

pub fn calendar_of(client: TestClient, standing_id: Int) -> List<Text> {
  runs_in(client.get("/instructions/{standing_id}/runs"))
}

pub fn queue_of(client: TestClient, filter: Str = "") -> List<Text> {
  runs_in(client.get("/runs?{filter}"))
}

// ## Replies and refusals

pub fn details_in(reply: Reply, path: Str = "details") -> Details {
  json.decode<Details>(reply.json_at(path))
}

pub fn ids_in(page: Reply, field: Str = "id") -> List<Int> {
  List.filled_by(page.int_at("items.size"), i => page.int_at("items.{i}.{field}"))
}

// Returns the code of a 409.
pub fn refusal(reply: Reply) -> Text {
  expect reply.status() == 409
  reply.text_at("code")
}

// Returns the field that a 400 names.
pub fn refused_field(reply: Reply) -> Text {
  expect reply.status() == 400
  reply.text_at("field")
}

// Sends one transaction straight to the database, as a route with a bug might. Returns the name of
// the rule or the foreign key that refuses it.
pub fn broken_rule(statements: [sql.Statement]) -> Text? {
  with db.Pool = db.new_pool(), db.Db = test_db.of_scene() {
    db.transaction(tx => {
      for statement in statements { tx.execute(statement) }
    }) catch e {
      if e.cause is :foreign_key(name) { return "{name}" }
      return "{e}".trim_prefix("it broke the rule ")
    }
  }

  none
}
