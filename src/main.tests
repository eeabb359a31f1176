// Tests of the server as a whole, including any routes that are added later.
import json
import keys
import sql
import server/access_test { Customer }
import server/request_search
import server/scenarios { Reply, TestClient, anonymous, kill, start }
import server/test_db
import server/two_worlds
import ./scenes {
  OneOfEach, act, add_agent, add_instruction, add_one_of_each, add_recipient, add_sender, admin,
  amend_to, confirm_at, edit_to, give_verdict, go_to, instruct, named, release_run, repeat_pickup,
  skip_run, status_and_details, with_entry, with_server, withdraw_edit,
}
import ./details

with scenarios, Keys, keys.KeyChecks = scenes.test_keys()

const released_pickups: Sql =
  "select id, details from instruction where status = 'released' order by id"

// Sends each route a request that works, and leaves an instruction or an edit in each state.
fn set_up_sender(name: Str) -> Customer {
  (sender, agent) = (add_sender(name), add_agent("agent for {name}"))
  (home, away) = ("{name} home", "{name} away")
  _ = sender.delete("/recipients/{add_recipient(sender, named("Eva", at: home))}")

  luz = add_recipient(sender, named("Luz", at: home))
  deposit = instruct(sender, luz, "biweekly", starts_on: "2027-03-01").int_at("id")
  account = details.Destination.deposit_reference(details.Label("{name} account"))
  _ = edit_to(sender, luz, details.Details { ..named("Luz"), destination: account })
  confirmation = json.object().put("destination", account).finish()
  expect sender.post("/instructions/{deposit}/confirm", confirmation).status() == 200

  rosa = add_recipient(sender, named("Rosa", at: home))
  ids = ["weekly", "monthly", "once", "once", "once"].map(
    schedule => add_instruction(sender, rosa, schedule)
  )
  _ = release_run(agent, ids[0])
  _ = skip_run(sender, ids[0], "2027-03-08")
  for id in ids[2..4] { _ = act(agent, id, "release") }
  _ = amend_to(agent, ids[2], named("Roza", at: home))
  _ = amend_to(agent, ids[2], named("Rossa", at: home))
  _ = act(agent, ids[3], "collect")
  expect repeat_pickup(sender, ids[3], `{"amount_cents": 500}`).status() == 201
  _ = act(sender, ids[4], "cancel")
  _ = edit_to(sender, rosa, named("Rosa", at: away))
  _ = confirm_at(sender, ids[0], away)
  _ = add_instruction(sender, rosa, "once")

  ana = add_recipient(sender, named("Ana", at: home))
  _ = withdraw_edit(sender, edit_to(sender, ana, named("Ada", at: home)).int_at("id"))
  _ = give_verdict(agent, edit_to(sender, ana, named("Ada", at: home)).int_at("id"), "same_person")
  _ = edit_to(sender, ana, named("Ana", at: home))

  for path in [
    "/recipients",
    "/instructions",
    "/edits",
    "/runs",
    "/instructions/{ids[2]}/amendments",
    "/instructions/{ids[0]}/runs",
  ] {
    _ = sender.get("{path}?after={sender.get("{path}?limit=1").text_at("next")}")
  }

  Customer {
    people: [sender],
    staff: [agent, admin()],
    staff_only: [
      "/accounts/*",
      "/edits/:id/decide",
      "/instructions/:id/amend",
      "/instructions/:id/collect",
      "/instructions/:id/release",
      "POST /instructions/:id/runs",
    ],
    never_changes: [([sender], released_pickups)],
  }
}

test "each route keeps senders apart, and none lets one change a released pickup" {
  set_time_limit(5m)
  access_test.run(with_server, set_up_sender, read_rows: test_db.rows)
}

type OnceOnly = decide_same | decide_different | release | run

// Everything of Bo's, who is the fourth account.
const bos_rows: Sql = """
  select recipient::text from recipient where sender_id = 4
  union all select instruction::text from instruction where sender_id = 4
  union all select recipient_edit::text from recipient_edit where sender_id = 4
  union all select edit_effect::text from edit_effect where sender_id = 4
  order by 1
  """

// The access test can't run its queries around these requests, since each works only once.
test "no decision or release changes a released pickup, or another sender's rows" {
  request = each(OnceOnly.all)
  with_entry("Rosa", (ann, gus, entry) => {
    OneOfEach { standing, waiting, .. } = add_one_of_each(ann, gus, entry)
    bo = add_sender("bo")
    bos = add_recipient(bo, named("Rosa"))
    _ = add_instruction(bo, bos, "once")
    _ = release_run(gus, add_instruction(bo, bos, "monthly"))

    // The released pickups no longer match their entries, and Bo has Ann's edit in review too.
    for (sender, id) in [(ann, entry), (bo, bos)] { _ = edit_to(sender, id, named("Roza")) }
    doubtful = named("Rosalía", at: "Silao")
    _ = edit_to(bo, bos, doubtful)
    edit_id = edit_to(ann, entry, doubtful).int_at("id")
    if request is :release | :run { _ = withdraw_edit(ann, edit_id) }

    go_to("04-01")
    (pickups, others) = (test_db.rows(released_pickups), test_db.rows(bos_rows))
    expect pickups.size == 2 and others.size == 9
    for (caller, is_agent) in [(ann, false), (bo, false), (gus, true)] {
      reply = match request {
        :decide_same => give_verdict(caller, edit_id, "same_person")
        :decide_different => give_verdict(caller, edit_id, "different_person")
        :release => act(caller, waiting, "release")
        :run => release_run(caller, standing, "2027-04-01")
      }

      expect reply.status() == if not is_agent { 403 } else if request is :run { 201 } else { 200 }
      added = if is_agent and request is :release | :run { reply.json_at("id") } else { "" }
      expect test_db.rows(released_pickups).filter(row => row[0] != added) == pickups
      expect test_db.rows(bos_rows) == others
    }
  })
}

fn set_up_for_search(name: Str) -> Customer {
  customer = set_up_sender(name)
  Customer { people: customer.people + customer.staff }
}

test "no request gets a 500" (seed: request_search.Seed) {
  set_time_limit(5m)
  request_search.run(with_server, seed, set_up_for_search, requests: 200)
}

test "whatever fails, an edit reaches the entry and all of its instructions, or none of them" {
  set_time_limit(5m)
  with_entry("Rosa", (ann, gus, entry) => {
    OneOfEach { standing, waiting, released } = add_one_of_each(ann, gus, entry)
    body = json.object().put("version", 1).put("details", named("Roza", at: "Silao")).finish()
    reply = simulate(() => ann.post("/recipients/{entry}/edits", body))
    kill()
    start([])

    is_saved = ann.get("/recipients/{entry}").int_at("version") == 2
    expect is_saved or reply.end is not :status(201)
    expect ann.get("/edits").int_at("items.size") == if is_saved { 1 } else { 0 }
    expected: (Text, details.Details) = if is_saved {
      ("paused", named("Roza"))
    } else {
      ("active", named("Rosa"))
    }

    for id in [standing, waiting] { expect status_and_details(ann, id) == expected }
    expect status_and_details(ann, released) == ("released", named("Rosa"))
  })
}

// Row ids are counted across senders, so both worlds have the same number of rows.
test "Bo can't tell whether Ann has saved his relative, or what came of her edit" {
  set_time_limit(5m)
  two_worlds.run(with_server, worlds => {
    (ann, gus, bo) = (add_sender("ann"), add_agent("gus"), add_sender("bo"))
    _ = add_one_of_each(ann, gus, add_recipient(ann, named("Rosa")))

    // Ann's edit is in review in the first world, and applied in the second.
    secret = worlds.secretly_either(
      owner: ann,
      outsiders: [bo],
      () => save_and_edit(ann, named("Luz"), named("Luz María")),
      () => save_and_edit(ann, named("Eva"), named("Eva", at: "Silao")),
    )
    _ = withdraw_edit(bo, secret.int_at("id"))

    bos = add_recipient(bo, named("Luz"))
    standing = add_instruction(bo, bos, "weekly")
    expect edit_to(bo, bos, named("Luz", at: "Silao")).status() == 201
    expect confirm_at(bo, standing, "Silao").status() == 200

    // The one before is Ann's, which her edit has either held or paused.
    expect skip_run(bo, standing - 1, "2027-03-01").status() == 404
    expect repeat_pickup(bo, standing - 1).status() == 404
    expect skip_run(bo, standing, "2027-03-08").status() == 200
    worlds.also_get([
      "/edits?status=in_review", "/instructions?differs_from_entry=true", "/runs?state=held",
    ])
  })
}

fn save_and_edit(sender: TestClient, saved: details.Details, edited: details.Details) -> Reply {
  id = add_recipient(sender, saved)
  _ = add_instruction(sender, id, "weekly")
  edit_to(sender, id, edited)
}

test "anyone can ask whether the server is up" {
  with_server(() => {
    health = anonymous().get("/healthz")
    expect health.status() == 200 and health.body == "ok"
  })
}

test "the server won't start without an ADMIN_TOKEN, or with one that could be guessed" {
  if each(true, false) {
    Keys.put("ADMIN_TOKEN", "short".bytes)
  } else {
    _ = Keys.known.swap_remove("ADMIN_TOKEN")
  }

  scenarios.run(main, autostart: false, () => {
    ended = scenarios.run_command("")
    expect ended.exit_code == 2 and ended.stderr.contains("ADMIN_TOKEN")
  })
}
