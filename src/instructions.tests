import keys
import server/scenarios
import ./scenes {
  OneOfEach, act, add_agent, add_instruction, add_one_of_each, add_recipient, add_sender,
  confirm_at, details_in, edit_to, give_verdict, go_to, instruct, named, refusal, refused_field,
  release_run, status_and_details, with_entry, with_server, withdraw_edit,
}

with scenarios, Keys, keys.KeyChecks = scenes.test_keys()

fn request(
  recipient_id: Int,
  version: Int = 1,
  cents: Int = 500,
  schedule: Str = "weekly",
) -> Text {
  json.object()
    .put("recipient_id", recipient_id)
    .put("recipient_version", version)
    .put("schedule", schedule)
    .put("amount_cents", cents)
    .finish()
}

test "an instruction starts with the details that its sender saw" {
  with_server(() => {
    (ann, bo) = (add_sender("ann"), add_sender("bo"))
    rosa = add_recipient(ann, named("Rosa"))
    id = ann.post("/instructions", request(rosa)).int_at("id")
    expect status_and_details(ann, id) == ("active", named("Rosa"))

    expect refusal(ann.post("/instructions", request(rosa, version: 2))) == "stale_version"
    expect ann.post("/instructions", request(rosa, cents: 0)).status() == 400
    expect bo.post("/instructions", request(rosa)).status() == 404
  })
}

test "a standing instruction starts from today to 366 days ahead, and a pickup has no start" {
  with_entry("Mario", (ann, _, entry) => {
    for (schedule, day) in [
      ("weekly", "2027-02-28"),
      ("weekly", "2028-03-02"),
      ("once", "2027-03-01"),
      ("monthly", "2027-04-31"),
      ("monthly", "0000-01-01"),
      ("biweekly", "9999-12-31"),
    ] {
      expect refused_field(instruct(ann, entry, schedule, day)) == "starts_on"
    }

    for day in ["2027-03-01", "2028-03-01"] {
      added = instruct(ann, entry, "weekly", day)
      expect added.status() == 201 and added.text_at("starts_on") == day
    }

    expect instruct(ann, entry, "once").json_at("starts_on") == "null"
    go_to("03-02", utc: "05:59")
    expect instruct(ann, entry, "monthly").text_at("starts_on") == "2027-03-01"
    go_to("03-02", utc: "06:00")
    expect instruct(ann, entry, "monthly").text_at("starts_on") == "2027-03-02"
    expect instruct(ann, entry, "monthly", "2027-03-01").status() == 400
  })
}

test "nothing is added to an entry during a review, until the edit is withdrawn or decided" {
  is_withdrawn = each(true, false)
  with_server(() => {
    (ann, bo, gus) = (add_sender("ann"), add_sender("bo"), add_agent("gus"))
    (mario, maria) = (named("Mario"), named("María"))
    entry = add_recipient(ann, mario)
    _ = add_instruction(ann, entry, "once")
    edit_id = edit_to(ann, entry, maria).int_at("id")

    for schedule in ["once", "weekly", "biweekly", "monthly"] {
      refused = ann.post("/instructions", request(entry, cents: 900_000, schedule: schedule))
      expect refusal(refused) == "edit_in_review"
    }

    stale = ann.post("/instructions", request(entry, version: 2, schedule: "once"))
    expect refusal(stale) == "stale_version"
    expect bo.post("/instructions", request(entry)).status() == 404
    expect gus.get("/edits/{edit_id}").int_at("pickups.size") == 1
    expect ann.get("/instructions").int_at("items.size") == 1
    expect ann.post("/instructions", request(add_recipient(ann, mario))).status() == 201

    (version, expected) = if is_withdrawn {
      _ = withdraw_edit(ann, edit_id)
      (1, mario)
    } else {
      _ = give_verdict(gus, edit_id, "same_person")
      (2, maria)
    }

    added = ann.post("/instructions", request(entry, version, schedule: "once"))
    expect added.status() == 201 and details_in(added) == expected
  })
}

test "an instruction is canceled by its sender or an agent, and by nobody else" {
  with_server(() => {
    (ann, bo, gus) = (add_sender("ann"), add_sender("bo"), add_agent("gus"))
    rosa = add_recipient(ann, named("Rosa"))
    ids = ["once", "weekly", "monthly"].map(schedule => add_instruction(ann, rosa, schedule))
    expect act(bo, ids[0], "cancel").status() == 404
    expect act(ann, ids[0], "cancel").text_at("status") == "canceled"
    expect act(gus, ids[1], "cancel").text_at("status") == "canceled"
    expect refusal(act(ann, ids[1], "cancel")) == "wrong_status"

    expect ann.get("/instructions?status=canceled&recipient_id={rosa}").int_at("items.size") == 2
    expect gus.get("/instructions?status=active").int_at("items.0.id") == ids[2]
    expect bo.get("/instructions").int_at("items.size") == 0
  })
}

test "a retry doesn't add a second instruction, even if a reply is lost" {
  with_entry("Rosa", (ann, _, entry) => {
    body = request(entry)
    keyed = ann.with_header("idempotency-key", "k")
    _ = simulate(only: [:lost_reply], () => keyed.post("/instructions", body))
    expect keyed.post("/instructions", body).status() == 201
    expect ann.get("/instructions").int_at("items.size") == 1
  })
}

test "only the sender ends a pause, by naming the entry's latest destination" {
  with_entry("Rosa", (ann, gus, entry) => {
    OneOfEach { standing, waiting, released } = add_one_of_each(ann, gus, entry)
    _ = edit_to(ann, entry, named("Rosa", at: "Silao"))
    _ = edit_to(ann, entry, named("Rosa", at: "Celaya"))
    _ = edit_to(ann, entry, named("Roza", at: "Celaya"))
    expect confirm_at(gus, standing, "Celaya").status() == 403
    expect confirm_at(add_sender("bo"), standing, "Celaya").status() == 404
    expect refusal(confirm_at(ann, standing, "Silao")) == "other_destination"
    expect refusal(confirm_at(ann, released, "Celaya")) == "wrong_status"

    expect confirm_at(ann, standing, "Celaya").text_at("status") == "active"
    go_to("04-01")
    expect details_in(release_run(gus, standing, "2027-04-01")) == named("Roza", at: "Celaya")
    expect status_and_details(ann, waiting) == ("paused", named("Roza"))
  })
}

test "going back to the old destination doesn't end a pause, and a detachment never ends" {
  with_entry("Rosa", (ann, gus, entry) => {
    OneOfEach { standing, .. } = add_one_of_each(ann, gus, entry)
    _ = edit_to(ann, entry, named("Rosa", at: "Silao"))
    _ = edit_to(ann, entry, named("Rosa"))
    expect status_and_details(ann, standing) == ("paused", named("Rosa"))

    _ = edit_to(ann, entry, named("Inés", at: "Silao"))
    expect refusal(confirm_at(ann, standing, "Silao")) == "wrong_status"
  })
}
