import keys
import tasks
import server/scenarios
import ./scenes {
  act, add_agent, add_instruction, add_recipient, add_sender, calendar_of, confirm_at, details_in,
  edit_to, go_to, ids_in, instruct, named, queue_of, refusal, refused_field, release_run, skip_run,
  status_and_details, with_entry, with_server,
}

with scenarios, Keys, keys.KeyChecks = scenes.test_keys()

test "an agent releases a pickup, and records its collection once" {
  with_entry("Rosa", (ann, gus, entry) => {
    id = add_instruction(ann, entry, "once")
    expect refusal(act(gus, id, "collect")) == "wrong_status"
    expect refusal(release_run(gus, id)) == "not_standing"
    expect act(ann, id, "release").status() == 403
    expect act(gus, id, "release").text_at("status") == "released"

    expect refusal(act(ann, id, "cancel")) == "wrong_status"
    expect act(ann, id, "collect").status() == 403
    expect act(gus, id, "collect").status() == 200
    expect refusal(act(gus, id, "collect")) == "wrong_status"
    expect status_and_details(ann, id) == ("collected", named("Rosa"))
  })
}

test "a release and a collection ignore the version that they're sent, but an amendment doesn't" {
  with_entry("Rosa", (ann, gus, entry) => {
    (first, second) = (add_instruction(ann, entry, "once"), add_instruction(ann, entry, "once"))
    released = act(gus, first, "release", `{"version": 99}`)
    expect released.status() == 200 and released.int_at("version") == 2

    eva = named("Eva/Soto")
    amendment = json.object().put("version", 2).put("details", eva).put("reason", "card").finish()
    expect act(gus, first, "amend", amendment).int_at("version") == 3
    expect refusal(act(gus, first, "amend", amendment)) == "stale_version"

    path = "/instructions?recipient_id={entry}"
    expect ids_in(gus.get("{path}&differs_from_entry=true")) == [first]
    expect ids_in(gus.get("{path}&differs_from_entry=false")) == [first, second]

    expect act(gus, first, "collect", `{"version": 2}`).status() == 200
    expect status_and_details(ann, first) == ("collected", eva)
  })
}

test "a standing instruction has one run for each due day, unless that's canceled" {
  with_entry("Rosa", (ann, gus, entry) => {
    standing = add_instruction(ann, entry, "weekly")
    expect refusal(act(gus, standing, "release")) == "is_standing"
    expect release_run(ann, standing).status() == 403

    run = release_run(gus, standing)
    expect run.int_at("standing_id") == standing and run.int_at("amount_cents") == 20_000
    expect status_and_details(ann, run.int_at("id")) == ("released", named("Rosa"))
    expect status_and_details(ann, standing) == ("active", named("Rosa"))

    expect refusal(release_run(gus, standing)) == "already_released"
    expect act(gus, run.int_at("id"), "cancel").status() == 200
    expect release_run(gus, standing).status() == 201
    go_to("03-08")
    expect release_run(gus, standing, "2027-03-08").status() == 201
  })
}

test "a run's day has to be a real one, and a due one" {
  with_entry("Rosa", (ann, gus, entry) => {
    standing = add_instruction(ann, entry, "weekly")
    for day in ["2027-02-30", "0000-01-01", "0000-12-31", "soon"] {
      for refused in [release_run(gus, standing, day), skip_run(ann, standing, day)] {
        expect refused_field(refused) == "due_on"
      }
    }

    for day in ["0001-01-01", "9999-12-31"] {
      expect refusal(release_run(gus, standing, day)) == "not_due"
      expect refusal(skip_run(ann, standing, day)) == "not_due"
    }
  })
}

test "when two agents release the same run at once, only one does" {
  with_server(() => {
    (ann, agents) = (add_sender("ann"), [add_agent("gus"), add_agent("hal")])
    standing = add_instruction(ann, add_recipient(ann, named("Rosa")), "weekly")
    statuses = tasks.map_index(2, i => release_run(agents[i], standing).status())
    expect statuses.sorted() == [201, 409]
  })
}

test "a run is released from midnight at UTC−6 on its day, and for that day alone" {
  with_entry("Mario", (ann, gus, entry) => {
    standing = instruct(ann, entry, "monthly", "2027-03-31").int_at("id")
    expect calendar_of(ann, standing) == ["03-31 upcoming"] and queue_of(gus).is_empty()
    go_to("03-31", utc: "05:59")
    expect refusal(release_run(gus, standing, "2027-03-31")) == "not_due"
    go_to("03-31", utc: "06:00")
    expect release_run(gus, standing, "2027-03-31").status() == 201
    expect refusal(release_run(gus, standing, "2027-03-31")) == "already_released"
    expect refusal(release_run(gus, standing, "2027-04-01")) == "not_due"

    scenarios.move_clock(24h * 365)
    later = calendar_of(ann, standing)
    expect later[..2] == ["2028-03-31 upcoming", "2028-02-29 due"]
    expect later[10..] == ["05-31 missed", "04-30 missed", "03-31 released"]
  })
}

test "a run can be released until the next is due, and is then missed" {
  with_entry("Mario", (ann, gus, entry) => {
    standing = add_instruction(ann, entry, "biweekly")
    expect ann.get("/instructions/{standing}").text_at("starts_on") == "2027-03-01"
    expect queue_of(gus) == ["03-01 due"]
    go_to("03-14")
    pickup = release_run(gus, standing, "2027-03-01")
    expect pickup.status() == 201 and queue_of(gus).is_empty()

    _ = act(gus, pickup.int_at("id"), "cancel")
    expect calendar_of(ann, standing) == ["03-15 upcoming", "03-01 due"]
    expect queue_of(gus) == ["03-01 due"]
    expect ann.get("/instructions/{standing}/runs").json_at("items.1.pickup_id") == "null"

    go_to("03-15")
    expect calendar_of(ann, standing) == ["03-29 upcoming", "03-15 due", "03-01 missed"]
    expect refusal(release_run(gus, standing, "2027-03-01")) == "not_due"
  })
}

test "the runs that a pause cost are never made up" {
  with_entry("Mario", (ann, gus, entry) => {
    standing = add_instruction(ann, entry, "weekly")
    _ = act(gus, release_run(gus, standing).int_at("id"), "collect")
    go_to("03-02")
    _ = edit_to(ann, entry, named("Mario", at: "OXXO Silao"))
    go_to("03-23")
    expect calendar_of(ann, standing) == [
      "03-29 upcoming",
      "03-22 held by paused",
      "03-15 missed",
      "03-08 missed",
      "03-01 collected",
    ]
    expect refusal(release_run(gus, standing, "2027-03-22")) == "wrong_status"

    _ = confirm_at(ann, standing, "OXXO Silao")
    expect refusal(release_run(gus, standing, "2027-03-15")) == "not_due"
    expect details_in(release_run(gus, standing, "2027-03-22")) == named("Mario", at: "OXXO Silao")
    expect details_in(ann.get("/instructions/{standing}/runs"), "items.4.details") == named("Mario")
  })
}

test "three uncollected pickups hold their own instruction's run, until one is collected" {
  with_entry("Mario", (ann, gus, entry) => {
    standing = add_instruction(ann, entry, "weekly")
    other = add_instruction(ann, entry, "weekly")
    pickups = ["03-01", "03-08", "03-15"].map(day => {
      go_to(day, utc: "10:00")
      release_run(gus, standing, "2027-{day}").int_at("id")
    })

    go_to("03-22")
    expect calendar_of(ann, standing)[1] == "03-22 held by uncollected"
    expect refusal(release_run(gus, standing, "2027-03-22")) == "uncollected"
    expect refusal(release_run(gus, standing, "2027-03-15")) == "already_released"
    expect refusal(release_run(gus, standing, "2027-03-29")) == "not_due"
    expect calendar_of(ann, other)[1] == "03-22 due"
    expect queue_of(gus, "state=held") == ["03-22 held by uncollected"]
    expect queue_of(gus, "state=due") == ["03-22 due"]

    _ = act(gus, pickups[1], "collect")
    expect release_run(gus, standing, "2027-03-22").status() == 201
  })
}
