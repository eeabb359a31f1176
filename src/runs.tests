import keys
import tasks
import time { YearMonth }
import server/scenarios { Reply }
import ./scenes {
  act, add_agent, add_instruction, add_recipient, add_sender, admin, amend_to, calendar_of,
  confirm_at, details_in, edit_to, give_verdict, go_to, ids_in, instruct, named, queue_of, refusal,
  refused_field, release_run, runs_in, skip_run, status_and_details, with_entry, with_server,
  withdraw_edit,
}

with scenarios, Keys, keys.KeyChecks = scenes.test_keys()

// ## The calendar

test "a run shows its pickup's details or else its instruction's, and null for what doesn't apply" {
  with_entry("Mario", (ann, gus, entry) => {
    standing = add_instruction(ann, entry, "weekly")
    _ = amend_to(gus, release_run(gus, standing).int_at("id"), named("Mario", at: "Celaya"))
    for client in [ann, gus] {
      shown = client.get("/instructions/{standing}/runs")
      expect shown.json_at("items.0")
        == `{"standing_id":1,"due_on":"2027-03-08","state":"upcoming","held_by":null,`
          + `"pickup_id":null,"amount_cents":20000,"details":`
          + "{json.encode(named("Mario"))}}"
      expect shown.text_at("items.1.state") == "released" and shown.int_at("items.1.pickup_id") == 2
      expect details_in(shown, "items.1.details") == named("Mario", at: "Celaya")
    }
  })
}

test "a pickup has no calendar, and another sender can't see one" {
  with_entry("Mario", (ann, _, entry) => {
    standing = add_instruction(ann, entry, "weekly")
    refused = ann.get("/instructions/{add_instruction(ann, entry, "once")}/runs")
    expect refusal(refused) == "not_standing"
    expect add_sender("bo").get("/instructions/{standing}/runs").status() == 404
  })
}

test "a run is held by a pause, then by a review, and then by three uncollected pickups" {
  with_entry("Mario", (ann, gus, entry) => {
    standing = add_instruction(ann, entry, "weekly")
    for day in ["03-08", "03-15", "03-22"] {
      go_to(day)
      expect calendar_of(ann, standing)[1] == "{day} due"
      _ = release_run(gus, standing, "2027-{day}")
    }

    go_to("03-29")
    _ = edit_to(ann, entry, named("Mario", at: "Silao"))
    edit_id = edit_to(ann, entry, named("María")).int_at("id")
    expect calendar_of(ann, standing)[1] == "03-29 held by paused"
    _ = confirm_at(ann, standing, "Silao")
    expect calendar_of(ann, standing)[1] == "03-29 held by edit_in_review"
    _ = withdraw_edit(ann, edit_id)
    expect calendar_of(ann, standing) == [
      "04-05 upcoming",
      "03-29 held by uncollected",
      "03-22 released",
      "03-15 released",
      "03-08 released",
      "03-01 missed",
    ]
  })
}

test "a canceled or detached instruction has only the runs that it paid, and those fill its pages" {
  is_canceled = each(true, false)
  with_entry("Mario", (ann, gus, entry) => {
    standing = add_instruction(ann, entry, "weekly")
    _ = act(gus, release_run(gus, standing).int_at("id"), "collect")
    go_to("03-15")
    _ = release_run(gus, standing, "2027-03-15")
    go_to("03-22")
    _ = act(gus, release_run(gus, standing, "2027-03-22").int_at("id"), "cancel")

    _ = if is_canceled {
      act(ann, standing, "cancel")
    } else {
      edit_to(ann, entry, named("Eva/Paz"))
    }

    expect calendar_of(ann, standing) == ["03-15 released", "03-01 collected"]
    expect ann.get("/instructions/{standing}/runs?limit=2").int_at("items.size") == 2
  })
}

test "a calendar is paged from its next run back, even as the days pass" {
  with_entry("Mario", (ann, _, entry) => {
    standing = add_instruction(ann, entry, "weekly")
    scenarios.move_clock(24h * 700)
    path = "/instructions/{standing}/runs"
    first = ann.get(path)
    expect first.int_at("items.size") == 100 and first.text_at("items.0.due_on") == "2029-02-05"

    scenarios.move_clock(24h * 7)
    last = ann.get("{path}?after={first.text_at("next")}")
    expect runs_in(last) == ["03-08 missed", "03-01 missed"]
    expect not last.contains(`"next"`)
    for query in ["after=soon", "limit=0"] { expect ann.get("{path}?{query}").status() == 400 }
  })
}

// ## The queue

test "a review holds a run, and its verdict frees it or ends the instruction" {
  is_same = each(true, false)
  with_entry("Mario", (ann, gus, entry) => {
    standing = add_instruction(ann, entry, "weekly")
    maria = named("María")
    edit_id = edit_to(ann, entry, maria).int_at("id")
    expect queue_of(gus, "state=held") == ["03-01 held by edit_in_review"]
    expect queue_of(gus, "state=due").is_empty()

    _ = give_verdict(gus, edit_id, if is_same { "same_person" } else { "different_person" })
    if is_same {
      expect queue_of(gus, "state=due") == ["03-01 due"]
      expect details_in(gus.get("/runs"), "items.0.details") == maria
    } else {
      expect queue_of(gus).is_empty() and calendar_of(ann, standing).is_empty()
      expect refusal(skip_run(ann, standing, "2027-03-01")) == "wrong_status"
    }
  })
}

fn standing_ids(page: Reply) -> List<Int> { ids_in(page, "standing_id") }

test "an agent's queue has everyone's runs by instruction, and a sender's has only their own" {
  with_entry("Mario", (ann, gus, entry) => {
    standing = add_instruction(ann, entry, "weekly")
    bo = add_sender("bo")
    for filter in ["", "recipient_id={entry}"] { expect queue_of(bo, filter).is_empty() }

    bos_entry = add_recipient(bo, named("Mario"))
    bos = add_instruction(bo, bos_entry, "monthly")
    _ = edit_to(bo, bos_entry, named("Mario", at: "Silao"))
    _ = add_instruction(ann, entry, "once")
    later = add_instruction(ann, entry, "biweekly")
    expect standing_ids(gus.get("/runs")) == [standing, bos, later]
    expect standing_ids(ann.get("/runs")) == [standing, later]
    expect standing_ids(gus.get("/runs?recipient_id={bos_entry}")) == [bos]

    first = gus.get("/runs?state=due&limit=1")
    expect standing_ids(first) == [standing]
    expect standing_ids(gus.get("/runs?state=due&limit=1&after={first.text_at("next")}")) == [later]
    expect gus.get("/runs?state=missed").status() == 400
  })
}

// The queue works out the current day in SQL. It would show any other day as missed or upcoming.
test "the queue has each instruction's current run, around the ends of short and long months" {
  with_entry("Mario", (ann, gus, entry) => {
    for schedule in ["weekly", "biweekly", "monthly"] {
      for day in ["01", "15", "28", "29", "30", "31"] {
        _ = instruct(ann, entry, schedule, "2027-03-{day}")
      }
    }

    var today = Date { year: 2027, month: 3, day: 1 }
    for month in YearMonth { year: 2027, month: 4 }.through(YearMonth { year: 2029, month: 3 }) {
      for date in [month.first_day()] + month.last_day().with_day(27).through(month.last_day()) {
        scenarios.move_clock(24h * time.days_between(today, date))
        today = date
        shown = queue_of(gus)
        expect shown.size == 18 and shown.all(run => run.ends_with(" due"))
      }
    }
  })
}

// ## Releasing

test "a standing instruction has one run for each due day, unless that's canceled" {
  with_entry("Rosa", (ann, gus, entry) => {
    standing = add_instruction(ann, entry, "weekly")
    expect refusal(act(gus, standing, "release")) == "is_standing"
    expect release_run(ann, standing).status() == 403

    run = release_run(gus, standing)
    expect run.int_at("standing_id") == standing and run.int_at("amount_cents") == 20_000
    expect status_and_details(ann, run.int_at("id")) == ("released", named("Rosa"))
    expect status_and_details(ann, standing) == ("active", named("Rosa"))

    expect refusal(release_run(gus, standing)) == "already_released"
    expect act(gus, run.int_at("id"), "cancel").status() == 200
    expect release_run(gus, standing).status() == 201
    go_to("03-08")
    expect release_run(gus, standing, "2027-03-08").status() == 201
  })
}

test "a run's day has to be a real one, and a due one" {
  with_entry("Rosa", (ann, gus, entry) => {
    standing = add_instruction(ann, entry, "weekly")
    for day in ["2027-02-30", "0000-01-01", "0000-12-31", "soon"] {
      for refused in [release_run(gus, standing, day), skip_run(ann, standing, day)] {
        expect refused_field(refused) == "due_on"
      }
    }

    for day in ["0001-01-01", "9999-12-31"] {
      expect refusal(release_run(gus, standing, day)) == "not_due"
      expect refusal(skip_run(ann, standing, day)) == "not_due"
    }
  })
}

test "when two agents release the same run at once, only one does" {
  with_server(() => {
    (ann, agents) = (add_sender("ann"), [add_agent("gus"), add_agent("hal")])
    standing = add_instruction(ann, add_recipient(ann, named("Rosa")), "weekly")
    statuses = tasks.map_index(2, i => release_run(agents[i], standing).status())
    expect statuses.sorted() == [201, 409]
  })
}

test "a run is released from midnight at UTC−6 on its day, and for that day alone" {
  with_entry("Mario", (ann, gus, entry) => {
    standing = instruct(ann, entry, "monthly", "2027-03-31").int_at("id")
    expect calendar_of(ann, standing) == ["03-31 upcoming"] and queue_of(gus).is_empty()
    go_to("03-31", utc: "05:59")
    expect refusal(release_run(gus, standing, "2027-03-31")) == "not_due"
    go_to("03-31", utc: "06:00")
    expect release_run(gus, standing, "2027-03-31").status() == 201
    expect refusal(release_run(gus, standing, "2027-03-31")) == "already_released"
    expect refusal(release_run(gus, standing, "2027-04-01")) == "not_due"

    scenarios.move_clock(24h * 365)
    later = calendar_of(ann, standing)
    expect later[..2] == ["2028-03-31 upcoming", "2028-02-29 due"]
    expect later[10..] == ["05-31 missed", "04-30 missed", "03-31 released"]
  })
}

test "a run can be released until the next is due, and is then missed" {
  with_entry("Mario", (ann, gus, entry) => {
    standing = add_instruction(ann, entry, "biweekly")
    expect ann.get("/instructions/{standing}").text_at("starts_on") == "2027-03-01"
    expect queue_of(gus) == ["03-01 due"]
    go_to("03-14")
    pickup = release_run(gus, standing, "2027-03-01")
    expect pickup.status() == 201 and queue_of(gus).is_empty()

    _ = act(gus, pickup.int_at("id"), "cancel")
    expect calendar_of(ann, standing) == ["03-15 upcoming", "03-01 due"]
    expect queue_of(gus) == ["03-01 due"]
    expect ann.get("/instructions/{standing}/runs").json_at("items.1.pickup_id") == "null"

    go_to("03-15")
    expect calendar_of(ann, standing) == ["03-29 upcoming", "03-15 due", "03-01 missed"]
    expect refusal(release_run(gus, standing, "2027-03-01")) == "not_due"
  })
}

test "the runs that a pause cost are never made up" {
  with_entry("Mario", (ann, gus, entry) => {
    standing = add_instruction(ann, entry, "weekly")
    _ = act(gus, release_run(gus, standing).int_at("id"), "collect")
    go_to("03-02")
    _ = edit_to(ann, entry, named("Mario", at: "OXXO Silao"))
    go_to("03-23")
    expect calendar_of(ann, standing) == [
      "03-29 upcoming",
      "03-22 held by paused",
      "03-15 missed",
      "03-08 missed",
      "03-01 collected",
    ]
    expect refusal(release_run(gus, standing, "2027-03-22")) == "wrong_status"

    _ = confirm_at(ann, standing, "OXXO Silao")
    expect refusal(release_run(gus, standing, "2027-03-15")) == "not_due"
    expect details_in(release_run(gus, standing, "2027-03-22")) == named("Mario", at: "OXXO Silao")
    expect details_in(ann.get("/instructions/{standing}/runs"), "items.4.details") == named("Mario")
  })
}

test "three uncollected pickups hold their own instruction's run, until one is collected" {
  with_entry("Mario", (ann, gus, entry) => {
    standing = add_instruction(ann, entry, "weekly")
    other = add_instruction(ann, entry, "weekly")
    pickups = ["03-01", "03-08", "03-15"].map(day => {
      go_to(day, utc: "10:00")
      release_run(gus, standing, "2027-{day}").int_at("id")
    })

    go_to("03-22")
    expect calendar_of(ann, standing)[1] == "03-22 held by uncollected"
    expect refusal(release_run(gus, standing, "2027-03-22")) == "uncollected"
    expect refusal(release_run(gus, standing, "2027-03-15")) == "already_released"
    expect refusal(release_run(gus, standing, "2027-03-29")) == "not_due"
    expect calendar_of(ann, other)[1] == "03-22 due"
    expect queue_of(gus, "state=held") == ["03-22 held by uncollected"]
    expect queue_of(gus, "state=due") == ["03-22 due"]

    _ = act(gus, pickups[1], "collect")
    expect release_run(gus, standing, "2027-03-22").status() == 201
  })
}

// ## Skipping

test "a skip is for good, and for one run" {
  with_entry("Mario", (ann, gus, entry) => {
    standing = add_instruction(ann, entry, "weekly")
    _ = release_run(gus, standing)
    expect refusal(skip_run(ann, standing, "2027-03-01")) == "already_released"
    expect refusal(skip_run(ann, standing, "2027-03-15")) == "not_due"
    skipped = skip_run(ann, standing, "2027-03-08")
    expect skipped.status() == 200 and skipped.text_at("state") == "skipped"
    expect skipped.body == ann.get("/instructions/{standing}/runs").json_at("items.0")
    expect refusal(skip_run(ann, standing, "2027-03-08")) == "no_change"

    _ = edit_to(ann, entry, named("Mario", at: "OXXO Silao"))
    _ = confirm_at(ann, standing, "OXXO Silao")
    go_to("03-08")
    expect calendar_of(ann, standing)[1] == "03-08 skipped" and queue_of(gus).is_empty()
    expect refusal(release_run(gus, standing, "2027-03-08")) == "skipped"

    go_to("03-15")
    expect calendar_of(ann, standing)[1..3] == ["03-15 due", "03-08 skipped"]
    expect refusal(skip_run(ann, standing, "2027-03-08")) == "not_due"
    expect refusal(release_run(gus, standing, "2027-03-08")) == "not_due"
  })
}

test "only its sender skips a run, and only of a standing instruction that hasn't ended" {
  with_entry("Mario", (ann, gus, entry) => {
    standing = add_instruction(ann, entry, "weekly")
    expect skip_run(add_sender("bo"), standing, "2027-03-01").status() == 404
    expect skip_run(gus, standing, "2027-03-01").status() == 403
    expect skip_run(admin(), standing, "2027-03-01").status() == 403

    pickup = add_instruction(ann, entry, "once")
    _ = release_run(gus, standing)
    for id in [pickup, standing] { _ = act(ann, id, "cancel") }
    expect refusal(skip_run(ann, pickup, "2027-03-01")) == "not_standing"
    expect refusal(skip_run(ann, standing, "2027-03-01")) == "wrong_status"
  })
}

test "a skip refuses an unknown field, but a cancel ignores its body and ends every run" {
  with_entry("Rosa", (ann, _, entry) => {
    standing = add_instruction(ann, entry, "weekly")
    expect refused_field(act(ann, standing, "skip", `{"due_on": "2027-03-01", "x": 1}`)) == "x"
    expect act(ann, standing, "cancel", `{"due_on": "2027-03-01"}`).status() == 200
    expect status_and_details(ann, standing) == ("canceled", named("Rosa"))
    expect calendar_of(ann, standing).is_empty()
  })
}

test "a run can be skipped during a pause or a review" {
  edited = each(named("Mario", at: "OXXO Silao"), named("María"))
  with_entry("Mario", (ann, _, entry) => {
    standing = add_instruction(ann, entry, "monthly")
    _ = edit_to(ann, entry, edited)
    for day in ["2027-03-01", "2027-04-01"] { expect skip_run(ann, standing, day).status() == 200 }
    expect calendar_of(ann, standing) == ["04-01 skipped", "03-01 skipped"]
  })
}

test "a first run that's 366 days ahead can be skipped at once" {
  with_entry("Mario", (ann, _, entry) => {
    standing = instruct(ann, entry, "weekly", "2028-03-01").int_at("id")
    expect skip_run(ann, standing, "2028-03-01").status() == 200
    expect calendar_of(ann, standing) == ["2028-03-01 skipped"]
  })
}

test "when a run is skipped and released at once, in any order, just one of them happens" {
  with_entry("Mario", (ann, gus, entry) => {
    standing = add_instruction(ann, entry, "weekly")
    statuses = simulate(only: [], () => tasks.map_index(4, i => {
      reply = if i % 2 == 0 {
        release_run(gus, standing)
      } else {
        skip_run(ann, standing, "2027-03-01")
      }

      reply.status()
    }))

    is_paid = ann.get("/instructions?status=released").int_at("items.size") == 1
    expect statuses.sorted() == [if is_paid { 201 } else { 200 }, 409, 409, 409]
    expect calendar_of(ann, standing)[1] == if is_paid { "03-01 released" } else { "03-01 skipped" }
  })
}
