// Upgrades a database whose standing instructions are from before calendars.
import keys
import sql
import server/scenarios
import ./scenes {
  act, amend_to, broken_rule, calendar_of, go_to, named, old_entry, queue_of, refusal, release_run,
  skip_run, status_and_details, with_old_rows,
}

with scenarios, Keys, keys.KeyChecks = scenes.test_keys()

const old_schedules: List<Sql> = [
  old_entry(named("Rosa")),
  """
    insert into instruction (sender_id, recipient_id, schedule, amount_cents, status, details)
    select 2, id, 'weekly', 500, 'active', details from recipient, generate_series(1, 7)
    """,
  """
    insert into instruction
      (sender_id, recipient_id, schedule, amount_cents, status, details, standing_id, due_on)
    select 2, id, 'once', 500, 'released', details, standing_id, due_on::date
    from recipient, (values
      (1, '2027-02-19'), (1, '2027-02-26'), (1, '9999-12-31'),
      (3, '2026-02-28'), (3, '2028-03-02'),
      (4, '2026-02-27'), (4, '0001-01-01'),
      (5, '2027-02-01'), (5, '2028-03-01'),
      (6, '2027-02-10'), (6, '2027-02-20'),
      (7, '2027-02-10')) pickup (standing_id, due_on)
    """,
  "update instruction set status = 'collected' where due_on = '2027-02-10'",
  "update instruction set status = 'canceled' where (id = 6 or due_on = '2027-02-20')",
  "update instruction set status = 'detached', recipient_id = null where id = 7",
  "update instruction set status = 'paused' where id = 5",
]

test "an older instruction starts on its latest pickup within 366 days, or else at the upgrade" {
  with_old_rows(:without_calendars, old_schedules, (ann, _) => {
    listed = ann.get("/instructions")
    starts = [
      "2027-02-26", "2027-03-01", "2026-02-28", "2027-03-01", "2028-03-01", "2027-02-10",
      "2027-02-10",
    ]
    for i, day in starts { expect listed.text_at("items.{i}.starts_on") == day }
    for i in 7..19 { expect listed.json_at("items.{i}.starts_on") == "null" }

    // The rules are on again.
    expect broken_rule(["update instruction set status = 'paused' where id = 6"]) is not none
  })
}

test "an older instruction's pickups stay as they are, and those off its calendar still count" {
  with_old_rows(:without_calendars, old_schedules, (ann, gus) => {
    expect calendar_of(ann, 1) == ["03-05 upcoming", "02-26 released"]
    expect calendar_of(ann, 2) == ["03-08 upcoming", "03-01 due"]
    expect calendar_of(ann, 5) == ["2028-03-01 released"]
    for ended in [6, 7] { expect calendar_of(ann, ended) == ["02-10 collected"] }
    queue = gus.get("/runs")
    expect queue.int_at("items.0.standing_id") == 2 and queue.text_at("items.0.state") == "due"
    expect refusal(release_run(gus, 1, "9999-12-31")) == "already_released"
    expect refusal(skip_run(ann, 1, "2027-02-19")) == "already_released"

    go_to("03-05")
    expect queue_of(gus)[0] == "03-05 held by uncollected"
    for pickup in 8..=10 {
      expect status_and_details(ann, pickup) == ("released", named("Rosa"))
      expect ann.get("/instructions/{pickup}").int_at("standing_id") == 1
      expect amend_to(gus, pickup, named("Roza")).status() == 200
      expect act(gus, pickup, "collect").status() == 200
    }

    expect release_run(gus, 1, "2027-03-05").status() == 201
  })
}
