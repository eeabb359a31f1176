import keys
import sql
import server/scenarios { TestClient }
import server/test_db
import ./details { Details }
import ./scenes {
  act, add_collected, add_instruction, add_sender, admin, amend_to, broken_rule, confirm_at,
  details_in, edit_to, give_verdict, named, old_entry, refusal, refused_field, release_and_collect,
  release_run, repeat_pickup, status_and_details, with_entry, with_old_rows, withdraw_edit,
}

with scenarios, Keys, keys.KeyChecks = scenes.test_keys()

const all_rows: Sql = """
  select instruction::text from instruction
  union all select recipient::text from recipient
  union all select recipient_edit::text from recipient_edit
  order by 1
  """

// Returns the code of a repeat's 409, which has to have saved nothing.
fn refused_repeat(sender: TestClient, pickup_id: Int) -> Text {
  before = test_db.rows(all_rows)
  code = refusal(repeat_pickup(sender, pickup_id))
  expect test_db.rows(all_rows) == before
  code
}

test "a repeat is a new pickup that can itself be repeated, and nothing else changes" {
  with_entry("Mario", (ann, gus, entry) => {
    pickup = add_collected(ann, gus, entry)
    (shown, rows) = (ann.get("/instructions/{pickup}"), test_db.rows(all_rows))
    expect shown.json_at("repeat_of") == "null"

    second = repeat_pickup(ann, pickup)
    second_id = second.int_at("id")
    expect second.status() == 201 and second_id != pickup
    expect second.text_at("schedule") == "once" and second.text_at("status") == "active"
    expect second.int_at("amount_cents") == 20_000 and second.int_at("repeat_of") == pickup
    expect second.int_at("recipient_id") == entry and details_in(second) == named("Mario")
    expect ann.get("/instructions/{pickup}").body == shown.body
    rows_after = test_db.rows(all_rows)
    expect rows_after.size == rows.size + 1 and rows.all(row => rows_after.has(row))

    release_and_collect(gus, second_id)
    expect gus.get("/instructions/{second_id}").int_at("repeat_of") == pickup
    third = repeat_pickup(ann, second_id)
    expect third.status() == 201 and third.int_at("repeat_of") == second_id
  })
}

test "a repeat has the amount that's sent, or else the old pickup's" {
  with_entry("Mario", (ann, gus, entry) => {
    pickup = add_collected(ann, gus, entry)
    for (body, cents) in [
      (`{"amount_cents": 35000}`, 35_000),
      (`{}`, 20_000),
      (`{"amount_cents": 1}`, 1),
      (`{"amount_cents": 9007199254740991}`, (1 << 53) - 1),
    ] {
      added = repeat_pickup(ann, pickup, body)
      expect added.status() == 201 and added.int_at("amount_cents") == cents
    }

    for bad in ["0", "-1", "9007199254740992", "1.5", `"500"`, "null"] {
      refused = repeat_pickup(ann, pickup, "\{\"amount_cents\": {bad}}")
      expect refused_field(refused) == "amount_cents"
    }

    expect repeat_pickup(ann, 99, `{"amount_cents": 0}`).status() == 400
    expect ann.get("/instructions").int_at("items.size") == 5
  })
}

test "a retried repeat adds one pickup, even if a reply is lost" {
  with_entry("Mario", (ann, gus, entry) => {
    pickup = add_collected(ann, gus, entry)
    keyed = ann.with_header("idempotency-key", "k")
    _ = simulate(only: [:lost_reply], () => repeat_pickup(keyed, pickup))
    (first, again) = (repeat_pickup(keyed, pickup), repeat_pickup(keyed, pickup))
    expect first.status() == 201 and again.status() == 201
    expect again.int_at("id") == first.int_at("id")
    expect ann.get("/instructions").int_at("items.size") == 2
  })
}

test "a repeat has the spelling that was fixed since" {
  (typed, fixed) = ("Rosio/Gonsales/Peña", named("Rocío/González/Peña"))
  with_entry(typed, (ann, gus, entry) => {
    pickup = add_collected(ann, gus, entry)
    _ = edit_to(ann, entry, fixed)
    expect status_and_details(ann, repeat_pickup(ann, pickup).int_at("id")) == ("active", fixed)
    expect status_and_details(ann, pickup) == ("collected", named(typed))
  })
}

test "an amendment isn't carried over" {
  amended = each(named("Mario", at: "OXXO Silao"), named("Eva/Soto"))
  with_entry("Mario", (ann, gus, entry) => {
    pickup = add_instruction(ann, entry, "once")
    _ = act(gus, pickup, "release")
    expect amend_to(gus, pickup, amended).status() == 200
    _ = act(gus, pickup, "collect")

    id = repeat_pickup(ann, pickup).int_at("id")
    expect status_and_details(ann, id) == ("active", named("Mario"))
    expect ann.get("/instructions/{id}/amendments").int_at("items.size") == 0
  })
}

test "the repeat of a run's pickup is in no calendar" {
  with_entry("Mario", (ann, gus, entry) => {
    standing = add_instruction(ann, entry, "weekly")
    run = release_run(gus, standing).int_at("id")
    _ = act(gus, run, "collect")
    calendar = ann.get("/instructions/{standing}/runs")
    expect calendar.int_at("items.1.pickup_id") == run

    added = repeat_pickup(ann, run)
    expect added.status() == 201
    for field in ["standing_id", "due_on", "starts_on"] { expect added.json_at(field) == "null" }
    expect act(gus, added.int_at("id"), "release").status() == 200
    expect ann.get("/instructions/{standing}/runs").body == calendar.body
  })
}

// ## Refusals

test "only a collected pickup is repeated, and only by its sender" {
  with_entry("Mario", (ann, gus, entry) => {
    pickup = add_collected(ann, gus, entry)
    others =
      ["weekly", "once", "once", "once"].map(schedule => add_instruction(ann, entry, schedule))
    _ = act(gus, others[2], "release")
    _ = act(ann, others[3], "cancel")
    for id in others { expect refused_repeat(ann, id) == "wrong_status" }

    expect repeat_pickup(add_sender("bo"), pickup).status() == 404
    for staff in [gus, admin()] { expect repeat_pickup(staff, pickup).status() == 403 }
  })
}

test "a pickup isn't repeated once its entry is removed" {
  with_entry("Mario", (ann, gus, entry) => {
    pickup = add_collected(ann, gus, entry)
    canceled = add_instruction(ann, entry, "once")
    _ = act(ann, canceled, "cancel")
    expect ann.delete("/recipients/{entry}").status() == 204
    expect refused_repeat(ann, pickup) == "entry_removed"
    expect refused_repeat(ann, canceled) == "wrong_status"
  })
}

test "a pickup isn't repeated during a review" {
  with_entry("Mario", (ann, gus, entry) => {
    pickup = add_collected(ann, gus, entry)
    edit_id = edit_to(ann, entry, named("María")).int_at("id")
    expect refused_repeat(ann, pickup) == "edit_in_review"

    _ = withdraw_edit(ann, edit_id)
    added = repeat_pickup(ann, pickup)
    expect added.status() == 201 and details_in(added) == named("Mario")
  })
}

// Gives the entry that many more active pickups.
fn fill(entry: Int, count: Int) {
  expect broken_rule([
    """
      insert into instruction (sender_id, recipient_id, schedule, amount_cents, status, details)
      select sender_id, id, 'once', 500, 'active', details
      from recipient, generate_series(1, {count}::int) where id = {entry}
      """,
  ]) is none
}

test "a pickup isn't repeated for an entry that's full, and a review is reported first" {
  with_entry("Mario", (ann, gus, entry) => {
    pickup = add_collected(ann, gus, entry)
    fill(entry, 499)
    last = repeat_pickup(ann, pickup).int_at("id")
    expect refused_repeat(ann, pickup) == "quota"

    edit_id = edit_to(ann, entry, named("María")).int_at("id")
    expect refused_repeat(ann, pickup) == "edit_in_review"
    _ = withdraw_edit(ann, edit_id)

    _ = act(ann, last, "cancel")
    expect repeat_pickup(ann, pickup).status() == 201
  })
}

// ## Edits to a different person

test "a repeat never follows its entry to someone else, or back again" {
  (is_collected_first, is_reviewed) = (each(true, false), each(true, false))
  with_entry("Mario", (ann, gus, entry) => {
    pickup = add_instruction(ann, entry, "once")
    _ = act(gus, pickup, "release")
    if is_collected_first { _ = act(gus, pickup, "collect") }
    if is_reviewed {
      edit_id = edit_to(ann, entry, named("María")).int_at("id")
      expect give_verdict(gus, edit_id, "different_person").status() == 200
    } else {
      expect edit_to(ann, entry, named("Inés")).text_at("class") == "different_person"
    }

    if not is_collected_first { _ = act(gus, pickup, "collect") }
    expect refused_repeat(ann, pickup) == "different_person"

    for name in ["Eva/Soto", "Mario/López/Ruiz"] {
      expect edit_to(ann, entry, named(name)).text_at("class") == "different_person"
      expect refused_repeat(ann, pickup) == "different_person"
    }
  })
}

test "a repeat follows a new name once an agent has said that it's the same person" {
  with_entry("Mario", (ann, gus, entry) => {
    pickup = add_collected(ann, gus, entry)
    maria = named("María")
    _ = give_verdict(gus, edit_to(ann, entry, maria).int_at("id"), "same_person")
    expect status_and_details(ann, repeat_pickup(ann, pickup).int_at("id")) == ("active", maria)
  })
}

test "edits from before a pickup was added don't count, even if they ended where they began" {
  is_run = each(true, false)
  with_entry("Mario", (ann, gus, entry) => {
    _ = add_collected(ann, gus, entry)
    for edited in [named("Inés"), named("Mario"), named("Mario", at: "Silao"), named("Mario")] {
      expect edit_to(ann, entry, edited).text_at("status") == "applied"
    }

    var pickup = add_instruction(ann, entry, if is_run { "weekly" } else { "once" })
    released = if is_run { release_run(gus, pickup) } else { act(gus, pickup, "release") }
    pickup = released.int_at("id")
    _ = act(gus, pickup, "collect")

    // The second time, it's the repeat that's repeated.
    for _ in 0..2 {
      pickup = repeat_pickup(ann, pickup).int_at("id")
      expect status_and_details(ann, pickup) == ("active", named("Mario"))
      release_and_collect(gus, pickup)
    }
  })
}

test "every other refusal comes before different_person, for a pickup that has an entry" {
  with_entry("Mario", (ann, gus, entry) => {
    pickup = add_collected(ann, gus, entry)
    unlinked = add_instruction(ann, entry, "once")
    _ = act(gus, unlinked, "release")
    _ = edit_to(ann, entry, named("Inés"))
    expect refused_repeat(ann, unlinked) == "wrong_status"
    _ = act(gus, unlinked, "collect")

    fill(entry, 500)
    expect refused_repeat(ann, pickup) == "quota"
    edit_id = edit_to(ann, entry, named("Inés María")).int_at("id")
    expect refused_repeat(ann, pickup) == "edit_in_review"
    _ = give_verdict(gus, edit_id, "different_person")
    expect ann.delete("/recipients/{entry}").status() == 204
    expect refused_repeat(ann, pickup) == "entry_removed"
    expect refused_repeat(ann, unlinked) == "different_person"
  })
}

// ## New destinations

test "after a new destination, a repeat isn't released until its sender confirms that" {
  is_collected_first = each(true, false)
  with_entry("Mario", (ann, gus, entry) => {
    pickup = add_instruction(ann, entry, "once")
    _ = act(gus, pickup, "release")
    if is_collected_first { _ = act(gus, pickup, "collect") }
    _ = edit_to(ann, entry, named("Mario", at: "Silao"))
    if not is_collected_first {
      // An agent's amendment isn't the sender's confirmation.
      _ = amend_to(gus, pickup, named("Mario", at: "Silao"))
      _ = act(gus, pickup, "collect")
    }

    id = repeat_pickup(ann, pickup).int_at("id")
    expect status_and_details(ann, id) == ("paused", named("Mario", at: "Silao"))
    expect refusal(act(gus, id, "release")) == "wrong_status"
    expect refusal(confirm_at(ann, id, "Elektra León")) == "other_destination"
    expect confirm_at(ann, id, "Silao").text_at("status") == "active"
    release_and_collect(gus, id)

    expect repeat_pickup(ann, id).text_at("status") == "active"
    expect repeat_pickup(ann, pickup).text_at("status") == "paused"
  })
}

test "a repeat is paused even if the destination was changed back, or the name was fixed since" {
  later = each(named("Mario"), named("Mario/Lopes/Ruiz", at: "Silao"))
  with_entry("Mario", (ann, gus, entry) => {
    pickup = add_collected(ann, gus, entry)
    for edited in [named("Mario", at: "Silao"), later] { _ = edit_to(ann, entry, edited) }
    expect status_and_details(ann, repeat_pickup(ann, pickup).int_at("id")) == ("paused", later)
  })
}

test "a new destination that an agent had to decide pauses a repeat, and a withdrawn one doesn't" {
  with_entry("Mario", (ann, gus, entry) => {
    pickup = add_collected(ann, gus, entry)
    moved = named("María", at: "Silao")
    _ = withdraw_edit(ann, edit_to(ann, entry, moved).int_at("id"))
    expect repeat_pickup(ann, pickup).text_at("status") == "active"

    _ = give_verdict(gus, edit_to(ann, entry, moved).int_at("id"), "same_person")
    expect status_and_details(ann, repeat_pickup(ann, pickup).int_at("id")) == ("paused", moved)
  })
}

test "a destination that was confirmed for the old pickup needn't be confirmed again" {
  with_entry("Mario", (ann, gus, entry) => {
    pickup = add_instruction(ann, entry, "once")
    for edited in [named("Mario", at: "Silao"), named("Mario")] { _ = edit_to(ann, entry, edited) }
    _ = confirm_at(ann, pickup, "Elektra León")
    release_and_collect(gus, pickup)
    expect repeat_pickup(ann, pickup).text_at("status") == "active"
  })
}

// ## Pickups from before repeats

const old_pickups: List<Sql> = [
  old_entry(named("Mario")),
  old_entry(named("Mario")),
  old_entry(named("Mario")),
  """
    insert into instruction (sender_id, recipient_id, schedule, amount_cents, status, details)
    select 2, id, 'once', 500, 'active', details from recipient order by id
    """,
  "update instruction set status = 'released'",
  "update instruction set status = 'collected'",
]

test "an older pickup repeats nothing, and can be repeated like any other" {
  with_old_rows(:without_calendars, old_pickups, (ann, _) => {
    for id in 1..=3 {
      expect ann.get("/instructions/{id}").json_at("repeat_of") == "null"
    }

    _ = edit_to(ann, 2, named("Mario", at: "Silao"))
    _ = edit_to(ann, 3, named("Inés"))
    expect repeat_pickup(ann, 1).text_at("status") == "active"
    expect repeat_pickup(ann, 2).text_at("status") == "paused"
    expect refused_repeat(ann, 3) == "different_person"
  })
}

// Each of these undoes itself, so an entry often has the same details twice.
type Change = respell | relocate | swap_person
type Changes = List<Change> where it.size <= 3

data Payee { is_respelled: Bool = false, has_moved: Bool = false, is_ines: Bool = false }

fn Payee.details(self) -> Details {
  given_names = if @is_ines { "Inés" } else { "Mario" }
  surname = if @is_respelled { "Lopes" } else { "López" }
  named("{given_names}/{surname}/Ruiz", at: if @has_moved { "Silao" } else { "Elektra León" })
}

// An entry, and each of its edits with the details that it replaced.
type History { ann: TestClient, entry: Int, payee: Payee, edits: List<(Payee, Change)> = [] }

fn History.make(edit self, changes: [Change]) {
  for change in changes {
    @edits.push((@payee, change))
    match change {
      :respell => @payee.is_respelled = not @payee.is_respelled
      :relocate => @payee.has_moved = not @payee.has_moved
      :swap_person => @payee.is_ines = not @payee.is_ines
    }

    expect edit_to(@ann, @entry, @payee.details()).text_at("status") == "applied"
  }
}

// The edits that are made at each stage of a pickup's life.
data Life { before: Changes, waiting: Changes, released: Changes, collected: Changes }

fn check_repeat_after(life: Life, is_older: Bool, is_amended: Bool) {
  with_entry("Mario", (ann, gus, entry) => {
    var history = History { ann, entry, payee: Payee {} }
    history.make(life.before)
    pickup = add_instruction(ann, history.entry, "once")
    if is_older {
      expect broken_rule(["update instruction set recipient_version = null"]) is none
    }

    // A pickup that was detached would never be collected.
    waiting = life.waiting.filter(change => change is not :swap_person)
    history.make(waiting)
    _ = confirm_at(ann, pickup, if history.payee.has_moved { "Silao" } else { "Elektra León" })
    expect act(gus, pickup, "release").status() == 200
    var first_missed = history.edits.size
    if is_older and waiting.is_empty() and life.released.is_empty() {
      first_missed = history.edits.find_where(made => made.0 == history.payee) else first_missed
    }

    history.make(life.released)
    if is_amended {
      for location in ["Celaya", "Irapuato"] {
        _ = amend_to(gus, pickup, named("Mario", at: location))
      }
    }

    _ = act(gus, pickup, "collect")
    history.make(life.collected)

    missed = history.edits[first_missed..].map(made => made.1)
    if missed.has(:swap_person) {
      expect refused_repeat(ann, pickup) == "different_person"
      return
    }

    expect status_and_details(ann, repeat_pickup(ann, pickup).int_at("id"))
      == (if missed.has(:relocate) { "paused" } else { "active" }, history.payee.details())
  })
}

test "a repeat goes by the edits since the release, or for an older pickup by those that may be" (
  life: Life,
  is_older: Bool,
  is_amended: Bool,
) {
  set_time_limit(5m)
  check_repeat_after(life, is_older, is_amended)
}

// Generated lives seldom leave a pickup untouched while it's open.
test "a pickup that no edit touched is placed among its entry's edits" {
  (before, collected): (Changes, Changes) = each(
    ([:swap_person, :relocate], []),
    ([:swap_person, :relocate], [:respell]),
    ([:swap_person], [:relocate, :relocate]),
    ([:relocate], [:swap_person, :swap_person]),
    ([:relocate, :relocate], []),
    ([:swap_person, :swap_person], [:respell]),
  )
  life = Life { before, waiting: [], released: [], collected }
  check_repeat_after(life, is_older: each(true, false), is_amended: each(true, false))
}
