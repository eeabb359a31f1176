// Writes straight to the database, as a route with a bug might, to see which rule refuses it.
import json
import keys
import sql
import tasks
import server/db
import server/scenarios
import server/test_db
import ./details { Details }
import ./lifecycle
import ./scenes {
  OneOfEach, act, add_instruction, add_one_of_each, add_recipient, add_sender, broken_rule,
  calendar_of, edit_to, go_to, instruct, named, refusal, release_run, skip_run, with_entry,
  with_server, withdraw_edit,
}

with scenarios, Keys, keys.KeyChecks = scenes.test_keys()

// ## Instructions

fn set_status(id: Int, status: Str) -> Text? {
  broken_rule(["update instruction set status = {status} where id = {id}"])
}

fn set_state(id: Int, status: Str, wanted: Details) -> Text? {
  broken_rule([
    """
      update instruction set status = {status}, details = {json.AsText(wanted)} where id = {id}
      """,
  ])
}

// Adds a copy of an instruction that's paid once, as a run of it or on its own.
fn add_copy(id: Int, status: Str, wanted: Details, is_run: Bool = true) -> Text? {
  broken_rule([
    """
      insert into instruction
        (sender_id, recipient_id, schedule, amount_cents, status, details, standing_id, due_on)
      select sender_id, recipient_id, 'once', amount_cents, {status}, {json.AsText(wanted)},
        case when {is_run} then id end, case when {is_run} then date '2027-04-01' end
      from instruction where id = {id}
      """,
  ])
}

test "nothing is released while it's paused or detached, or during a review" {
  edited = each(named("Rosa", at: "Silao"), named("Inés"), named("Rosalía"))
  with_entry("Rosa", (ann, gus, entry) => {
    OneOfEach { standing, waiting, .. } = add_one_of_each(ann, gus, entry)
    go_to("04-01")
    expect edit_to(ann, entry, edited).status() == 201
    for status in ["released", "collected"] {
      expect set_status(waiting, status) == "follows_lifecycle"
      expect add_copy(standing, status, named("Rosa")) == "starts_as_new_repeat_or_run"
    }
  })
}

test "no instruction of any status is added during a review" {
  with_entry("Rosa", (ann, gus, entry) => {
    OneOfEach { standing, .. } = add_one_of_each(ann, gus, entry)
    go_to("04-01")
    id = edit_to(ann, entry, named("Rosalía")).int_at("id")
    for status in lifecycle.Status.all {
      for is_run in [false, true] {
        expect add_copy(standing, status.name, named("Rosa"), is_run) is not none
      }
    }

    expect add_copy(standing, "active", named("Rosa"), is_run: false) == "not_added_in_review"
    _ = withdraw_edit(ann, id)
    expect add_copy(standing, "active", named("Rosa"), is_run: false) is none
  })
}

test "an active instruction is released only as it is" {
  with_entry("Rosa", (ann, gus, entry) => {
    OneOfEach { standing, waiting, .. } = add_one_of_each(ann, gus, entry)
    go_to("04-01")
    expect set_state(waiting, "released", named("Eva")) == "follows_lifecycle"
    expect add_copy(standing, "released", named("Eva")) == "starts_as_new_repeat_or_run"
    expect add_copy(waiting, "released", named("Rosa")) == not_current
    expect add_copy(standing, "released", named("Rosa"), is_run: false)
      == "starts_as_new_repeat_or_run"

    expect set_status(waiting, "released") is none
    expect add_copy(standing, "released", named("Rosa")) is none
  })
}

test "a paused instruction gets a new destination only as it becomes active, and only its entry's" {
  with_entry("Rosa", (ann, gus, entry) => {
    OneOfEach { standing, .. } = add_one_of_each(ann, gus, entry)
    _ = edit_to(ann, entry, named("Rosa", at: "Silao"))
    expect set_state(standing, "paused", named("Rosa", at: "Silao")) == "follows_lifecycle"
    expect set_status(standing, "active") == "active_matches_entry"
    expect set_state(standing, "active", named("Rosa", at: "Silao")) is none
  })
}

test "a detached instruction can only be canceled" {
  with_entry("Rosa", (ann, gus, entry) => {
    OneOfEach { standing, .. } = add_one_of_each(ann, gus, entry)
    _ = edit_to(ann, entry, named("Inés"))
    expect set_status(standing, "paused") == "follows_lifecycle"
    expect set_state(standing, "detached", named("Inés")) == "follows_lifecycle"
    expect broken_rule([
      """
        update instruction
        set status = 'active', recipient_id = {entry}, details = {json.AsText(named("Inés"))}
        where id = {standing}
        """,
    ]) == "follows_lifecycle"
    expect set_status(standing, "canceled") is none
  })
}

test "an instruction never joins another entry, or one that it has left" {
  with_entry("Rosa", (ann, gus, entry) => {
    OneOfEach { standing, released, .. } = add_one_of_each(ann, gus, entry)
    twin = add_recipient(ann, named("Rosa"))
    expect broken_rule(["update instruction set recipient_id = {twin} where id = {standing}"])
      == "follows_lifecycle"

    _ = edit_to(ann, entry, named("Inés"))
    expect broken_rule(["update instruction set recipient_id = {entry} where id = {released}"])
      == "follows_lifecycle"
  })
}

test "an active instruction has its own sender's entry, and that entry's details" {
  with_server(() => {
    (ann, bo) = (add_sender("ann"), add_sender("bo"))
    _ = add_instruction(ann, add_recipient(ann, named("Rosa")), "weekly")
    bos = add_recipient(bo, named("Rosa"))
    expect broken_rule(["update instruction set amount_cents = 1"]) is none
    expect broken_rule(["update instruction set recipient_id = {bos}"])
      == "instruction_sender_id_recipient_id_fkey"
    expect broken_rule(["update instruction set recipient_id = null"]) == "active_matches_entry"
    expect broken_rule(["update recipient set details = {json.AsText(named("Eva"))}"])
      == "active_matches_entry"
  })
}

test "a released pickup can't be changed without an amendment" {
  with_entry("Rosa", (ann, gus, entry) => {
    id = add_instruction(ann, entry, "once")
    _ = act(gus, id, "release")
    eva = json.AsText(named("Eva"))
    expect broken_rule(["update instruction set details = {eva}, version = version + 1"])
      == "released_keeps_details"
    expect broken_rule(["update instruction set status = 'paused'"]) == "release_is_final"
    expect broken_rule(["update instruction set status = 'collected'"]) is none
    expect broken_rule(["update instruction set details = {eva}"]) == "release_is_final"
  })
}

// ## Edits

fn change_entry(id: Int, wanted: Details) -> sql.Statement {
  "update recipient set details = {json.AsText(wanted)} where id = {id}"
}

// Records an applied edit of the entry, from the details that it has.
fn record_edit(id: Int, class: Str, wanted: Details) -> sql.Statement {
  """
    insert into recipient_edit (sender_id, recipient_id, status, class, before, after)
    select sender_id, id, 'applied', {class}, details, {json.AsText(wanted)}
    from recipient where id = {id}
    """
}

test "an entry changes only as its own latest edit says, and never by another sender's" {
  with_server(() => {
    (ann, bo) = (add_sender("ann"), add_sender("bo"))
    (anns, bos) = (add_recipient(ann, named("Rosa")), add_recipient(bo, named("Rosa")))
    roza = named("Roza")
    fix = [record_edit(anns, "spelling_fix", roza), change_entry(anns, roza)]
    expect broken_rule([fix[1]]) == "entry_follows_own_edit"
    expect broken_rule([fix[0], change_entry(anns, named("Eva"))]) == "entry_follows_own_edit"
    expect broken_rule([fix[0], fix[1], change_entry(bos, roza)]) == "entry_follows_own_edit"
    expect broken_rule([fix[0], "update recipient_edit set recipient_id = {bos}"])
      == "recipient_edit_sender_id_recipient_id_fkey"
    expect broken_rule(["update recipient set baseline_name = {json.AsText(roza.name)}"])
      == "entry_follows_own_edit"
    expect broken_rule(fix) is none

    // Neither a past edit nor one in review will do.
    _ = edit_to(ann, anns, named("Rosa"))
    _ = edit_to(ann, anns, named("Rosalía"))
    for wanted in [roza, named("Rosalía")] {
      expect broken_rule([change_entry(anns, wanted)]) == "entry_follows_own_edit"
    }
  })
}

test "an edit can't leave an instruction active as it was, or move it without a pause" {
  with_entry("Rosa", (ann, gus, entry) => {
    _ = add_one_of_each(ann, gus, entry)
    moved = named("Rosa", at: "Silao")
    (recorded, changed) = (record_edit(entry, "new_destination", moved), change_entry(entry, moved))
    expect broken_rule([recorded, changed]) == "active_matches_entry"
    expect broken_rule([
      recorded,
      changed,
      "update instruction set details = {json.AsText(moved)} where status = 'active'",
    ]) == "follows_lifecycle"
    expect broken_rule([
      recorded,
      changed,
      "update instruction set status = 'paused' where status = 'active'",
    ]) is none
  })
}

test "a spelling fix can't miss a paused instruction" {
  with_entry("Rosa", (ann, gus, entry) => {
    _ = add_one_of_each(ann, gus, entry)
    _ = edit_to(ann, entry, named("Rosa", at: "Silao"))
    fixed = named("Roza", at: "Silao")
    expect broken_rule([record_edit(entry, "spelling_fix", fixed), change_entry(entry, fixed)])
      == "edit_reaches_instructions"
  })
}

test "nothing stays with an entry that's edited to a different person" {
  with_entry("Rosa", (ann, gus, entry) => {
    _ = add_one_of_each(ann, gus, entry)
    ines = named("Inés")
    (recorded, changed) = (record_edit(entry, "different_person", ines), change_entry(entry, ines))
    follow: sql.Statement =
      "update instruction set details = {json.AsText(ines)} where status = 'active'"
    detach: sql.Statement =
      "update instruction set status = 'detached', recipient_id = null where status = 'active'"
    unlink: sql.Statement = "update instruction set recipient_id = null where status = 'released'"
    expect broken_rule([recorded, changed, follow, unlink]) == "edit_reaches_instructions"
    expect broken_rule([recorded, changed, detach]) == "edit_reaches_instructions"
    expect broken_rule([recorded, changed, detach, unlink]) is none
  })
}

// ## Agents

// The accounts that with_entry adds.
const ann_id = 2
const gus_id = 3

fn decide_as(reviewer_id: Int?) -> sql.Statement {
  "update recipient_edit set status = 'applied', class = 'spelling_fix', reviewer_id = {reviewer_id}"
}

test "a review ends once, and only an agent's decision applies the edit" {
  with_entry("Rosa", (ann, gus, entry) => {
    _ = add_one_of_each(ann, gus, entry)
    _ = edit_to(ann, entry, named("Rosalía"))
    expect broken_rule([decide_as(none)]) == "review_ends_once"
    expect broken_rule([decide_as(ann_id)]) == "review_ends_once"
    expect broken_rule(["update recipient_edit set after = before, reviewer_id = {gus_id}"])
      == "review_ends_once"
    expect broken_rule([decide_as(gus_id)]) is none
    expect broken_rule(["update recipient_edit set class = 'different_person'"])
      == "review_ends_once"
  })
}

fn amend_as(agent_id: Int, id: Int) -> Text? {
  eva = json.AsText(named("Eva"))
  broken_rule([
    """
      insert into amendment (sender_id, instruction_id, version, agent_id, reason, before, after)
      select sender_id, id, version + 1, {agent_id}, 'card', details, {eva}
      from instruction where id = {id}
      """,
    "update instruction set details = {eva}, version = version + 1 where id = {id}",
  ])
}

test "only an agent's amendment counts" {
  with_entry("Rosa", (ann, gus, entry) => {
    OneOfEach { released, .. } = add_one_of_each(ann, gus, entry)
    expect amend_as(ann_id, released) == "amended_by_agent"
    expect amend_as(gus_id, released) is none
  })
}

// ## Runs

fn add_run(standing_id: Int, day: Str) -> Text? {
  due_on: Text = "2027-{day}"
  broken_rule([
    """
      insert into instruction
        (sender_id, recipient_id, schedule, amount_cents, status, details, standing_id, due_on)
      select sender_id, recipient_id, 'once', amount_cents, 'released', details, id, {due_on}::text::date
      from instruction where id = {standing_id}
      """,
  ])
}

const not_current = "only the current run can be released"

test "a pickup is added for the current due day, and for no other" {
  (schedule, earlier, current, last_day, next) = each(
    ("weekly", "04-21", "04-28", "05-04", "05-05"),
    ("biweekly", "04-14", "04-28", "05-11", "05-12"),
    ("monthly", "03-31", "04-30", "05-30", "05-31"),
  )
  with_entry("Mario", (ann, _, entry) => {
    standing = instruct(ann, entry, schedule, "2027-03-31").int_at("id")
    go_to("03-30")
    for day in ["03-24", "03-30", "03-31"] { expect add_run(standing, day) == not_current }

    go_to(next, utc: "05:59")
    for day in [earlier, "04-29", last_day, next] { expect add_run(standing, day) == not_current }
    expect add_run(standing, current) is none
  })
}

test "a release that stalls until its run is missed is refused" {
  with_entry("Mario", (ann, gus, entry) => {
    standing = add_instruction(ann, entry, "weekly")
    go_to("03-08", utc: "05:59")
    scenarios.move_clock(59s + 500ms)
    (_, late) = tasks.all(
      () => lock_instructions(1s),
      () => {
        scenarios.wait(100ms)
        release_run(gus, standing)
      },
    )
    expect refusal(late) == "not_due"
    expect calendar_of(ann, standing) == ["03-15 upcoming", "03-08 due", "03-01 missed"]
  })
}

// They can still be read meanwhile, but a write has to wait.
fn lock_instructions(time: Duration) {
  with db.Pool = db.new_pool(), db.Db = test_db.of_scene() {
    db.transaction_no_retry(tx => {
      _ = tx.execute_and_count("lock instruction in share mode")
      scenarios.wait(time)
    })
  }
}

test "no run is both skipped and released, and a skip is never undone" {
  with_entry("Mario", (ann, gus, entry) => {
    standing = add_instruction(ann, entry, "weekly")
    _ = release_run(gus, standing)
    expect broken_rule(["insert into skipped_run values ({ann_id}, {standing}, '2027-03-01')"])
      == "skip_is_not_released"

    _ = skip_run(ann, standing, "2027-03-08")
    go_to("03-08")
    expect add_run(standing, "03-08") == "run_is_not_skipped"
    expect broken_rule(["update skipped_run set due_on = '2027-03-15'"]) == "skip_is_never_changed"
    expect broken_rule(["delete from skipped_run"]) == "skip_is_never_deleted"
  })
}

// ## Repeats

fn add_repeat(id: Int, entry_id: Int, status: Str, wanted: Details) -> Text? {
  broken_rule([
    """
      insert into instruction
        (sender_id, recipient_id, schedule, amount_cents, status, details, repeat_of)
      values ({ann_id}, {entry_id}, 'once', 500, {status}, {json.AsText(wanted)}, {id})
      """,
  ])
}

test "a repeat starts active or paused, for a collected pickup's entry as it is, and not in review" {
  with_entry("Rosa", (ann, gus, entry) => {
    OneOfEach { standing, waiting, released } = add_one_of_each(ann, gus, entry)
    (rule, saved) = ("starts_as_new_repeat_or_run", named("Rosa"))
    expect add_copy(waiting, "paused", saved, is_run: false) == rule
    for id in [standing, waiting, released] {
      expect add_repeat(id, entry, "active", saved) == rule
    }

    _ = act(gus, released, "collect")
    expect add_repeat(released, add_recipient(ann, saved), "active", saved) == rule
    expect add_repeat(released, entry, "paused", named("Eva")) == rule
    for status in lifecycle.Status.all {
      expect (add_repeat(released, entry, status.name, saved) is none)
        == (status is :active | :paused)
    }

    expect broken_rule(["update instruction set repeat_of = {released} where id = {standing}"])
      is not none
    _ = edit_to(ann, entry, named("Rosalía"))
    expect add_repeat(released, entry, "active", saved) == "not_added_in_review"
    expect add_repeat(released, entry, "paused", saved) == rule
  })
}
