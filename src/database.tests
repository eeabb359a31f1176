// Writes straight to the database, as a route with a bug might, to see which rule refuses it.
import json
import keys
import server/scenarios
import ./details { Details }
import ./scenes {
  Family, add_recipient, broken_rule, edit_to, relative, set_up_family, with_server,
}

with scenarios, Keys, keys.KeyChecks = scenes.test_keys()

fn set_status(id: Int, status: Str) -> Text? {
  broken_rule(["update instruction set status = {status} where id = {id}"])
}

fn set_state(id: Int, status: Str, wanted: Details) -> Text? {
  broken_rule([
    """
      update instruction set status = {status}, details = {json.AsText(wanted)} where id = {id}
      """,
  ])
}

// Adds a copy of an instruction that's paid once, as a run of it or on its own.
fn add_copy(id: Int, status: Str, wanted: Details, is_run: Bool = true) -> Text? {
  broken_rule([
    """
      insert into instruction
        (sender_id, recipient_id, schedule, amount_cents, status, details, standing_id, due_on)
      select sender_id, recipient_id, 'once', amount_cents, {status}, {json.AsText(wanted)},
        case when {is_run} then id end, case when {is_run} then date '2027-04-01' end
      from instruction where id = {id}
      """,
  ])
}

test "nothing is released while it's paused or detached, or during a review" {
  edited = each(relative("Rosa", "Silao"), relative("Inés"), relative("Rosalía"))
  with_server(() => {
    Family { ann, rosa, standing, waiting, .. } = set_up_family()
    expect edit_to(ann, rosa, edited).status() == 201
    for status in ["released", "collected"] {
      expect set_status(waiting, status) == "follows_lifecycle"
      expect add_copy(standing, status, relative("Rosa")) == "starts_active_or_as_run"
    }
  })
}

test "an active instruction is released only as it is" {
  with_server(() => {
    Family { standing, waiting, .. } = set_up_family()
    expect set_state(waiting, "released", relative("Eva")) == "follows_lifecycle"
    expect add_copy(standing, "released", relative("Eva")) == "starts_active_or_as_run"
    expect add_copy(waiting, "released", relative("Rosa")) == "starts_active_or_as_run"
    expect add_copy(standing, "released", relative("Rosa"), is_run: false)
      == "starts_active_or_as_run"

    expect set_status(waiting, "released") is none
    expect add_copy(standing, "released", relative("Rosa")) is none
  })
}

test "a paused instruction gets a new destination only as it becomes active, and only its entry's" {
  with_server(() => {
    Family { ann, rosa, standing, .. } = set_up_family()
    _ = edit_to(ann, rosa, relative("Rosa", "Silao"))
    expect set_state(standing, "paused", relative("Rosa", "Silao")) == "follows_lifecycle"
    expect set_status(standing, "active") == "active_matches_entry"
    expect set_state(standing, "active", relative("Rosa", "Silao")) is none
  })
}

test "a detached instruction can only be canceled" {
  with_server(() => {
    Family { ann, rosa, standing, .. } = set_up_family()
    _ = edit_to(ann, rosa, relative("Inés"))
    expect set_status(standing, "paused") == "follows_lifecycle"
    expect set_state(standing, "detached", relative("Inés")) == "follows_lifecycle"
    expect broken_rule([
      """
        update instruction
        set status = 'active', recipient_id = {rosa}, details = {json.AsText(relative("Inés"))}
        where id = {standing}
        """,
    ]) == "follows_lifecycle"
    expect set_status(standing, "canceled") is none
  })
}

test "an instruction never joins another entry, or one that it has left" {
  with_server(() => {
    Family { ann, rosa, standing, released, .. } = set_up_family()
    twin = add_recipient(ann, relative("Rosa"))
    expect broken_rule(["update instruction set recipient_id = {twin} where id = {standing}"])
      == "follows_lifecycle"

    _ = edit_to(ann, rosa, relative("Inés"))
    expect broken_rule(["update instruction set recipient_id = {rosa} where id = {released}"])
      == "follows_lifecycle"
  })
}
