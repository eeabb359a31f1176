import keys
import server/scenarios { Reply }
import ./scenes {
  OneOfEach, act, add_instruction, add_one_of_each, add_recipient, add_sender, amend_to, edit_to,
  give_verdict, named, old_entry, refusal, status_and_details, with_entry, with_old_rows,
  withdraw_edit,
}

with scenarios, Keys, keys.KeyChecks = scenes.test_keys()

// Returns the id of each instruction in one of the reply's lists, with one of its effects.
fn listed(reply: Reply, list: Str, field: Str) -> List<(Int, Text)> {
  List.filled_by(reply.int_at("{list}.size"), i => {
    (reply.int_at("{list}.{i}.instruction.id"), reply.text_at("{list}.{i}.{field}"))
  })
}

test "an agent sees every pending pickup that a doubtful edit affects, before and after deciding" {
  with_entry("Rosa", (ann, gus, entry) => {
    OneOfEach { standing, waiting, released } = add_one_of_each(ann, gus, entry)
    _ = act(ann, add_instruction(ann, entry, "once"), "cancel")
    _ = add_instruction(ann, add_recipient(ann, named("Eva")), "once")
    later = add_instruction(ann, entry, "once")
    id = edit_to(ann, entry, named("Rosalía", at: "Silao")).int_at("id")

    before = gus.get("/edits/{id}")
    expect before.text_at("status") == "in_review"
    expect listed(before, "pickups", "if_same_person")
      == [(waiting, "paused"), (released, "kept"), (later, "paused")]
    expect listed(before, "pickups", "if_different_person")
      == [(waiting, "detached"), (released, "kept"), (later, "detached")]
    expect listed(before, "standing_instructions", "if_same_person") == [(standing, "paused")]

    _ = give_verdict(gus, id, "different_person")
    after = gus.get("/edits/{id}")
    expect listed(after, "pickups", "effect") == listed(before, "pickups", "if_different_person")
    expect listed(after, "standing_instructions", "effect") == [(standing, "detached")]
  })
}

const pickup_added_in_review: List<Sql> = [
  old_entry(named("Rosa")),
  """
    insert into recipient_edit (sender_id, recipient_id, status, before, after)
    select 2, id, 'in_review', details, jsonb_set(details, '\{name,given_names}', '"Rosalía"')
    from recipient
    """,
  """
    insert into instruction (sender_id, recipient_id, schedule, amount_cents, status, details)
    select 2, id, 'once', 900000, 'active', details from recipient
    """,
]

test "a pickup that an older build added during a review is held, and decided with the rest" {
  (verdict, effect, status, name) = each(
    ("same_person", "updated", "active", "Rosalía"),
    ("different_person", "detached", "detached", "Rosa"),
  )
  with_old_rows(:without_calendars, pickup_added_in_review, (ann, gus) => {
    expect refusal(act(gus, 1, "release")) == "edit_in_review"
    expect listed(gus.get("/edits/1"), "pickups", "if_{verdict}") == [(1, "{effect}")]
    expect give_verdict(gus, 1, verdict).status() == 200
    expect status_and_details(ann, 1) == ("{status}", named(name))
  })
}

test "a sender sees what their own edit did" {
  with_entry("Rosa", (ann, gus, entry) => {
    OneOfEach { waiting, released, .. } = add_one_of_each(ann, gus, entry)
    id = edit_to(ann, entry, named("Roza")).int_at("id")
    expect listed(ann.get("/edits/{id}"), "pickups", "effect")
      == [(waiting, "updated"), (released, "kept")]
    expect add_sender("bo").get("/edits/{id}").status() == 404

    withdrawn = edit_to(ann, entry, named("Rosalía")).int_at("id")
    _ = withdraw_edit(ann, withdrawn)
    expect ann.get("/edits/{withdrawn}").int_at("pickups.size") == 0
  })
}

test "an agent can list the released pickups that edits have left behind" {
  with_entry("Rosa", (ann, gus, entry) => {
    OneOfEach { released, .. } = add_one_of_each(ann, gus, entry)
    left_behind = "/instructions?status=released&differs_from_entry=true"
    expect gus.get(left_behind).int_at("items.size") == 0
    _ = edit_to(ann, entry, named("Roza"))
    expect gus.get(left_behind).int_at("items.0.id") == released
    _ = amend_to(gus, released, named("Roza"))
    expect gus.get(left_behind).int_at("items.size") == 0
    _ = edit_to(ann, entry, named("Inés"))
    expect gus.get(left_behind).int_at("items.0.id") == released
  })
}
