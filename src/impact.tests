import keys
import server/scenarios { Reply }
import ./scenes {
  Family, act, add_instruction, add_recipient, add_sender, amend_to, edit_to, give_verdict,
  relative, set_up_family, with_server,
}

with scenarios, Keys, keys.KeyChecks = scenes.test_keys()

// Returns the id of each instruction in one of the reply's lists, with one of its effects.
fn listed(reply: Reply, list: Str, field: Str) -> List<(Int, Text)> {
  List.filled_by(reply.int_at("{list}.size"), i => {
    (reply.int_at("{list}.{i}.instruction.id"), reply.text_at("{list}.{i}.{field}"))
  })
}

test "an agent sees every pending pickup that a doubtful edit affects, before and after deciding" {
  with_server(() => {
    Family { ann, gus, rosa, standing, waiting, released } = set_up_family()
    _ = act(ann, add_instruction(ann, rosa, "once"), "cancel")
    _ = add_instruction(ann, add_recipient(ann, relative("Eva")), "once")
    id = edit_to(ann, rosa, relative("Rosalía", "Silao")).int_at("id")
    later = add_instruction(ann, rosa, "once")

    before = gus.get("/edits/{id}")
    expect before.text_at("status") == "in_review"
    expect listed(before, "pickups", "if_same_person")
      == [(waiting, "paused"), (released, "kept"), (later, "paused")]
    expect listed(before, "pickups", "if_different_person")
      == [(waiting, "detached"), (released, "kept"), (later, "detached")]
    expect listed(before, "standing_instructions", "if_same_person") == [(standing, "paused")]

    _ = give_verdict(gus, id, "different_person")
    after = gus.get("/edits/{id}")
    expect listed(after, "pickups", "effect") == listed(before, "pickups", "if_different_person")
    expect listed(after, "standing_instructions", "effect") == [(standing, "detached")]
  })
}

test "a sender sees what their own edit did" {
  with_server(() => {
    Family { ann, rosa, waiting, released, .. } = set_up_family()
    id = edit_to(ann, rosa, relative("Roza")).int_at("id")
    expect listed(ann.get("/edits/{id}"), "pickups", "effect")
      == [(waiting, "updated"), (released, "kept")]
    expect add_sender("bo").get("/edits/{id}").status() == 404

    withdrawn = edit_to(ann, rosa, relative("Rosalía")).int_at("id")
    _ = ann.post("/edits/{withdrawn}/withdraw", "")
    expect ann.get("/edits/{withdrawn}").int_at("pickups.size") == 0
  })
}

test "an agent can list the released pickups that edits have left behind" {
  with_server(() => {
    Family { ann, gus, rosa, released, .. } = set_up_family()
    left_behind = "/instructions?status=released&differs_from_entry=true"
    expect gus.get(left_behind).int_at("items.size") == 0
    _ = edit_to(ann, rosa, relative("Roza"))
    expect gus.get(left_behind).int_at("items.0.id") == released
    _ = amend_to(gus, released, relative("Roza"))
    expect gus.get(left_behind).int_at("items.size") == 0
    _ = edit_to(ann, rosa, relative("Inés"))
    expect gus.get(left_behind).int_at("items.0.id") == released
  })
}
