import keys
import tasks
import server/scenarios
import ./scenes {
  OneOfEach, act, add_one_of_each, add_sender, details_in, edit_to, give_verdict, named, refusal,
  status_and_details, with_entry, withdraw_edit,
}

with scenarios, Keys, keys.KeyChecks = scenes.test_keys()

test "an edit that an agent says is the same person's is a spelling fix, and a new baseline" {
  with_entry("Rosa", (ann, gus, entry) => {
    OneOfEach { standing, waiting, released } = add_one_of_each(ann, gus, entry)
    id = edit_to(ann, entry, named("Rosalía")).int_at("id")
    expect give_verdict(ann, id, "same_person").status() == 403

    decided = give_verdict(gus, id, "same_person")
    expect decided.text_at("class") == "spelling_fix" and decided.int_at("reviewer_id") == 3
    expect status_and_details(ann, standing) == ("active", named("Rosalía"))
    expect status_and_details(ann, released) == ("released", named("Rosa"))
    expect act(gus, waiting, "release").status() == 200

    expect refusal(give_verdict(gus, id, "different_person")) == "not_in_review"
    expect edit_to(ann, entry, named("Rozalía")).text_at("class") == "spelling_fix"
  })
}

test "an agent's verdict doesn't stand in for the sender's confirmation" {
  with_entry("Rosa", (ann, gus, entry) => {
    OneOfEach { standing, .. } = add_one_of_each(ann, gus, entry)
    id = edit_to(ann, entry, named("Rosalía", at: "Silao")).int_at("id")
    expect give_verdict(gus, id, "same_person").text_at("class") == "new_destination"
    expect status_and_details(ann, standing) == ("paused", named("Rosalía"))
  })
}

test "an edit that an agent says is someone else's detaches" {
  with_entry("Rosa", (ann, gus, entry) => {
    OneOfEach { standing, released, .. } = add_one_of_each(ann, gus, entry)
    id = edit_to(ann, entry, named("Rosalía")).int_at("id")
    expect give_verdict(gus, id, "different_person").text_at("class") == "different_person"
    expect details_in(ann.get("/recipients/{entry}")) == named("Rosalía")
    expect status_and_details(ann, standing) == ("detached", named("Rosa"))
    expect status_and_details(ann, released) == ("released", named("Rosa"))
  })
}

test "the sender can withdraw an edit, which lets releases go on" {
  with_entry("Rosa", (ann, gus, entry) => {
    OneOfEach { waiting, .. } = add_one_of_each(ann, gus, entry)
    id = edit_to(ann, entry, named("Rosalía")).int_at("id")
    expect withdraw_edit(gus, id).status() == 403
    expect withdraw_edit(add_sender("bo"), id).status() == 404
    expect withdraw_edit(ann, id).text_at("status") == "withdrawn"
    expect refusal(give_verdict(gus, id, "same_person")) == "not_in_review"
    expect details_in(act(gus, waiting, "release")) == named("Rosa")
  })
}

test "when a verdict and a withdrawal come at once, only one counts" {
  with_entry("Rosa", (ann, gus, entry) => {
    OneOfEach { standing, .. } = add_one_of_each(ann, gus, entry)
    id = edit_to(ann, entry, named("Rosalía")).int_at("id")
    statuses = tasks.map_index(2, i => {
      reply = if i == 0 { give_verdict(gus, id, "same_person") } else { withdraw_edit(ann, id) }

      reply.status()
    })

    expect statuses.sorted() == [200, 409]
    expected = named(if statuses[0] == 200 { "Rosalía" } else { "Rosa" })
    expect status_and_details(ann, standing) == ("active", expected)
  })
}
