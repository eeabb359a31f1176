import keys
import server/scenarios
import ./scenes {
  OneOfEach, act, add_instruction, add_one_of_each, add_recipient, add_sender, details_in, edit_to,
  go_to, ids_in, named, refusal, release_run, status_and_details, with_entry, withdraw_edit,
}

with scenarios, Keys, keys.KeyChecks = scenes.test_keys()

test "a spelling fix updates all but the released pickup" {
  with_entry("Rosa", (ann, gus, entry) => {
    OneOfEach { standing, waiting, released } = add_one_of_each(ann, gus, entry)
    expect edit_to(ann, entry, named("Roza")).text_at("class") == "spelling_fix"
    expect details_in(ann.get("/recipients/{entry}")) == named("Roza")
    for id in [standing, waiting] {
      expect status_and_details(ann, id) == ("active", named("Roza"))
    }

    expect status_and_details(ann, released) == ("released", named("Rosa"))
    go_to("04-01")
    expect details_in(release_run(gus, standing, "2027-04-01")) == named("Roza")
  })
}

test "a new destination pauses all but the released pickup" {
  with_entry("Rosa", (ann, gus, entry) => {
    OneOfEach { standing, waiting, released } = add_one_of_each(ann, gus, entry)
    expect edit_to(ann, entry, named("Roza", at: "Silao")).text_at("class") == "new_destination"
    for id in [standing, waiting] {
      expect status_and_details(ann, id) == ("paused", named("Roza"))
    }

    expect status_and_details(ann, released) == ("released", named("Rosa"))
    expect refusal(release_run(gus, standing, "2027-04-01")) == "wrong_status"
    expect refusal(act(gus, waiting, "release")) == "wrong_status"
  })
}

test "a different person detaches everything, and later edits don't reach it" {
  with_entry("Rosa", (ann, gus, entry) => {
    OneOfEach { standing, waiting, released } = add_one_of_each(ann, gus, entry)
    expect edit_to(ann, entry, named("Inés")).text_at("class") == "different_person"
    expect edit_to(ann, entry, named("Inez")).text_at("class") == "spelling_fix"
    for id in [standing, waiting] {
      expect status_and_details(ann, id) == ("detached", named("Rosa"))
    }

    expect status_and_details(ann, released) == ("released", named("Rosa"))
    expect ann.get("/instructions?recipient_id={entry}").int_at("items.size") == 0
    expect refusal(act(gus, waiting, "release")) == "wrong_status"
    expect act(gus, released, "collect").status() == 200
  })
}

test "a doubtful edit changes nothing, and holds up releases and other edits" {
  with_entry("Rosa", (ann, gus, entry) => {
    OneOfEach { standing, waiting, released } = add_one_of_each(ann, gus, entry)
    expect edit_to(ann, entry, named("Rosalía")).text_at("status") == "in_review"
    expect details_in(ann.get("/recipients/{entry}")) == named("Rosa")
    expect status_and_details(ann, standing) == ("active", named("Rosa"))
    expect gus.get("/edits?status=in_review").int_at("items.0.recipient_id") == entry

    expect refusal(release_run(gus, standing, "2027-04-01")) == "edit_in_review"
    expect refusal(act(gus, waiting, "release")) == "edit_in_review"
    expect refusal(edit_to(ann, entry, named("Roza"))) == "edit_in_review"
    expect act(gus, released, "collect").status() == 200
  })
}

test "an edit has to change something, and be of the latest version" {
  with_entry("Rosa", (ann, _, entry) => {
    expect refusal(edit_to(ann, entry, named("Rosa"))) == "no_change"
    body = json.object().put("version", 1).put("details", named("Roza")).finish()
    expect ann.post("/recipients/{entry}/edits", body).status() == 201
    expect refusal(ann.post("/recipients/{entry}/edits", body)) == "stale_version"
  })
}

test "one sender's edits leave another's entry for the same relative alone" {
  with_entry("Rosa", (ann, gus, entry) => {
    _ = add_one_of_each(ann, gus, entry)
    bo = add_sender("bo")
    bos = add_recipient(bo, named("Rosa"))
    standing = add_instruction(bo, bos, "weekly")
    before = [bo.get("/recipients").body, bo.get("/instructions").body]
    for edited in [named("Roza"), named("Roza", at: "Silao"), named("Inés"), named("Inés María")] {
      expect edit_to(ann, entry, edited).status() == 201
    }

    body = json.object().put("version", 1).put("details", named("Eva")).finish()
    expect ann.post("/recipients/{bos}/edits", body).status() == 404
    expect gus.post("/recipients/{bos}/edits", body).status() == 403
    expect [bo.get("/recipients").body, bo.get("/instructions").body] == before
    expect bo.get("/edits").int_at("items.size") == 0
    expect release_run(gus, standing).status() == 201
  })
}

test "an entry's edits are listed in order, for its sender and for an agent" {
  with_entry("Rosa", (ann, gus, entry) => {
    other = add_recipient(ann, named("Rosa"))
    first = edit_to(ann, entry, named("Roza")).int_at("id")
    expect edit_to(ann, other, named("Rosalía")).status() == 201
    third = edit_to(ann, entry, named("Rosalía")).int_at("id")
    expect withdraw_edit(ann, third, `{"x": 1}`).status() == 200

    path = "/edits?recipient_id={entry}"
    for client in [ann, gus] {
      expect ids_in(client.get(path)) == [first, third]
      expect ids_in(client.get("{path}&status=withdrawn")) == [third]
    }

    expect ids_in(add_sender("bo").get(path)).is_empty()
  })
}
