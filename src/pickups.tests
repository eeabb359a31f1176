import keys
import tasks
import server/scenarios
import ./scenes {
  act, add_agent, add_instruction, add_recipient, add_sender, relative, release_run,
  status_and_details, with_server,
}

with scenarios, Keys, keys.KeyChecks = scenes.test_keys()

test "an agent releases a pickup, and records its collection once" {
  with_server(() => {
    (ann, gus) = (add_sender("ann"), add_agent("gus"))
    id = add_instruction(ann, add_recipient(ann, relative("Rosa")), "once")
    expect act(gus, id, "collect").text_at("code") == "wrong_status"
    expect release_run(gus, id).text_at("code") == "not_standing"
    expect act(ann, id, "release").status() == 403
    expect act(gus, id, "release").text_at("status") == "released"

    expect act(ann, id, "cancel").text_at("code") == "wrong_status"
    expect act(ann, id, "collect").status() == 403
    expect act(gus, id, "collect").status() == 200
    expect act(gus, id, "collect").status() == 409
    expect status_and_details(ann, id) == ("collected", relative("Rosa"))
  })
}

test "a standing instruction has one run for each day, unless that's canceled" {
  with_server(() => {
    (ann, gus) = (add_sender("ann"), add_agent("gus"))
    standing = add_instruction(ann, add_recipient(ann, relative("Rosa")), "weekly")
    expect act(gus, standing, "release").text_at("code") == "is_standing"
    expect release_run(ann, standing).status() == 403

    run = release_run(gus, standing)
    expect run.int_at("standing_id") == standing and run.int_at("amount_cents") == 20_000
    expect status_and_details(ann, run.int_at("id")) == ("released", relative("Rosa"))
    expect status_and_details(ann, standing) == ("active", relative("Rosa"))

    expect release_run(gus, standing).text_at("code") == "already_released"
    expect release_run(gus, standing, "2027-03-08").status() == 201
    expect act(gus, run.int_at("id"), "cancel").status() == 200
    expect release_run(gus, standing).status() == 201
  })
}

test "a run's day has to be a real one" {
  with_server(() => {
    (ann, gus) = (add_sender("ann"), add_agent("gus"))
    standing = add_instruction(ann, add_recipient(ann, relative("Rosa")), "weekly")
    for day in ["2027-02-30", "0000-01-01", "soon"] {
      expect release_run(gus, standing, day).status() == 400
    }

    expect release_run(gus, standing, "9999-12-31").text_at("due_on") == "9999-12-31"
  })
}

test "when two agents release the same run at once, only one does" {
  with_server(() => {
    (ann, agents) = (add_sender("ann"), [add_agent("gus"), add_agent("hal")])
    standing = add_instruction(ann, add_recipient(ann, relative("Rosa")), "weekly")
    statuses = tasks.map_index(2, i => release_run(agents[i], standing).status())
    expect statuses.sorted() == [201, 409]
  })
}
