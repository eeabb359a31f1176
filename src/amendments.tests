import keys
import tasks
import server/scenarios
import ./scenes {
  act, add_agent, add_instruction, add_recipient, add_sender, amend_to, details_in, named, refusal,
  status_and_details, with_server,
}

with scenarios, Keys, keys.KeyChecks = scenes.test_keys()

test "an agent amends a released pickup and nothing else, and the sender can see who did" {
  with_server(() => {
    (ann, bo, gus) = (add_sender("ann"), add_sender("bo"), add_agent("gus"))
    entry = add_recipient(ann, named("Rosio"))
    id = add_instruction(ann, entry, "once")
    expect refusal(amend_to(gus, id, named("Rocío"))) == "wrong_status"

    _ = act(gus, id, "release")
    expect amend_to(ann, id, named("Rocío")).status() == 403
    expect refusal(amend_to(gus, id, named("Rosio"))) == "no_change"
    expect amend_to(gus, id, named("Rocío")).status() == 200
    expect status_and_details(ann, id) == ("released", named("Rocío"))
    expect details_in(ann.get("/recipients/{entry}")) == named("Rosio")

    history = ann.get("/instructions/{id}/amendments")
    expect history.int_at("items.size") == 1 and history.int_at("items.0.agent_id") == 4
    expect history.text_at("items.0.reason") == "as on her card"
    expect details_in(history, "items.0.before") == named("Rosio")
    expect details_in(history, "items.0.after") == named("Rocío")
    expect bo.get("/instructions/{id}/amendments").status() == 404

    _ = act(gus, id, "collect")
    expect refusal(amend_to(gus, id, named("Rosio"))) == "wrong_status"
  })
}

test "when two agents amend the same version at once, only one does" {
  with_server(() => {
    (ann, agents) = (add_sender("ann"), [add_agent("gus"), add_agent("hal")])
    id = add_instruction(ann, add_recipient(ann, named("Rosa")), "once")
    version = act(agents[0], id, "release").int_at("version")
    wanted = [named("Rosa María"), named("Rosa Elena")]
    statuses = tasks.map_index(2, i => {
      body = json.object().put("version", version).put("details", wanted[i]).put("reason", "card")
      agents[i].post("/instructions/{id}/amend", body.finish()).status()
    })

    expect statuses.sorted() == [200, 409]
    expect status_and_details(ann, id).1 == wanted[if statuses[0] == 200 { 0 } else { 1 }]
  })
}
