import json
import keys
import server/scenarios
import ./scenes {
  act, add_instruction, ids_in, named, refusal, release_run, status_and_details, with_entry,
}

with scenarios, Keys, keys.KeyChecks = scenes.test_keys()

test "an agent releases a pickup, and records its collection once" {
  with_entry("Rosa", (ann, gus, entry) => {
    id = add_instruction(ann, entry, "once")
    expect refusal(act(gus, id, "collect")) == "wrong_status"
    expect refusal(release_run(gus, id)) == "not_standing"
    expect act(ann, id, "release").status() == 403
    expect act(gus, id, "release").text_at("status") == "released"

    expect refusal(act(ann, id, "cancel")) == "wrong_status"
    expect act(ann, id, "collect").status() == 403
    expect act(gus, id, "collect").status() == 200
    expect refusal(act(gus, id, "collect")) == "wrong_status"
    expect status_and_details(ann, id) == ("collected", named("Rosa"))
  })
}

test "a release and a collection ignore the version that they're sent, but an amendment doesn't" {
  with_entry("Rosa", (ann, gus, entry) => {
    (first, second) = (add_instruction(ann, entry, "once"), add_instruction(ann, entry, "once"))
    released = act(gus, first, "release", `{"version": 99}`)
    expect released.status() == 200 and released.int_at("version") == 2

    eva = named("Eva/Soto")
    amendment = json.object().put("version", 2).put("details", eva).put("reason", "card").finish()
    expect act(gus, first, "amend", amendment).int_at("version") == 3
    expect refusal(act(gus, first, "amend", amendment)) == "stale_version"

    path = "/instructions?recipient_id={entry}"
    expect ids_in(gus.get("{path}&differs_from_entry=true")) == [first]
    expect ids_in(gus.get("{path}&differs_from_entry=false")) == [first, second]

    expect act(gus, first, "collect", `{"version": 2}`).status() == 200
    expect status_and_details(ann, first) == ("collected", eva)
  })
}
