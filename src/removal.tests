import keys
import server/scenarios
import ./scenes {
  OneOfEach, act, add_one_of_each, add_sender, confirm_at, edit_to, named, refusal,
  status_and_details, with_entry, withdraw_edit,
}

with scenarios, Keys, keys.KeyChecks = scenes.test_keys()

test "an entry can be removed once nothing is open, and its history stays" {
  with_entry("Rosa", (ann, gus, entry) => {
    OneOfEach { standing, waiting, released } = add_one_of_each(ann, gus, entry)
    path = "/recipients/{entry}"
    expect add_sender("bo").delete(path).status() == 404
    for id in [standing, waiting] { _ = act(ann, id, "cancel") }
    expect refusal(ann.delete(path)) == "in_use"

    _ = act(gus, released, "collect")
    id = edit_to(ann, entry, named("Rosalía")).int_at("id")
    expect refusal(ann.delete(path)) == "edit_in_review"
    _ = withdraw_edit(ann, id)
    expect ann.delete(path).status() == 204

    expect ann.get(path).status() == 404 and ann.delete(path).status() == 404
    expect ann.get("/recipients").int_at("items.size") == 0
    expect ann.get("/edits/{id}").status() == 200
    expect status_and_details(ann, released) == ("collected", named("Rosa"))
    expect refusal(confirm_at(ann, standing, "Silao")) == "wrong_status"
  })
}
