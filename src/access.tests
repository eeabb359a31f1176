import keys
import server/scenarios
import ./scenes { act, add_instruction, ids_in, named, save_recipient, with_entry }

with scenarios, Keys, keys.KeyChecks = scenes.test_keys()

test "a sender who has sent 2,000 writes this hour can still read and cancel" {
  set_time_limit(120s)
  with_entry("Rosa", (ann, _, entry) => {
    pickup = add_instruction(ann, entry, "once")

    // The entry and the pickup were her first two.
    for _ in 3..=2000 { expect ann.delete("/recipients/0").status() == 404 }
    expect save_recipient(ann, named("Eva")).status() == 429
    expect ids_in(ann.get("/recipients")) == [entry]
    expect act(ann, pickup, "cancel").status() == 200
  })
}
