// Postgres can't store every day or text that JSON can carry, and its refusal names no field. So
// these send the odd ones to each field that takes one.
import json
import keys
import server/scenarios { Reply }
import ./scenes {
  add_instruction, admin, amend_to, instruct, named, release_run, skip_run, with_entry,
}

with scenarios, Keys, keys.KeyChecks = scenes.test_keys()

fn expect_named_if_refused(reply: Reply, field: Str) {
  expect reply.status() < 500
  if reply.status() == 400 { expect reply.text_at("field") == field }
}

test "a day that's refused has its field named" {
  with_entry("Mario", (ann, gus, entry) => {
    standing = add_instruction(ann, entry, "weekly")
    for year in ["0000", "0001", "1582", "1969", "2027", "9999", "10000", "-0001"] {
      for day in ["01-01", "02-29", "02-30", "10-10", "12-31"].map(rest => "{year}-{rest}") {
        expect_named_if_refused(release_run(gus, standing, day), "due_on")
        expect_named_if_refused(skip_run(ann, standing, day), "due_on")
        expect_named_if_refused(instruct(ann, entry, "weekly", day), "starts_on")
      }
    }
  })
}

test "a text that's refused has its field named" {
  with_entry("Mario", (ann, gus, entry) => {
    standing = add_instruction(ann, entry, "weekly")
    pickup = release_run(gus, standing).int_at("id")
    for odd in "\u{0}\u{1}\n\u{7f}\u{85}\u{feff}\u{ffff}\u{10ffff}".chars {
      text = json.quote("a{odd}")
      account = admin().post("/accounts", "\{\"name\":{text},\"role\":\"sender\"}")
      expect_named_if_refused(account, "name")

      saved = json.object().put("details", named("Mario", at: "Silao")).finish()
      for (value, field) in [
        ("Mario", "name.given_names"),
        ("Silao", "destination.pickup_location"),
      ] {
        added = ann.post("/recipients", saved.replace(json.quote(value), text))
        expect_named_if_refused(added, "details.{field}")
      }

      amended = amend_to(gus, pickup, named("Mario", at: "Silao {Int(odd)}"), reason: "a{odd}")
      expect_named_if_refused(amended, "reason")
    }
  })
}
