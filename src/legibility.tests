// Tests that no request saves a destination or a reason that's blank to the eye.
import json
import keys
import server/scenarios { Reply, TestClient }
import ./details { Destination, Details }
import ./scenes {
  Family, add_recipient, add_sender, edit_to, relative, set_up_family, status_and_details,
  with_server,
}

with scenarios, Keys, keys.KeyChecks = scenes.test_keys()

fn rosa_at(destination: Destination) -> Details { Details { ..relative("Rosa"), destination } }

fn save(sender: TestClient, saved: Details) -> Reply {
  sender.post("/recipients", json.object().put("details", saved).finish())
}

fn amend(agent: TestClient, pickup_id: Int, amended: Details, reason: Str) -> Reply {
  body = json.object()
    .put("version", agent.get("/instructions/{pickup_id}").int_at("version"))
    .put("details", amended)
    .put("reason", reason)
  agent.post("/instructions/{pickup_id}/amend", body.finish())
}

fn refused_field(reply: Reply) -> Text? {
  if reply.status() == 400 { reply.text_at("field") } else { none }
}

test "an entry can't be given a destination that's blank to the eye" {
  (blank, field) = each(
    (Destination.pickup_location("\u{3164}"), "details.destination.pickup_location"),
    (Destination.deposit_reference("-"), "details.destination.deposit_reference"),
  )
  with_server(() => {
    ann = add_sender("ann")
    rosa = add_recipient(ann, relative("Rosa"))
    expect refused_field(edit_to(ann, rosa, rosa_at(blank))) == field
    expect ann.get("/recipients/{rosa}").int_at("version") == 1
    expect refused_field(save(ann, rosa_at(blank))) == field
    expect ann.get("/recipients").int_at("items.size") == 1

    moved = edit_to(ann, rosa, relative("Rosa", "Ñuu 7"))
    expect moved.status() == 201 and moved.text_at("class") == "new_destination"
  })
}

test "an amendment can't have a reason that's blank to the eye" {
  with_server(() => {
    Family { gus, released, .. } = set_up_family()
    expect refused_field(amend(gus, released, relative("Roza"), "\u{3164}")) == "reason"
    expect status_and_details(gus, released) == ("released", relative("Rosa"))
    expect gus.get("/instructions/{released}/amendments").int_at("items.size") == 0
    expect amend(gus, released, relative("Roza"), "ID").status() == 200
  })
}
