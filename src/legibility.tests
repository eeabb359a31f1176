// Tests that no request saves a destination or a reason that's blank to the eye.
import keys
import sql
import server/scenarios { Reply, TestClient }
import ./details { Destination, Details, Label }
import ./scenes {
  OneOfEach, act, add_instruction, add_one_of_each, amend_to, confirm_at, details_in, edit_to,
  give_verdict, named, old_entry, refused_field, release_run, save_recipient, status_and_details,
  with_entry, with_old_rows,
}

with scenarios, Keys, keys.KeyChecks = scenes.test_keys()

fn rosa_at(destination: Destination) -> Details { Details { ..named("Rosa"), destination } }

test "an entry can't be given a destination that's blank to the eye" {
  (blank, field) = each(
    (Destination.pickup_location("\u{3164}"), "details.destination.pickup_location"),
    (Destination.deposit_reference("-"), "details.destination.deposit_reference"),
  )
  with_entry("Rosa", (ann, _, entry) => {
    expect refused_field(edit_to(ann, entry, rosa_at(blank))) == field
    expect ann.get("/recipients/{entry}").int_at("version") == 1
    expect refused_field(save_recipient(ann, rosa_at(blank))) == field
    expect ann.get("/recipients").int_at("items.size") == 1

    moved = edit_to(ann, entry, named("Rosa", at: "Ñuu 7"))
    expect moved.status() == 201 and moved.text_at("class") == "new_destination"
  })
}

test "an amendment can't have a reason that's blank to the eye" {
  with_entry("Rosa", (ann, gus, entry) => {
    OneOfEach { released, .. } = add_one_of_each(ann, gus, entry)
    expect refused_field(amend_to(gus, released, named("Roza"), "\u{3164}")) == "reason"
    expect status_and_details(gus, released) == ("released", named("Rosa"))
    expect gus.get("/instructions/{released}/amendments").int_at("items.size") == 0
    expect amend_to(gus, released, named("Roza"), "ID").status() == 200
  })
}

const legible: Str = "ABCDEFGHIJKLMNOPQRSTUVWXYZabcdefghijklmnopqrstuvwxyz0123456789"

// Sends each text in every field that takes a destination or a reason.
fn try_everywhere(texts: [Label]) {
  with_entry("Rosa", (ann, gus, entry) => {
    OneOfEach { released, .. } = add_one_of_each(ann, gus, entry)
    for at, text in texts {
      is_legible = text.chars.any(c => legible.contains("{c}"))
      for (destination, field) in [
        (Destination.pickup_location(text), "details.destination.pickup_location"),
        (Destination.deposit_reference(text), "details.destination.deposit_reference"),
      ] {
        sent = rosa_at(destination)
        for (reply, path) in [
          (save_recipient(ann, sent), "details"),
          (edit_to(ann, entry, sent), "after"),
          (amend_to(gus, released, sent, "card"), "details"),
        ] {
          expect if is_legible {
            details_in(reply, path) == sent
          } else {
            refused_field(reply) == field
          }
        }
      }

      amended = amend_to(gus, released, named("Rosa", at: "Silao {at}"), text)
      expect if is_legible { amended.status() == 200 } else { refused_field(amended) == "reason" }
    }
  })
}

test "a destination or a reason is accepted exactly when it has a plain letter or digit" {
  // Each end of a range with what's beside it, then blanks, and other letters and digits.
  texts: List<Label> = [
    "/",
    "0",
    "9",
    ":",
    "@",
    "A",
    "Z",
    "[",
    "`",
    "a",
    "z",
    "\{",
    "_",
    ". -",
    "\u{3164}",
    "\u{2800}",
    "\u{fe0f}",
    "\u{115f}\u{1160}",
    "\u{ffa0}",
    "Ñ",
    "é",
    "Ａ",
    "٣",
    "\u{212a}",
    "東京",
    "🏦",
    "🏦 7",
    "\u{3164}x\u{3164}",
  ]
  try_everywhere(texts)
}

test "any line is accepted or refused by the same rule" (text: Label) { try_everywhere([text]) }

// Rosa has a pickup that's released, one that's active and a paused standing instruction. Eva has
// an edit in review, to Eva María at another such destination.
const blank_rows: List<Sql> = [
  old_entry(named("Rosa", at: "-")),
  old_entry(named("Eva", at: "-")),
  """
    insert into instruction (sender_id, recipient_id, schedule, amount_cents, status, details)
    select 2, id, schedule, 500, 'active', details
    from recipient, unnest(array['once', 'once', 'weekly']) schedule where id = 1
    """,
  "update instruction set status = 'released' where id = 1",
  "update instruction set status = 'paused' where id = 3",
  """
    insert into amendment (sender_id, instruction_id, version, agent_id, reason, before, after)
    select 2, id, version, 3, '\u{3164}', details, details from instruction where id = 1
    """,
  """
    insert into recipient_edit (sender_id, recipient_id, status, before, after)
    select 2, id, 'in_review', details, jsonb_set(
      jsonb_set(details, '\{name,given_names}', '"Eva María"'),
      '\{destination,pickup_location}', '"\u{2800}"')
    from recipient where id = 2
    """,
]

test "blank text that an older build saved can be read, used and put right" {
  with_old_rows(:without_calendars, blank_rows, (ann, gus) => {
    blank = named("Rosa", at: "-")
    for client in [ann, gus] {
      expect details_in(client.get("/recipients"), "items.0.details") == blank
      expect details_in(client.get("/instructions"), "items.0.details") == blank
      expect details_in(client.get("/edits"), "items.0.after") == named("Eva María", at: "\u{2800}")
      expect client.get("/instructions/1/amendments").text_at("items.0.reason") == "\u{3164}"
    }

    expect details_in(act(gus, 2, "release")) == blank
    expect act(gus, 2, "collect").status() == 200
    expect confirm_at(ann, 3, "-").text_at("status") == "active"
    expect details_in(release_run(gus, 3)) == blank
    expect status_and_details(ann, add_instruction(ann, 1, "once")) == ("active", blank)
    expect give_verdict(gus, 1, "same_person").text_at("class") == "new_destination"

    // An edit or an amendment can't keep it, even if it only fixes the name.
    expect edit_to(ann, 1, named("Roza", at: "-")).status() == 400
    expect amend_to(gus, 1, named("Roza", at: "-"), "ID").status() == 400

    edited = edit_to(ann, 1, named("Rosa"))
    expect edited.text_at("class") == "new_destination"
    expect details_in(ann.get("/edits/{edited.int_at("id")}"), "before") == blank
    expect confirm_at(ann, 3, "Elektra León").status() == 200
    expect details_in(amend_to(gus, 1, named("Rosa"), "ID")) == named("Rosa")
  })
}
