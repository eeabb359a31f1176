// A sender edits an entry, and its instructions are updated, paused or detached. A doubtful edit
// waits for an agent instead.
import error
import json { Json }
import sql { Row }
import server/db { Page, Tx }
import server/http { Created }
import server/owned
import server/row
import server/row_ids { Id }
import server/verbs { Verbs }
import ./access { Book, Edits, Sender, Viewer }
import ./classify
import ./details { Details, NewDetails }
import ./instructions
import ./lifecycle { EditClass, Effect }
import ./recipients { Recipient }

pub fn add_routes(edit router: http.Router<Text>) {
  router.change("POST /recipients/:id/edits", submit)
  router.read("GET /edits", list)
}

pub type EditStatus = applied | in_review | withdrawn
pub EditStatus is Json
pub EditStatus is Row

pub data Edit {
  id: Id<Edits>,
  sender_id: Int,
  recipient_id: Int,
  status: EditStatus,
  class: EditClass?,  // Only an edit that was applied has one.
  before: json.AsText<Details>,
  after: json.AsText<Details>,
  reviewer_id: Int?,
  created_at: Moment,
}

pub Edit is Json { writes_null = true }
pub Edit is Row

pub Edit is row_ids.Searchable {
  skip before
  skip after
}

pub data NewEdit is Json { version: Int, details: NewDetails }

fn submit(sender: Sender, edit tx: Tx, id: Int, new: NewEdit) -> Created<Edit> {
  // An edit that's accepted is applied, unless it's doubtful.
  claim if succeeds { classify.classify returned none or apply returned _ }

  // It can reach no other sender's rows.
  claim never uses http.owner_for
  claim never uses owned.Whole.for_staff

  book = sender.book()
  recipient = recipients.find_at_version(edit tx, book, id, new.version)
  recipients.check_not_in_review(edit tx, book, id)
  proposed = new.details.stored()
  if proposed == recipient.details.value {
    fail error.conflict("the entry already has those details", code: "no_change")
  }

  class = classify.classify(recipient.details.value, recipient.baseline_name.value, proposed)
  status: EditStatus = if class is none { :in_review } else { :applied }
  submitted = row.required(tx.execute_one<Edit>("""
    insert into {book.writable_edits()} (recipient_id, status, class, before, after)
    values ({id}, {status}, {class}, {recipient.details}, {json.AsText(proposed)})
    returning *
    """))
  if class is some(decided) { apply(edit tx, book, recipient, submitted, decided) }
  Created(submitted)
}

data EditEffect is Row { edit_id: Int, instruction_id: Int, effect: Effect }

// Gives the entry its new details, and passes the edit on to each of its open instructions.
pub fn apply(edit tx: Tx, book: Book, recipient: Recipient, change: Edit, class: EditClass) {
  // It leaves out none of the instructions that it finds, and tells each the same.
  spec event = lifecycle.Event.entry_edited(class, change.after.value.name)
  claim before instructions.advance(_, _, _, told) { told == event }
  claim if succeeds {
    any instructions.open_for(_, _, entry_id) returned found {
      entry_id == change.recipient_id
        and every instruction in found { instructions.advance(_, _, instruction, _) returned _ }
    }
  }

  name = change.after.value.name
  is_new_baseline = class is :different_person or change.reviewer_id is not none
  tx.save(book.writable_recipients(), recipient, Recipient {
    ..recipient,
    version: recipient.version + 1,
    details: change.after,
    baseline_name: if is_new_baseline { json.AsText(name) } else { recipient.baseline_name },
  })

  open = instructions.open_for(edit tx, book.instructions(), change.recipient_id)
  for at, instruction in open {
    invariant every done in open[..at] { instructions.advance(_, _, done, _) returned _ }

    _ = instructions.advance(edit tx, book, instruction, :entry_edited(class, name))
  }

  _ = tx.insert_all(
    book.writable_effects(),
    open.map(instruction => EditEffect {
      edit_id: change.id.value,
      instruction_id: instruction.id.value,
      effect: lifecycle.effect(instruction.status, class),
    }),
  )
}

data Filter is http.Query { recipient_id: Int? = none, status: EditStatus? = none }

fn list(viewer: Viewer, filter: Filter, paging: owned.Wanted<100>) -> Page<Edit> {
  var rows = access.visible_edits(viewer)
  if filter.recipient_id is some(id) { rows = rows.where("recipient_id = {id}") }
  if filter.status is some(status) { rows = rows.where("status = {status}") }
  db.page<Edit>(rows, "id", paging.page())
}
