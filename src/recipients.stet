// The entries in a sender's book. Two senders who save the same relative have an entry each.
import error
import json { Json }
import sql { Row }
import server/db { Page, Tx }
import server/http { Created }
import server/owned
import server/row
import server/row_ids { Id }
import server/verbs { Verbs }
import ./access { Book, Recipients, Sender, Viewer }
import ./details { Details, Name, NewDetails }
import ./quotas

pub fn add_routes(edit router: http.Router<Text>) {
  router.change("POST /recipients", add)
  router.read("GET /recipients", list)
  router.read("GET /recipients/:id", show)
}

pub data Recipient {
  id: Id<Recipients>,
  sender_id: Int,
  version: Int,  // This goes up whenever the details change.
  details: json.AsText<Details>,
  baseline_name: json.AsText<Name>,  // as this person was first saved, or as an agent last accepted
}

pub Recipient is Json
pub Recipient is Row

pub Recipient is row_ids.Searchable {
  skip details
  skip baseline_name
}

data NewRecipient is Json { details: NewDetails }

fn add(sender: Sender, edit tx: Tx, new: NewRecipient) -> Created<Recipient> {
  book = sender.book()
  quotas.check_room_for_entry(edit tx, book)
  Created(row.required(tx.execute_one<Recipient>("""
    insert into {book.writable_recipients()} (details, baseline_name)
    values ({json.AsText(new.details.stored())}, {json.AsText(new.details.name)})
    returning *
    """)))
}

data Filter is http.Query { sender_id: Int? = none }

fn list(viewer: Viewer, filter: Filter, paging: owned.Wanted<100>) -> Page<Recipient> {
  var rows = access.visible_recipients(viewer)
  if filter.sender_id is some(sender_id) { rows = rows.where("sender_id = {sender_id}") }
  db.page<Recipient>(rows, "id", paging.page())
}

fn show(viewer: Viewer, id: Int) -> Recipient {
  error.found(db.find<Recipient>(access.visible_recipients(viewer), id))
}

// Fails with 409 if the entry has changed since the sender saw it.
pub fn find_at_version(edit tx: Tx, book: Book, id: Int, version: Int) -> Recipient {
  recipient = error.found(tx.find<Recipient>(book.recipients(), id))
  if recipient.version != version {
    fail error.conflict("the entry has changed since you read it", code: "stale_version")
  }

  recipient
}

pub fn is_in_review(edit tx: Tx, book: Book, id: Int) -> Bool {
  tx.one<Int>("select id from {book.edits()} where recipient_id = {id} and status = 'in_review'")
    is not none
}

pub fn check_not_in_review(edit tx: Tx, book: Book, id: Int) {
  if is_in_review(edit tx, book, id) { fail edit_in_review() }
}

pub fn edit_in_review() -> error.Error {
  error.conflict("an edit of the entry is waiting for an agent", code: "edit_in_review")
}
