// A sender sends a collected pickup again, as a new pickup for the same entry.
import error
import json { Json }
import server/db { Tx }
import server/http { Created }
import server/row
import server/verbs { Verbs }
import ./access { Book, Sender }
import ./instructions { Cents, Instruction }
import ./lifecycle { EditClass, Status }
import ./quotas
import ./recipients { Recipient }

pub fn add_routes(edit router: http.Router<Text>) {
  router.change("POST /instructions/:id/repeat", repeat)
}

// A null is refused, since it may stand for an amount that a client failed to read.
data NewRepeat { amount_cents: Cents? = none }
NewRepeat is Json { null_is_none = false }

fn repeat(sender: Sender, edit tx: Tx, id: Int, new: NewRepeat) -> Created<Instruction> {
  // It writes nothing but one new pickup, for the amount that was sent or else the old one's.
  claim never uses db.Db.write except [insert]
  claim insert.calls.size <= 1
  claim before insert(_, _, repeated, _, _, amount_cents) {
    amount_cents == (new.amount_cents else repeated.amount_cents)
  }

  book = sender.book()
  pickup = error.found(tx.find<Instruction>(book.instructions(), id))
  if pickup.status is not :collected {
    fail instructions.refusal_error(:wrong_status(pickup.status))
  }

  entry_id = pickup.recipient_id else fail different_person()
  entry = tx.find<Recipient>(book.recipients(), entry_id)
    else fail error.conflict("the pickup's entry has been removed", code: "entry_removed")
  recipients.check_not_in_review(edit tx, book, entry_id)
  quotas.check_room_for_instruction(edit tx, book, entry_id)
  status = first_status(missed_edits(edit tx, book, pickup, entry))
  Created(insert(edit tx, book, pickup, entry, status, new.amount_cents else pickup.amount_cents))
}

// The sender doesn't say which details they saw, so a repeat fares as the old pickup would have if
// it had still been waiting. Fails with 409 if that would have been detached.
fn first_status(missed: [EditClass]) -> Status {
  claim succeeds == not missed.has(:different_person)
  claim if succeeds {
    result == if missed.has(:new_destination) { :paused } else { :active }
  }

  if missed.has(:different_person) { fail different_person() }
  if missed.has(:new_destination) { :paused } else { :active }
}

// Returns the classes of the entry's edits since the pickup was released, which it didn't follow.
//
// Each applied edit adds 1 to the entry's version, so `later` has those since the pickup was added.
// The first that it missed is the one after the last that it followed, or else the first that kept
// it as it was, or else the first from the details that it was released with. An older build saved
// no version, so for its pickups that last guess may count too many edits, but never too few.
fn missed_edits(edit tx: Tx, book: Book, pickup: Instruction, entry: Recipient) -> List<EditClass> {
  tx.all<EditClass>("""
    with pickup as (
      select recipient_version, coalesce((
        select before from {book.amendments()}
        where amendment.instruction_id = {pickup.id} order by amendment.version limit 1),
        details) as released_with
      from {book.instructions()} where id = {pickup.id}
    ), later as (
      select id, class, before, (
        select effect from {book.effects()}
        where edit_effect.edit_id = recipient_edit.id and edit_effect.instruction_id = {pickup.id})
      from {book.edits()} where recipient_id = {entry.id} and status = 'applied'
      order by id desc limit {entry.version} - (select coalesce(recipient_version, 1) from pickup)
    )
    select distinct class from later where id >= (
      select coalesce(
        max(id) filter (where effect <> 'kept') + 1,
        min(id) filter (where effect = 'kept'),
        min(id) filter (where before = released_with))
      from later, pickup)
    """)
}

fn different_person() -> error.Error {
  error.conflict("the entry now names someone else", code: "different_person")
}

fn insert(
  edit tx: Tx,
  book: Book,
  repeated: Instruction,
  entry: Recipient,
  status: Status,
  amount_cents: Int,
) -> Instruction {
  row.required(tx.execute_one<Instruction>("""
    insert into {book.writable_instructions()}
      (recipient_id, recipient_version, schedule, amount_cents, status, details, repeat_of)
    values ({entry.id}, {entry.version}, 'once', {amount_cents}, {status}, {entry.details},
      {repeated.id})
    returning *
    """))
}
