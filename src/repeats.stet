// A sender sends a collected pickup again, as a new pickup for the same entry.
import error
import json { Json }
import server/db { Tx }
import server/http { Created }
import server/row
import server/verbs { Verbs }
import ./access { Book, Sender }
import ./instructions { Cents, Instruction }
import ./quotas
import ./recipients { Recipient }

pub fn add_routes(edit router: http.Router<Text>) {
  router.change("POST /instructions/:id/repeat", repeat)
}

// A null is refused, since it may stand for an amount that a client failed to read.
data NewRepeat { amount_cents: Cents? = none }
NewRepeat is Json { null_is_none = false }

fn repeat(sender: Sender, edit tx: Tx, id: Int, new: NewRepeat) -> Created<Instruction> {
  book = sender.book()
  pickup = error.found(tx.find<Instruction>(book.instructions(), id))
  if pickup.status is not :collected {
    fail instructions.refusal_error(:wrong_status(pickup.status))
  }

  entry_id = pickup.recipient_id else fail different_person()
  entry = tx.find<Recipient>(book.recipients(), entry_id)
    else fail error.conflict("the pickup's entry has been removed", code: "entry_removed")
  if recipients.is_in_review(edit tx, book, entry_id) { fail recipients.edit_in_review() }
  quotas.check_room_for_instruction(edit tx, book, entry_id)
  Created(insert(edit tx, book, pickup, entry, new.amount_cents else pickup.amount_cents))
}

fn different_person() -> error.Error {
  error.conflict("the entry now names someone else", code: "different_person")
}

fn insert(
  edit tx: Tx,
  book: Book,
  repeated: Instruction,
  entry: Recipient,
  amount_cents: Int,
) -> Instruction {
  row.required(tx.execute_one<Instruction>("""
    insert into {book.writable_instructions()}
      (recipient_id, schedule, amount_cents, status, details, repeat_of)
    values ({entry.id}, 'once', {amount_cents}, 'active', {entry.details}, {repeated.id})
    returning *
    """))
}
