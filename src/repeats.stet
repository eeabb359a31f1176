// A sender sends a collected pickup again, as a new pickup for the same entry.
import error
import json { Json }
import sql { Row }
import server/db { Tx }
import server/http { Created }
import server/row
import server/verbs { Verbs }
import ./access { Book, Sender }
import ./details { Details }
import ./instructions { Cents, Instruction }
import ./lifecycle { EditClass, Effect, Status }
import ./quotas
import ./recipients { Recipient }

pub fn add_routes(edit router: http.Router<Text>) {
  router.change("POST /instructions/:id/repeat", repeat)
}

// A null is refused, since it may stand for an amount that a client failed to read.
data NewRepeat { amount_cents: Cents? = none }
NewRepeat is Json { null_is_none = false }

fn repeat(sender: Sender, edit tx: Tx, id: Int, new: NewRepeat) -> Created<Instruction> {
  // It writes nothing but one new pickup, for the amount that was sent or else the old one's.
  claim never uses db.Db.write except [insert]
  claim insert.calls.size <= 1
  claim before insert(_, _, repeated, _, _, amount_cents) {
    amount_cents == (new.amount_cents else repeated.amount_cents)
  }

  book = sender.book()
  pickup = error.found(tx.find<Instruction>(book.instructions(), id))
  if pickup.status is not :collected {
    fail instructions.refusal_error(:wrong_status(pickup.status))
  }

  entry_id = pickup.recipient_id else fail different_person()
  entry = tx.find<Recipient>(book.recipients(), entry_id)
    else fail error.conflict("the pickup's entry has been removed", code: "entry_removed")
  recipients.check_not_in_review(edit tx, book, entry_id)
  quotas.check_room_for_instruction(edit tx, book, entry_id)
  status = first_status(missed_edits(edit tx, book, pickup, entry))
  Created(insert(edit tx, book, pickup, entry, status, new.amount_cents else pickup.amount_cents))
}

// The sender doesn't say which details they saw, so a repeat fares as the old pickup would have if
// it had still been waiting. Fails with 409 if that would have been detached.
fn first_status(missed: [EditClass]) -> Status {
  claim succeeds == not missed.has(:different_person)
  claim if succeeds {
    result == if missed.has(:new_destination) { :paused } else { :active }
  }

  if missed.has(:different_person) { fail different_person() }
  if missed.has(:new_destination) { :paused } else { :active }
}

fn different_person() -> error.Error {
  error.conflict("the entry now names someone else", code: "different_person")
}

fn insert(
  edit tx: Tx,
  book: Book,
  repeated: Instruction,
  entry: Recipient,
  status: Status,
  amount_cents: Int,
) -> Instruction {
  row.required(tx.execute_one<Instruction>("""
    insert into {book.writable_instructions()}
      (recipient_id, recipient_version, schedule, amount_cents, status, details, repeat_of)
    values ({entry.id}, {entry.version}, 'once', {amount_cents}, {status}, {entry.details},
      {repeated.id})
    returning *
    """))
}

// ## The edits that a pickup missed

// Returns the classes of the entry's edits since the pickup was released.
fn missed_edits(edit tx: Tx, book: Book, pickup: Instruction, entry: Recipient) -> List<EditClass> {
  history = applied_edits(book, pickup, entry)
  added_at = version_when_added(edit tx, book, pickup)
    else return guess_missed_edits(edit tx, book, pickup, history)

  // Each applied edit adds 1 to the entry's version.
  count = entry.version - added_at
  tx.all<EditClass>("""
    select distinct class
    from (select * from {history} applied order by id desc limit {count}) later
    where {not_followed}
    """)
}

// An edit of a pickup's entry, with its effect on that pickup.
data AppliedEdit is Row {
  id: Int,
  class: EditClass,
  before: json.AsText<Details>,
  effect: Effect?,  // This is none if the pickup wasn't added yet, or was already collected.
}

fn applied_edits(book: Book, pickup: Instruction, entry: Recipient) -> sql.Rows<AppliedEdit> {
  """
    select id, class, before, (
      select effect from {book.effects()}
      where edit_effect.edit_id = recipient_edit.id and edit_effect.instruction_id = {pickup.id})
    from {book.edits()} where recipient_id = {entry.id} and status = 'applied'
    """
}

// A pickup follows every edit until it's released. After that it's kept as it is.
const not_followed: Sql = "coalesce(effect, 'kept') = 'kept'"

// Returns the version that the pickup's entry had then, or none if an older build added it.
fn version_when_added(edit tx: Tx, book: Book, pickup: Instruction) -> Int? {
  tx.one<Int>("""
    select recipient_version from {book.instructions()}
    where id = {pickup.id} and recipient_version is not null
    """)
}

// ## An older build's pickups

// The pickup was added just before the first edit that had an effect on it. If none did, it's taken
// to be from the first time that the entry had the details that it was released with. That may
// count too many edits, but never too few.
fn guess_missed_edits(
  edit tx: Tx,
  book: Book,
  pickup: Instruction,
  history: sql.Rows<AppliedEdit>,
) -> List<EditClass> {
  released_with = unamended_details(book, pickup)
  tx.all<EditClass>("""
    with history as (select * from {history} applied)
    select distinct class from history
    where {not_followed} and id >= coalesce(
      (select min(id) from history where effect is not null),
      (select min(id) from history where before = (select details from {released_with} pickup)))
    """)
}

data Unamended is Row { details: json.AsText<Details> }

fn unamended_details(book: Book, pickup: Instruction) -> sql.Rows<Unamended> {
  """
    select coalesce((
      select before from {book.amendments()}
      where amendment.instruction_id = {pickup.id} order by amendment.version limit 1),
      details) as details
    from {book.instructions()} where id = {pickup.id}
    """
}
