// A sender's standing instructions and pickups.
import error
import json { Json }
import sql { Row }
import time { Date }
import server/db { Page, Tx }
import server/http { Created, Staff }
import server/owned
import server/row
import server/row_ids { Id }
import server/verbs { Verbs }
import ./access { Book, Instructions, Sender, Viewer }
import ./calendar { Calendar }
import ./clock
import ./details { Destination, Details }
import ./lifecycle { Event, Refusal, State, Status }
import ./quotas
import ./recipients { Recipient }

pub fn add_routes(edit router: http.Router<Text>) {
  router.change("POST /instructions", add)
  router.read("GET /instructions", list)
  router.read("GET /instructions/:id", show)
  router.change("POST /instructions/:id/confirm", confirm)
  router.change("POST /instructions/:id/cancel", cancel)
}

// An instruction that's paid once is a pickup, and any other is a standing instruction.
pub type Schedule = once | weekly | biweekly | monthly
pub Schedule is Json
pub Schedule is Row

pub data Instruction {
  id: Id<Instructions>,
  sender_id: Int,
  recipient_id: Int?,  // This is none once the entry names someone else.
  schedule: Schedule,
  starts_on: Date?,  // Every standing instruction has one, and no pickup does.
  amount_cents: Int,
  status: Status,
  version: Int,
  details: json.AsText<Details>,

  // These two are only set on a pickup that's a run of a standing instruction.
  standing_id: Int?,
  due_on: Date?,

  repeat_of: Int?,  // the collected pickup that this one repeats
}

pub Instruction is Json { writes_null = true }
pub Instruction is Row
pub Instruction is row_ids.Searchable { skip details }

pub fn Instruction.state(self) -> State {
  State { status: @status, is_linked: @recipient_id is not none, details: @details.value }
}

pub fn Instruction.has_more_to_release(self) -> Bool { @status is :active | :paused }

pub fn Instruction.check_standing(self) {
  if @schedule is :once {
    fail error.conflict("only a standing instruction has runs", code: "not_standing")
  }
}

pub fn Instruction.calendar(self) -> Calendar {
  Calendar {
    starts_on: @starts_on else panic("a standing instruction has a start"),
    period: match @schedule {
      :once => panic("a pickup has no calendar")
      :weekly => :week
      :biweekly => :two_weeks
      :monthly => :month
    },
  }
}

// Fails with 409 if the event can't happen now.
pub fn Instruction.state_after(self, event: Event) -> State {
  lifecycle.next(@state(), event) catch refusal { fail refusal_error(refusal) }
}

pub fn find_for_agent(edit tx: Tx, agent: Staff<Text>, id: Int) -> (Instruction, Book) {
  instruction = error.found(tx.find<Instruction>(access.all_instructions(agent), id))
  book = access.book_for_agent(agent, instruction.sender_id)
  (instruction, book)
}

// Returns the entry's open instructions, which are those that an edit affects.
pub fn open_for(edit tx: Tx, rows: sql.Rows<Instructions>, recipient_id: Int) -> List<Instruction> {
  tx.all<Instruction>("""
    select * from {rows}
    where recipient_id = {recipient_id} and status in ({lifecycle.open_statuses}) order by id
    """)
}

// The one place where a stored instruction is changed.
pub fn advance(edit tx: Tx, book: Book, before: Instruction, event: Event) -> Instruction {
  // It saves just what `next` works out, and returns that.
  claim if succeeds { result.state() == lifecycle.next(before.state(), event) }
  claim if succeeds {
    result == before or save(before: before, after: result) returned _
  }

  claim before save(_, _, stored, changed) {
    stored == before and changed.state() == lifecycle.next(before.state(), event)
  }

  // An instruction keeps its sender, its amount and its due days, and never moves to another entry.
  claim before save(_, _, _, changed) {
    changed.sender_id == before.sender_id
      and changed.amount_cents == before.amount_cents
      and changed.schedule == before.schedule
      and changed.starts_on == before.starts_on
      and (changed.recipient_id is none or changed.recipient_id == before.recipient_id)
  }

  state = before.state_after(event)
  if state == before.state() { return before }

  after = Instruction {
    ..before,
    recipient_id: if state.is_linked { before.recipient_id } else { none },
    status: state.status,
    version: before.version + 1,
    details: json.AsText(state.details),
  }

  save(edit tx, book, before, after)
  after
}

fn save(edit tx: Tx, book: Book, before: Instruction, after: Instruction) {
  tx.save(book.writable_instructions(), before, after)
}

pub fn refusal_error(refusal: Refusal) -> error.Error {
  match refusal {
    :wrong_status(status) => error.conflict("the instruction is {status}", code: "wrong_status")
    :edit_in_review => recipients.edit_in_review()
    :other_destination =>
      error.conflict("the entry has another destination", code: "other_destination")
  }
}

// The most that every JSON reader can hold exactly.
pub type Cents = Int where 1 <= it < 1 << 53

// The version says which details the sender was looking at, in case the entry has just changed.
data NewInstruction is Json {
  recipient_id: Int,
  recipient_version: Int,
  schedule: Schedule,
  starts_on: Date? = none,
  amount_cents: Cents,
}

const max_days_ahead = 366

// Returns the day on which it's first due, or none for a pickup.
fn NewInstruction.first_day(self, edit tx: Tx) -> Date? {
  if @schedule is :once {
    if @starts_on is not none { fail bad_start("only a standing instruction has a start") }
    return none
  }

  today = clock.today(edit tx)
  starts_on = @starts_on else today
  if not 0 <= time.days_between(today, starts_on) <= max_days_ahead {
    fail bad_start("must be from today to {max_days_ahead} days ahead")
  }

  starts_on
}

fn bad_start(take reason: error.Sentence) -> error.Error {
  error.with_field(error.bad_request(reason), "starts_on")
}

fn add(sender: Sender, edit tx: Tx, new: NewInstruction) -> Created<Instruction> {
  // Nothing is added during a review, since the agent may have looked already.
  claim before Book.writable_instructions(written) {
    last recipients.is_in_review(_, written, new.recipient_id) returned false
  }

  starts_on = new.first_day(edit tx)
  book = sender.book()
  recipient = recipients.find_at_version(edit tx, book, new.recipient_id, new.recipient_version)
  recipients.check_not_in_review(edit tx, book, new.recipient_id)
  quotas.check_room_for_instruction(edit tx, book, new.recipient_id)
  Created(row.required(tx.execute_one<Instruction>("""
    insert into {book.writable_instructions()}
      (recipient_id, recipient_version, schedule, starts_on, amount_cents, status, details)
    values ({recipient.id}, {recipient.version}, {new.schedule}, {starts_on}, {new.amount_cents},
      'active', {recipient.details})
    returning *
    """)))
}

data Filter is http.Query {
  recipient_id: Int? = none,
  status: Status? = none,
  differs_from_entry: Bool = false,  // With `status=released`, these may need amending.
}

fn list(viewer: Viewer, filter: Filter, paging: owned.Wanted<100>) -> Page<Instruction> {
  var rows = access.visible_instructions(viewer)
  if filter.recipient_id is some(id) { rows = rows.where("recipient_id = {id}") }
  if filter.status is some(status) { rows = rows.where("status = {status}") }
  if filter.differs_from_entry {
    rows = rows.where("""
      not exists (
        select 1 from {access.visible_recipients(viewer)}
        where recipient.id = instruction.recipient_id and recipient.details = instruction.details)
      """)
  }

  db.page<Instruction>(rows, "id", paging.page())
}

fn show(viewer: Viewer, id: Int) -> Instruction {
  error.found(db.find<Instruction>(access.visible_instructions(viewer), id))
}

// The sender names the destination, so they can't confirm one that they haven't seen.
pub data Confirmation is Json { destination: Destination }

fn confirm(sender: Sender, edit tx: Tx, id: Int, confirmation: Confirmation) -> Instruction {
  book = sender.book()
  instruction = error.found(tx.find<Instruction>(book.instructions(), id))

  // Any other instruction may have no entry to look up.
  if instruction.status is not :paused { fail refusal_error(:wrong_status(instruction.status)) }
  recipient_id = instruction.recipient_id else panic("a paused instruction has an entry")
  recipient = row.required(tx.find<Recipient>(book.recipients(), recipient_id))
  event =
    Event.sender_confirms(confirmation.destination, in_entry: recipient.details.value.destination)
  advance(edit tx, book, instruction, event)
}

fn cancel(viewer: Viewer, edit tx: Tx, id: Int) -> Instruction {
  instruction = error.found(tx.find<Instruction>(access.visible_instructions(viewer), id))
  if viewer.staff is some(agent) {
    return advance(
      edit tx,
      access.book_for_agent(agent, instruction.sender_id),
      instruction,
      :agent_cancels,
    )
  }

  advance(edit tx, access.own_book(viewer.caller), instruction, :sender_cancels)
}
