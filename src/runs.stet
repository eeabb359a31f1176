// Looks up the runs of standing instructions and shows them. An agent can release one, and its
// sender can skip one.
import error
import json { Json }
import sql { Row }
import time { Date }
import server/db { Page, Tx }
import server/http { Created, Staff }
import server/owned
import server/row
import server/row_ids { Id }
import server/verbs { Verbs }
import ./access { Book, Edits, Instructions, Skips, UnlimitedSender, Viewer }
import ./clock
import ./details { Details }
import ./instructions { Instruction }
import ./lifecycle { State }
import ./run_states { Facts, Hold, Run, RunState }

pub fn add_routes(edit router: http.Router<Text>) {
  router.query("GET /runs", list_queue)
  router.query("GET /instructions/:id/runs", list_calendar)
  router.change("POST /instructions/:id/runs", release)
  router.change("POST /instructions/:id/skip", skip)
}

// ## Looking runs up

// The rows that a lookup may read.
data Tables { instructions: sql.Rows<Instructions>, edits: sql.Rows<Edits>, skips: sql.Rows<Skips> }

fn visible_to(viewer: Viewer) -> Tables {
  Tables {
    instructions: access.visible_instructions(viewer),
    edits: access.visible_edits(viewer),
    skips: access.visible_skips(viewer),
  }
}

data StandingDay is Row { standing: Instruction, day: Date }

// The queue may make these lookups for every standing instruction, so each has to use its own
// index, even when Postgres's statistics are stale. Asking for the status 'released' would let it
// choose instruction_by_status, and read all released pickups each time.
fn Tables.runs(self, days: sql.Rows<StandingDay>, today: Date) -> sql.Rows<Run> {
  """
    select standing.*, {today}::date as today, paid.id as pickup_id, paid.status as pickup_status,
      paid.details as pickup_details,
      exists (
        select 1 from {@skips} skipped
        where skipped.sender_id = standing.sender_id and skipped.standing_id = standing.id
          and skipped.due_on = standing.day
      ) as is_skipped,
      exists (
        select 1 from {@edits} waiting
        where waiting.sender_id = standing.sender_id
          and waiting.recipient_id = standing.recipient_id and waiting.status = 'in_review'
      ) as is_in_review,
      (select count(*) from {@instructions} pickup
        where pickup.sender_id = standing.sender_id and pickup.standing_id = standing.id
          and pickup.status not in ('collected', 'canceled')
      ) as uncollected
    from {days} standing
    left join lateral (
      select * from {@instructions} pickup
      where pickup.sender_id = standing.sender_id and pickup.standing_id = standing.id
        and pickup.due_on = standing.day and pickup.status <> 'canceled'
      limit 1
    ) paid on true
    """
}

fn Tables.runs_on(self, standing: Instruction, days: [Date], today: Date) -> sql.Rows<Run> {
  @runs(
    """
      select instruction.*, day from {@instructions}, unnest({days}::date[]) day
      where instruction.id = {standing.id}
      """,
    today,
  )
}

// This is Calendar.current in SQL, so that the database can pass over the runs that aren't wanted.
fn Tables.current_runs(self, today: Date) -> sql.Rows<Run> {
  @runs(
    """
      select instruction.*, case
        when schedule = 'weekly' then today - (today - starts_on) % 7
        when schedule = 'biweekly' then today - (today - starts_on) % 14
        when starts_on + months <= today then (starts_on + months)::date
        else (starts_on + (months - interval '1 month'))::date
      end as day
      from {@instructions}, (select {today}::date as today) clock, lateral (
        select age(date_trunc('month', clock.today::timestamp),
          date_trunc('month', instruction.starts_on::timestamp)) as months) elapsed
      where starts_on <= today and status in ('active', 'paused')
      """,
    today,
  )
}

// A day that can be looked up. Postgres has no year 0000.
pub type Day = Date where it.year >= 1, "must be in the year 0001 or later"

// Looks up one day, which needn't be a due day.
pub fn find(edit tx: Tx, book: Book, standing: Instruction, day: Day) -> Run {
  today = clock.today(edit tx)
  tables = Tables { instructions: book.instructions(), edits: book.edits(), skips: book.skips() }
  facts = tx.one<Facts>("select * from {tables.runs_on(standing, [day], today)} run")
  Run { standing, day, today, facts: row.required(facts) }
}

// ## Showing them

data ShownRun {
  standing_id: Id<Instructions>,
  due_on: Date,
  state: RunState,
  held_by: Hold?,
  pickup_id: Int?,
  amount_cents: Int,
  details: json.AsText<Details>,
}

ShownRun is Json { writes_null = true }
ShownRun is row_ids.Searchable { skip details }

fn show(run: Run) -> ShownRun {
  ShownRun {
    standing_id: run.standing.id,
    due_on: run.day,
    state: run.state() else panic("only an ended instruction's pickups are shown"),
    held_by: run.held_by(),
    pickup_id: run.facts.pickup_id,
    amount_cents: run.standing.amount_cents,
    details: run.facts.pickup_details else run.standing.details,
  }
}

fn show_page(page: Page<Run>) -> Page<ShownRun> {
  Page { items: page.items.map(run => show(run)), next: page.next }
}

fn list_calendar(
  viewer: Viewer,
  edit tx: Tx,
  id: Int,
  paging: owned.Wanted<100>,
) -> Page<ShownRun> {
  tables = visible_to(viewer)
  standing = error.found(tx.find<Instruction>(tables.instructions, id))
  standing.check_standing()

  today = clock.today(edit tx)
  var runs = tables.runs_on(standing, standing.calendar().days_through_next(today), today)
  if not standing.has_more_to_release() { runs = runs.where("pickup_id is not null") }
  show_page(tx.page<Run>(runs, "day desc", paging.page()))
}

type Waiting = due | held
data Filter is http.Query { state: Waiting? = none, recipient_id: Int? = none }

fn list_queue(
  viewer: Viewer,
  edit tx: Tx,
  filter: Filter,
  paging: owned.Wanted<100>,
) -> Page<ShownRun> {
  // Postgres can take a second to compile this statement, which then runs in a tenth of that.
  _ = tx.one<Text>("select set_config('jit', 'off', true)")

  var runs = visible_to(viewer)
    .current_runs(clock.today(edit tx))
    .where("pickup_id is null and not is_skipped")
  if filter.recipient_id is some(id) { runs = runs.where("recipient_id = {id}") }
  if filter.state is some(state) {
    runs = runs.where("""
      (status = 'paused' or is_in_review or uncollected >= {run_states.max_uncollected})
        = {state is :held}
      """)
  }

  show_page(tx.page<Run>(runs, "id", paging.page()))
}

// ## Releasing or skipping one

data WhichRun is Json { due_on: Day }

// A run is a new pickup, with the standing instruction's details as they are now.
fn release(agent: Staff<Text>, edit tx: Tx, id: Int, wanted: WhichRun) -> Created<Instruction> {
  // A run that's found to be due isn't refused before it's inserted.
  claim after find returned found {
    if found.state() is some(:due) { insert_pickup called }
  }

  (standing, book) = instructions.find_for_agent(edit tx, agent, id)
  standing.check_standing()
  run = find(edit tx, book, standing, wanted.due_on).release()
  pickup = insert_pickup(edit tx, book, standing, run, wanted.due_on)

  // The insert may have waited past midnight. The database would refuse it, but with no code.
  if standing.calendar().current(clock.today(edit tx)) != wanted.due_on {
    fail run_states.not_current()
  }

  Created(pickup)
}

fn insert_pickup(
  edit tx: Tx,
  book: Book,
  standing: Instruction,
  run: State,
  due_on: Date,
) -> Instruction {
  tx.execute_one<Instruction>("""
    insert into {book.writable_instructions()}
      (recipient_id, recipient_version, schedule, amount_cents, status, details, standing_id, due_on)
    values ({standing.recipient_id},
      (select version from {book.recipients()} where recipient.id = {standing.recipient_id}),
      'once', {standing.amount_cents}, {run.status}, {json.AsText(run.details)}, {standing.id},
      {due_on})
    on conflict (standing_id, due_on) where status <> 'canceled' do nothing returning *
    """)
    else fail run_states.already_released()
}

fn skip(sender: UnlimitedSender, edit tx: Tx, id: Int, wanted: WhichRun) -> ShownRun {
  book = sender.book()
  standing = error.found(tx.find<Instruction>(book.instructions(), id))
  standing.check_standing()

  skipped = find(edit tx, book, standing, wanted.due_on).skip()
  tx.execute(
    "insert into {book.writable_skips()} (standing_id, due_on) values ({id}, {skipped.day})"
  )
  show(skipped)
}
