// Agents release pickups, and record that they were collected. No money moves here.
import error
import json { Json }
import time { Date }
import server/db { Tx }
import server/http { Created, Staff }
import server/verbs { Verbs }
import ./access { Book }
import ./clock
import ./instructions { Instruction }
import ./lifecycle { Event, State }
import ./recipients
import ./run_states
import ./runs

pub fn add_routes(edit router: http.Router<Text>) {
  router.change("POST /instructions/:id/release", release)
  router.change("POST /instructions/:id/runs", add_run)
  router.change("POST /instructions/:id/collect", collect)
}

fn release_event(edit tx: Tx, book: Book, instruction: Instruction) -> Event {
  claim if succeeds { result is :agent_releases(_) }

  :agent_releases(
    is_in_review: instruction.recipient_id is some(id)
      and recipients.is_in_review(edit tx, book, id)
  )
}

fn release(agent: Staff<Text>, edit tx: Tx, id: Int) -> Instruction {
  (pickup, book) = instructions.find_for_agent(edit tx, agent, id)
  if pickup.schedule is not :once {
    fail error.conflict("a standing instruction is released a run at a time", code: "is_standing")
  }

  event = release_event(edit tx, book, pickup)
  instructions.advance(edit tx, book, pickup, event)
}

data NewRun is Json { due_on: runs.Day }

// A run is a new pickup, with the standing instruction's details as they are now.
fn add_run(agent: Staff<Text>, edit tx: Tx, id: Int, new: NewRun) -> Created<Instruction> {
  // A run that's found to be due isn't refused before it's inserted.
  claim after runs.find returned found {
    if found.state() is some(:due) { insert_run called }
  }

  (standing, book) = instructions.find_for_agent(edit tx, agent, id)
  standing.check_standing()
  run = runs.find(edit tx, book, standing, new.due_on).release()
  pickup = insert_run(edit tx, book, standing, run, new.due_on)

  // The insert may have waited past midnight. The database would refuse it, but with no code.
  if standing.calendar().current(clock.today(edit tx)) != new.due_on {
    fail run_states.not_current()
  }

  Created(pickup)
}

fn insert_run(
  edit tx: Tx,
  book: Book,
  standing: Instruction,
  run: State,
  due_on: Date,
) -> Instruction {
  tx.execute_one<Instruction>("""
    insert into {book.writable_instructions()}
      (recipient_id, recipient_version, schedule, amount_cents, status, details, standing_id, due_on)
    values ({standing.recipient_id},
      (select version from {book.recipients()} where recipient.id = {standing.recipient_id}),
      'once', {standing.amount_cents}, {run.status}, {json.AsText(run.details)}, {standing.id},
      {due_on})
    on conflict (standing_id, due_on) where status <> 'canceled' do nothing returning *
    """)
    else fail run_states.already_released()
}

fn collect(agent: Staff<Text>, edit tx: Tx, id: Int) -> Instruction {
  (pickup, book) = instructions.find_for_agent(edit tx, agent, id)
  instructions.advance(edit tx, book, pickup, :agent_pays)
}
