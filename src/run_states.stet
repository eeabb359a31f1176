// The state of a standing instruction's run. None is stored: it's worked out from the date, and
// from what has happened to the instruction.
import error
import json { Json }
import sql { Row }
import time { Date }
import ./details { Details }
import ./instructions { Instruction }
import ./lifecycle { State }

pub type RunState = released | collected | skipped | upcoming | missed | held | due
pub RunState is Json

pub type Hold = paused | edit_in_review | uncollected
pub Hold is Json

// A canceled pickup doesn't count.
pub type PickupStatus = released | collected
pub PickupStatus is Row

// What's looked up about one day of a standing instruction.
pub data Facts is Row {
  pickup_id: Int?,
  pickup_status: PickupStatus?,
  pickup_details: json.AsText<Details>?,
  is_skipped: Bool,
  is_in_review: Bool,
  uncollected: Int,  // the instruction's pickups, for any day, that are still released
}

pub data Run is Row { standing: Instruction, day: Date, today: Date, facts: Facts }

pub const max_uncollected = 3

// Returns none if the instruction ended without paying for this day.
pub fn Run.state(self) -> RunState? {
  match @facts.pickup_status {
    some(:released) => :released
    some(:collected) => :collected
    none if not @standing.has_more_to_release() => none
    none if @facts.is_skipped => :skipped
    none if @day.is_after(@today) => :upcoming
    none if not @is_current() => :missed
    none if @hold() is not none => :held
    none => :due
  }
}

pub fn Run.held_by(self) -> Hold? {
  if @state() is some(:held) { @hold() } else { none }
}

fn Run.hold(self) -> Hold? {
  if @standing.status is :paused { return :paused }
  if @facts.is_in_review { return :edit_in_review }
  if @facts.uncollected >= max_uncollected { return :uncollected }
  none
}

fn Run.is_current(self) -> Bool { @standing.calendar().current(@today) == @day }

// Returns the state of the pickup that pays this run, or fails with 409.
pub fn Run.release(self) -> State {
  // What's shown as due is just what can be released.
  claim succeeds == (@state() is some(:due))
  claim if succeeds {
    result.status is :released and result.details == @standing.details.value
  }

  // It pays once, for a due day that has come, and never for one that was skipped or missed.
  claim if succeeds {
    spec calendar = @standing.calendar()
    @facts.pickup_status is none
      and not @facts.is_skipped
      and calendar.is_due_on(@day)
      and not @day.is_after(@today)
      and every later: Date {
        if calendar.is_due_on(later) and later.is_after(@day) { later.is_after(@today) }
      }
  }

  claim if succeeds {
    @standing.status is :active and not @facts.is_in_review and @facts.uncollected < 3
  }

  pickup = @standing.state_after(:agent_releases(@facts.is_in_review))
  if @facts.pickup_status is not none { fail already_released() }
  if not @is_current() { fail not_current() }
  if @facts.is_skipped {
    fail error.conflict("the sender skipped that run", code: "skipped")
  }

  if @facts.uncollected >= max_uncollected {
    fail error.conflict("too many of its pickups are waiting to be collected", code: "uncollected")
  }

  pickup
}

// Returns the run as it is once it's skipped, or fails with 409.
pub fn Run.skip(self) -> Run {
  // A sender can stop any current or next run that hasn't gone out, whatever holds it.
  claim succeeds == match @state() {
    some(:due | :held) => true
    some(:upcoming) => @day == @standing.calendar().next(@today)
    else => false
  }

  claim if succeeds { result.state() is some(:skipped) }

  if not @standing.has_more_to_release() {
    fail instructions.refusal_error(:wrong_status(@standing.status))
  }

  if @facts.pickup_status is not none { fail already_released() }
  if not @is_current() and @day != @standing.calendar().next(@today) {
    fail error.conflict("only the current or the next run can be skipped", code: "not_due")
  }

  if @facts.is_skipped {
    fail error.conflict("that run is already skipped", code: "no_change")
  }

  Run { ..self, facts: Facts { ..@facts, is_skipped: true } }
}

pub fn already_released() -> error.Error {
  error.conflict("that day's run has been released", code: "already_released")
}

pub fn not_current() -> error.Error {
  error.conflict("only the current run can be released", code: "not_due")
}
