// The state of a standing instruction's run. None is stored: it's worked out from the date, and
// from what has happened to the instruction.
import json { Json }
import sql { Row }
import time { Date }
import ./details { Details }
import ./instructions { Instruction }

pub type RunState = released | collected | upcoming | missed | held | due
pub RunState is Json

pub type Hold = paused | edit_in_review | uncollected
pub Hold is Json

// A canceled pickup doesn't count.
pub type PickupStatus = released | collected
pub PickupStatus is Row

// What's looked up about one day of a standing instruction.
pub data Facts is Row {
  pickup_id: Int?,
  pickup_status: PickupStatus?,
  pickup_details: json.AsText<Details>?,
  is_in_review: Bool,
  uncollected: Int,  // the instruction's pickups, for any day, that are still released
}

pub data Run is Row { standing: Instruction, day: Date, today: Date, facts: Facts }

pub const max_uncollected = 3

// Returns none if the instruction ended without paying for this day.
pub fn Run.state(self) -> RunState? {
  match @facts.pickup_status {
    some(:released) => :released
    some(:collected) => :collected
    none if @standing.has_ended() => none
    none if @day.is_after(@today) => :upcoming
    none if not @is_current() => :missed
    none if @hold() is not none => :held
    none => :due
  }
}

pub fn Run.held_by(self) -> Hold? {
  if @state() is some(:held) { @hold() } else { none }
}

fn Run.hold(self) -> Hold? {
  if @standing.status is :paused { return :paused }
  if @facts.is_in_review { return :edit_in_review }
  if @facts.uncollected >= max_uncollected { return :uncollected }
  none
}

fn Run.is_current(self) -> Bool { @standing.calendar().current(@today) == @day }
