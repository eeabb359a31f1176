// What can happen to an instruction. Every change of one is worked out by `next`.
import json { Json }
import sql { Row }
import ./details { Destination, Details, Name }

pub type Status = active | paused | detached | released | collected | canceled
pub Status is Json
pub Status is Row

// An instruction is open while it may still be paid, so a released pickup is open too.
pub const open_statuses: Sql = "'active', 'paused', 'released'"

// What an edit of an entry turned out to be.
pub type EditClass = spelling_fix | new_destination | different_person
pub EditClass is Json
pub EditClass is Row

// An instruction has its own copy of the details. It's linked until its entry names someone else.
pub data State { status: Status, is_linked: Bool, details: Details }

pub type Event =
  | entry_edited(EditClass, Name)
  | sender_confirms(confirmed: Destination, in_entry: Destination)
  | sender_cancels
  | agent_releases(is_in_review: Bool)
  | agent_amends(Details)
  | agent_collects
  | agent_cancels

pub type Refusal = wrong_status(Status) | edit_in_review | other_destination

pub fn next(state: State, event: Event) -> State {
  // A released pickup keeps its exact details until an agent amends it. It can only go on to be
  // collected or canceled, and only by an agent.
  claim if succeeds and state.status is :released {
    match event {
      :agent_amends(amended) => result.status is :released and result.details == amended
      :agent_collects => result.status is :collected and result.details == state.details
      :agent_cancels => result.status is :canceled and result.details == state.details
      else => result.status is :released and result.details == state.details
    }
  }

  // Nothing is released unless it's active and no edit awaits review, and then it goes as it is.
  claim if event is :agent_releases(is_in_review) {
    succeeds == (state.status is :active and not is_in_review)
  }

  claim if succeeds and event is :agent_releases(_) { result.status is :released }

  claim if succeeds and result.status is :released and state.status is not :released {
    event is :agent_releases(_) and result.details == state.details
  }

  // Nothing is collected without having been released, which would get round a pause or a review.
  claim if succeeds and result.status is :collected { state.status is :released | :collected }

  // A new destination pauses, and only the sender's confirmation of it ends the pause.
  claim if event is :entry_edited(:new_destination, name) and state.status is :active | :paused {
    succeeds and result.status is :paused and result.details.name == name
  }

  claim if event is :sender_confirms(confirmed, in_entry) {
    succeeds == (state.status is :paused and confirmed == in_entry)
  }

  claim if succeeds and event is :sender_confirms(_, _) {
    result.status is :active and result.details.name == state.details.name
  }

  claim if succeeds and result.status is :active and state.status is not :active {
    event is :sender_confirms(confirmed, _) and result.details.destination == confirmed
  }

  // Money is never sent anywhere that its sender or an agent didn't name for this instruction.
  claim if succeeds and result.details.destination != state.details.destination {
    event is :sender_confirms(_, _) | :agent_amends(_)
  }

  claim if succeeds and event is :agent_amends(_) { state.status is :released }

  // Nothing follows an edit to a different person, then or later.
  claim if event is :entry_edited(:different_person, _) {
    succeeds
      and result.details == state.details
      and result.status == if state.status is :active | :paused { :detached } else { state.status }
  }

  // Whatever is open leaves the entry on an edit to a different person, even a released pickup.
  // Nothing leaves it in any other way, or comes back.
  spec is_open = state.status is :active | :paused | :released
  spec leaves_entry = is_open and event is :entry_edited(:different_person, _)
  claim if succeeds { result.is_linked == (state.is_linked and not leaves_entry) }

  claim if succeeds and state.status is :detached {
    result.status is :detached | :canceled and result.details == state.details
  }

  // A spelling fix reaches whatever isn't released yet, and doesn't stop it.
  claim if event is :entry_edited(:spelling_fix, name) and state.status is :active | :paused {
    succeeds and result.details.name == name and result.status == state.status
  }

  // No instruction can hold up an edit of its entry.
  claim if event is :entry_edited(_, _) { succeeds }

  // What's over stays as it was.
  claim if succeeds and state.status is :collected | :canceled { result == state }

  status = state.status
  match event {
    :entry_edited(class, name) => after_edit(state, class, name)
    :sender_confirms(confirmed, in_entry) if status is :paused => {
      if confirmed != in_entry { fail Refusal.other_destination }
      State {
        ..state,
        status: :active,
        details: Details { ..state.details, destination: confirmed },
      }
    }
    :agent_releases(is_in_review) if status is :active => {
      if is_in_review { fail Refusal.edit_in_review }
      State { ..state, status: :released }
    }
    :agent_amends(amended) if status is :released => State { ..state, details: amended }
    :agent_collects if status is :released => State { ..state, status: :collected }
    :agent_cancels if status is :released => State { ..state, status: :canceled }
    :sender_cancels | :agent_cancels if status is :active | :paused | :detached => State {
      ..state,
      status: :canceled,
    }
    else => fail Refusal.wrong_status(status)
  }
}

fn after_edit(state: State, class: EditClass, name: Name) -> State {
  match state.status {
    :active | :paused => {
      renamed = State { ..state, details: Details { ..state.details, name } }
      match class {
        :spelling_fix => renamed
        :new_destination => State { ..renamed, status: :paused }
        :different_person => State { ..state, status: :detached, is_linked: false }
      }
    }

    // It's unlinked so that no later edit suggests amending it to the new person.
    :released => State { ..state, is_linked: state.is_linked and class is not :different_person }
    :detached | :collected | :canceled => state
  }
}

// What an edit does to an open instruction, as it's reported.
pub type Effect = updated | paused | detached | kept
pub Effect is Json
pub Effect is Row

pub table effect(status: Status, class: EditClass) -> Effect {
  :active or :paused | :spelling_fix     => :updated
  :active or :paused | :new_destination  => :paused
  :active or :paused | :different_person => :detached
  _                  | _                 => :kept
}

pub proof fn reported_effect_is_true(state: State, class: EditClass, name: Name) {
  spec after = next(state, :entry_edited(class, name))
  claim match effect(state.status, class) {
    :updated => after.status == state.status and after.details.name == name
    :paused => after.status is :paused and after.details.name == name
    :detached => after.status is :detached and after.details == state.details
    :kept => after.status == state.status and after.details == state.details
  }
}
