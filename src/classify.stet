// Classes an edit as a spelling fix, a new destination or a different person.
import ./details { Details, Name }
import ./lifecycle { EditClass }
import ./names

// Returns none if the edit is doubtful, so that an agent has to decide.
//
// `baseline` is the name that this person was first saved under, or that an agent last accepted.
// Without it, a run of small fixes could turn one name into another.
pub fn classify(current: Details, baseline: Name, proposed: Details) -> EditClass? {
  // A changed destination never passes for a spelling fix.
  claim if result == :spelling_fix { proposed.destination == current.destination }
  claim if result == :new_destination { proposed.destination != current.destination }

  spec is_renamed = proposed.name != current.name
  spec to_current = names.compare(current.name, proposed.name)
  spec to_baseline = names.compare(baseline, proposed.name)

  // Instructions follow a new name only if it's clearly the baseline's, and they do if it's
  // clearly the current one's too.
  claim (result == :spelling_fix or result == :new_destination)
    == (not is_renamed or (to_baseline is :same_person and to_current is :same_person))

  // They're detached without an agent exactly when it's clearly neither's.
  claim (result == :different_person)
    == (is_renamed and to_baseline is :different_person and to_current is :different_person)

  // An agent is asked exactly when a comparison is doubtful, or the two disagree.
  claim (result is none) == (is_renamed and (to_current is :doubtful or to_current != to_baseline))

  if proposed.name == current.name { return for_same_person(current, proposed) }
  match (names.compare(current.name, proposed.name), names.compare(baseline, proposed.name)) {
    (:same_person, :same_person) => for_same_person(current, proposed)
    (:different_person, :different_person) => :different_person
    else => none
  }
}

// The class of an edit once it's known to be about the same person.
pub fn for_same_person(current: Details, proposed: Details) -> EditClass {
  claim result is not :different_person
  claim (result is :new_destination) == (proposed.destination != current.destination)

  if proposed.destination == current.destination { :spelling_fix } else { :new_destination }
}
