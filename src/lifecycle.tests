const rosa = Name { given_names: "Rosa", first_surname: "Paz" }
const rossa = Name { given_names: "Rossa", first_surname: "Paz" }
const leon: Destination = :pickup_location("León")
const bank: Destination = :deposit_reference("0021")

fn state(status: Status, name: Name = rosa, destination: Destination = leon) -> State {
  State { status, is_linked: true, details: Details { name, destination } }
}

test "a paused instruction takes the new spelling at once, and the new destination when confirmed" {
  paused = next(state(:active), :entry_edited(:new_destination, rossa))
  expect paused == state(:paused, rossa)
  expect next(paused, :agent_releases(false)) fails :wrong_status(:paused)
  expect next(paused, :sender_confirms(leon, bank)) fails :other_destination
  expect next(paused, :sender_confirms(bank, bank)) == state(:active, rossa, bank)
}

test "a different person unlinks even a released pickup" {
  event = Event.entry_edited(:different_person, rossa)
  expect next(state(each(:active, :paused)), event)
    == State { ..state(:detached), is_linked: false }
  expect next(state(:released), event) == State { ..state(:released), is_linked: false }
}

test "a sender can cancel until the release, and an agent until the collection" {
  open = state(each(:active, :paused, :detached))
  expect next(open, each(:sender_cancels, :agent_cancels)) == state(:canceled)
  expect next(state(:released), :sender_cancels) fails :wrong_status(:released)
  expect next(state(:released), :agent_cancels) == state(:canceled)
  expect next(state(:collected), :agent_cancels) fails :wrong_status(:collected)
}

test "only a released pickup can be collected" {
  status = each(Status.all)
  if status is :released {
    expect next(state(status), :agent_collects) == state(:collected)
  } else {
    expect next(state(status), :agent_collects) fails :wrong_status(_)
  }
}
