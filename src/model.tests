// Takes generated steps on the real server and on a plain model, and compares them after each one.
// The model is written from the rules in NOTES.md, and calls none of the server's code.
import keys
import server/scenarios { Reply, TestClient }
import ./details { Details }
import ./scenes {
  act, add_agent, add_instruction, add_recipient, add_sender, amend_to, confirm_at, details_in,
  edit_to, give_verdict, relative, release_run, with_server,
}

with scenarios, Keys, keys.KeyChecks = scenes.test_keys()

// Rosa and Roza are one name, Rosalía may be the same woman, and Inés is her sister.
table Person | given_names: Str | name_group: Int {
  rosa       | "Rosa"           | 0
  roza       | "Roza"           | 0
  rosalia    | "Rosalía"        | 1
  ines       | "Inés"           | 2
}

type Place = leon | silao
data Payee { person: Person, place: Place }

fn Payee.details(self) -> Details { relative(@person.given_names, @place.name) }

type Pick = Int where 0 <= it < 4

type Step =
  | change(Payee)
  | decide(is_same: Bool)
  | withdraw
  | add(is_standing: Bool)
  | confirm(Pick, Place)
  | release(Pick)
  | amend(Pick, Payee)
  | collect(Pick)
  | cancel(Pick, by_agent: Bool)

type Steps = List<Step> where it.size <= 14

data Order { id: Int, is_standing: Bool, status: Text, payee: Payee, is_linked: Bool = true }

type Model {
  sender: TestClient,
  agent: TestClient,
  entry_id: Int,
  entry: Payee,
  in_review: (Int, Payee)? = none,
  orders: List<Order> = [],
}

fn is_accepted(reply: Reply) -> Bool {
  expect reply.status() is 200 | 201 | 409
  reply.status() != 409
}

fn Model.take_edit(edit self, payee: Payee, is_same: Bool) {
  for edit order in @orders {
    if not order.is_linked { continue }
    if order.status == "released" { order.is_linked = is_same }
    if order.status != "active" and order.status != "paused" { continue }
    if is_same {
      order.payee.person = payee.person
      if payee.place != @entry.place { order.status = "paused" }
    } else {
      order.status = "detached"
      order.is_linked = false
    }
  }

  @entry = payee
}

fn Model.change(edit self, payee: Payee) {
  reply = edit_to(@sender, @entry_id, payee.details())
  expect is_accepted(reply) == (@in_review is none and payee != @entry)
  if not is_accepted(reply) { return }
  if payee.person.name_group == @entry.person.name_group {
    @take_edit(payee, is_same: true)
  } else if payee.person is :ines or @entry.person is :ines {
    @take_edit(payee, is_same: false)
  } else {
    @in_review = (reply.int_at("id"), payee)
  }
}

// Picks count back from the newest instruction.
fn Model.at(self, pick: Pick) -> Int { @orders.size - 1 - pick % @orders.size }

fn Model.release(edit self, at: Int) {
  order = copy @orders[at]
  reply = if order.is_standing {
    release_run(@agent, order.id, "2027-03-{@orders.size.zero_pad(2)}")
  } else {
    act(@agent, order.id, "release")
  }

  expect is_accepted(reply) == (order.status == "active" and @in_review is none)
  if not is_accepted(reply) { return }

  // Money only ever goes out to whoever the entry names now, at the place that it names.
  expect details_in(reply) == @entry.details()
  released = Order { ..order, id: reply.int_at("id"), is_standing: false, status: "released" }
  if order.is_standing { @orders.push(released) } else { @orders[at] = released }
}

fn Model.take_step(edit self, step: Step) {
  match step {
    :change(payee) => @change(payee)
    :decide(is_same) => if @in_review.take() is some((id, payee)) {
      expect is_accepted(
        give_verdict(@agent, id, if is_same { "same_person" } else { "different_person" })
      )
      @take_edit(payee, is_same)
    }
    :withdraw => if @in_review.take() is some((id, _)) {
      expect is_accepted(@sender.post("/edits/{id}/withdraw", ""))
    }
    :add(is_standing) => {
      id = add_instruction(@sender, @entry_id, if is_standing { "weekly" } else { "once" })
      @orders.push(Order { id, is_standing, status: "active", payee: @entry })
    }
    :confirm(pick, place) => {
      edit order = @orders[@at(pick)]
      is_allowed = order.status == "paused" and place == @entry.place
      expect is_accepted(confirm_at(@sender, order.id, place.name)) == is_allowed
      if is_allowed { order = Order { ..order, status: "active", payee: @entry } }
    }
    :release(pick) => @release(@at(pick))
    :amend(pick, payee) => {
      edit order = @orders[@at(pick)]
      is_allowed = order.status == "released" and payee != order.payee
      expect is_accepted(amend_to(@agent, order.id, payee.details())) == is_allowed
      if is_allowed { order.payee = payee }
    }
    :collect(pick) => {
      edit order = @orders[@at(pick)]
      expect is_accepted(act(@agent, order.id, "collect")) == (order.status == "released")
      if order.status == "released" { order.status = "collected" }
    }
    :cancel(pick, by_agent) => {
      edit order = @orders[@at(pick)]
      is_allowed = order.status != "collected"
        and order.status != "canceled"
        and (by_agent or order.status != "released")
      expect is_accepted(act(if by_agent { @agent } else { @sender }, order.id, "cancel"))
        == is_allowed
      if is_allowed { order.status = "canceled" }
    }
  }
}

fn Model.compare(self) {
  expect details_in(@sender.get("/recipients/{@entry_id}")) == @entry.details()
  listed = @sender.get("/instructions")
  expect listed.int_at("items.size") == @orders.size
  for i, order in @orders {
    expect listed.text_at("items.{i}.status") == order.status
    expect details_in(listed, "items.{i}.details") == order.payee.details()
    expect (listed.json_at("items.{i}.recipient_id") != "null") == order.is_linked
  }

  (id, _) = @in_review else return
  shown = @agent.get("/edits/{id}")
  pending = @orders.filter(
    order => order.is_linked
      and not order.is_standing
      and order.status != "collected"
      and order.status != "canceled"
  )
  expect List.filled_by(
    shown.int_at("pickups.size"),
    i => shown.int_at("pickups.{i}.instruction.id"),
  ) == pending.map(order => order.id)
}

// Every run begins with a standing instruction, a pickup that's waiting and one that's released.
const opening: List<Step> = [:add(is_standing: true), :release(0), :add(is_standing: false)]

test "the server agrees with a plain model" (steps: Steps) {
  set_time_limit(5m)
  with_server(() => {
    (sender, agent) = (add_sender("ann"), add_agent("gus"))
    entry = Payee { person: :rosa, place: :leon }
    var model = Model { sender, agent, entry_id: add_recipient(sender, entry.details()), entry }
    for step in opening + steps {
      model.take_step(step)
      model.compare()
    }
  })
}
