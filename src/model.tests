// Takes generated steps on the real server and on a plain model, and compares them after each one.
// The model is written from the rules in NOTES.md, and calls none of the server's code.
import json
import keys
import time { Date }
import server/scenarios { Reply, TestClient, move_clock }
import ./details { Details, Label, Name, NamePart }
import ./scenes {
  act, add_agent, add_recipient, add_sender, amend_to, confirm_at, details_in, edit_to,
  give_verdict, instruct, named, release_run, repeat_pickup, with_server, withdraw_edit,
}

with scenarios, Keys, keys.KeyChecks = scenes.test_keys()

// ## Names

// Names with the same number are one name, and those that are 1 apart may be one woman's. So
// Rosalía may be Rosa or Lía, who are clearly two people. Inés is their sister.
table Given | spelling: Str | number: Int {
  rosa      | "Rosa"        | 0
  roza      | "Roza"        | 0
  rosalia   | "Rosalía"     | 1
  lia       | "Lía"         | 2
  ines      | "Inés"        | 9
}

// Those that are 1 apart are joined or split. The last has a typo.
table Surname  | spelling: Str  | number: Int {
  nava_saldana | "Nava Saldaña" | 0
  navasaldana  | "Navasaldaña"  | 1
  navas_aldana | "Navas Aldana" | 2
  nava_saldata | "Nava Saldata" | 9
}

data Person { given: Given, surname: Surname = :nava_saldana }

fn Person.name(self) -> Name {
  Name {
    given_names: NamePart(@given.spelling),
    first_surname: NamePart(@surname.spelling),
    second_surname: "García",
  }
}

// Returns whether the two are one person, or none if that's doubtful.
fn are_one(a: Person, b: Person) -> Bool? {
  match (a.given.number - b.given.number).abs() {
    0 if (a.surname.number - b.surname.number).abs() <= 1 => true
    0 | 1 => none
    else => false
  }
}

type Place = leon | silao
data Payee { person: Person, place: Place }

fn Payee.details(self) -> Details {
  Details { name: @person.name(), destination: :pickup_location(Label(@place.name)) }
}

// ## The model

// Everyone has saved the same relative, and Ann has saved her twice.
table Slot   | owner: Size {
  anns       | 0
  anns_other | 0
  bos        | 1
}

type Pick = Int where 0 <= it < 4

// A step is about the slot that was last turned to.
type Step =
  | turn_to(Slot)
  | change(Payee)
  | rename(Given)
  | respell(Surname)
  | move_to(Place)
  | decide(is_same: Bool)
  | withdraw
  | remove
  | add(is_standing: Bool)
  | confirm(Pick, Place)
  | release(Pick)
  | amend(Pick, Payee)
  | collect(Pick)
  | repeat(Pick)
  | cancel(Pick, by_agent: Bool)
  | intrude(Pick)

type Steps = List<Step> where it.size <= 24

data Entry { id: Int, payee: Payee, baseline: Person, in_review: (Int, Payee)? = none }

data Order {
  id: Int,
  slot: Slot,
  entry_id: Int?,
  is_standing: Bool,
  status: Text,
  payee: Payee,
  run_of: Int? = none,
  repeat_of: Int? = none,

  // What its entry's edits have done since it was released.
  has_entry_moved: Bool = false,
  is_entry_someone_else: Bool = false,
}

// What an edit did to one instruction.
data Outcome { order_id: Int, is_standing: Bool, effect: Text }

data Edit { status: Text, class: Text? = none, outcomes: List<Outcome> = [] }

type Model {
  senders: List<TestClient>,
  agent: TestClient,
  entries: List<Entry>,  // one for each slot
  orders: List<Order> = [],
  edits: Map<Int, Edit> = Map(),
  first_seen: Map<Int, List<Text>> = Map(),  // what each edit listed as its review began
  slot: Slot = :anns,
  today: Date = Date { year: 2027, month: 3, day: 1 },
}

fn Model.sender(self) -> TestClient { @senders[@slot.owner] }
fn Model.entry(self) -> edit Entry { @entries[Int(@slot)] }

// Picks count back from the slot's newest instruction.
fn Model.at(self, pick: Pick) -> Int {
  places = List.filled_by(@orders.size, at => at).filter(at => @orders[at].slot == @slot)
  places[places.size - 1 - pick % places.size]
}

// ## Steps

fn is_accepted(reply: Reply) -> Bool {
  expect reply.status() is 200 | 201 | 204 | 409
  reply.status() != 409
}

fn Model.take_edit(edit self, id: Int, payee: Payee, is_same: Bool) {
  entry = copy @entry()
  has_moved = payee.place != entry.payee.place
  var outcomes = List<Outcome>()
  for edit order in @orders {
    if order.entry_id == entry.id and (order.status == "released" or order.status == "collected") {
      if has_moved { order.has_entry_moved = true }
      if not is_same { order.is_entry_someone_else = true }
    }

    if not order.is_open_on(entry) { continue }
    var effect = "kept"
    if not is_same { order.entry_id = none }
    if order.status != "released" {
      effect = if not is_same { "detached" } else if has_moved { "paused" } else { "updated" }
      if effect != "updated" { order.status = effect }
      if is_same { order.payee.person = payee.person }
    }

    outcomes.push(Outcome { order_id: order.id, is_standing: order.is_standing, effect })
  }

  class = if not is_same {
    "different_person"
  } else if has_moved {
    "new_destination"
  } else {
    "spelling_fix"
  }

  @edits[id] = Edit { status: "applied", class, outcomes }
  @entry().payee = payee
}

fn Model.change(edit self, payee: Payee) {
  entry = copy @entry()
  reply = edit_to(@sender(), entry.id, payee.details())
  expect is_accepted(reply) == (entry.in_review is none and payee != entry.payee)
  if not is_accepted(reply) { return }

  id = reply.int_at("id")
  to_current = are_one(entry.payee.person, payee.person)
  if payee.person == entry.payee.person {
    @take_edit(id, payee, is_same: true)
  } else if to_current is some(is_same) and to_current == are_one(entry.baseline, payee.person) {
    @take_edit(id, payee, is_same)
    if not is_same { @entry().baseline = payee.person }
  } else {
    @entry().in_review = (id, payee)
    @edits[id] = Edit { status: "in_review" }
    @first_seen[id] = @listed_ids(id)
  }
}

fn new_entry(sender: TestClient) -> Entry {
  payee = Payee { person: Person { given: :rosa }, place: :leon }
  Entry { id: add_recipient(sender, payee.details()), payee, baseline: payee.person }
}

fn Order.is_open_on(self, entry: Entry) -> Bool {
  @entry_id == entry.id and @status != "collected" and @status != "canceled"
}

// The sender then saves Rosa again, so that the slot always has an entry.
fn Model.remove(edit self) {
  entry = copy @entry()
  is_allowed = entry.in_review is none and not @orders.any(order => order.is_open_on(entry))
  expect is_accepted(@sender().delete("/recipients/{entry.id}")) == is_allowed
  if not is_allowed { return }

  expect @sender().get("/recipients/{entry.id}").status() == 404
  saved_again = new_entry(@sender())
  @entry() = saved_again
}

// Every standing instruction here is weekly, and each try at a run is a week after the last.
fn Model.release(edit self, at: Int) {
  order = copy @orders[at]
  reply = if order.is_standing {
    move_clock(24h * 7)
    @today = @today.plus_days(7) else panic("a test is short")
    release_run(@agent, order.id, "{@today}")
  } else {
    act(@agent, order.id, "release")
  }

  uncollected = @orders.count(run => run.run_of == order.id and run.status == "released")
  expect is_accepted(reply)
    == (order.status == "active" and @entry().in_review is none and uncollected < 3)
  if not is_accepted(reply) { return }

  // Money only ever goes out to whoever the entry names now, at the place that it names.
  expect details_in(reply) == @entry().payee.details()
  released = Order { ..order, id: reply.int_at("id"), is_standing: false, status: "released" }
  if order.is_standing {
    @orders.push(Order { ..released, run_of: order.id })
  } else {
    @orders[at] = released
  }
}

fn Model.repeat(edit self, at: Int) {
  (order, entry) = (copy @orders[at], copy @entry())
  reply = repeat_pickup(@sender(), order.id)
  expect is_accepted(reply)
    == (order.status == "collected"
      and order.entry_id == entry.id
      and entry.in_review is none
      and not order.is_entry_someone_else)
  if not is_accepted(reply) { return }

  @orders.push(Order {
    id: reply.int_at("id"),
    slot: @slot,
    entry_id: entry.id,
    is_standing: false,
    status: if order.has_entry_moved { "paused" } else { "active" },
    payee: entry.payee,
    repeat_of: order.id,
  })
}

// The other sender tries all that this one could do.
fn Model.intrude(self, order_id: Int) {
  (other, entry) = (@senders[1 - @slot.owner], @entry())
  version = @agent.get("/recipients/{entry.id}").int_at("version")
  body = json.object().put("version", version).put("details", named("Eva")).finish()
  expect other.post("/recipients/{entry.id}/edits", body).status() == 404
  expect other.delete("/recipients/{entry.id}").status() == 404
  expect confirm_at(other, order_id, entry.payee.place.name).status() == 404
  expect act(other, order_id, "cancel").status() == 404
  expect repeat_pickup(other, order_id).status() == 404
  if entry.in_review is some((id, _)) { expect withdraw_edit(other, id).status() == 404 }
}

fn Model.take_step(edit self, step: Step) {
  (sender, entry) = (@sender(), copy @entry())
  match step {
    :turn_to(slot) => @slot = slot
    :change(payee) => @change(payee)
    :rename(given) =>
      @change(Payee { ..entry.payee, person: Person { ..entry.payee.person, given } })
    :respell(surname) =>
      @change(Payee { ..entry.payee, person: Person { ..entry.payee.person, surname } })
    :move_to(place) => @change(Payee { ..entry.payee, place })
    :remove => @remove()
    :decide(is_same) => if @entry().in_review.take() is some((id, payee)) {
      expect is_accepted(
        give_verdict(@agent, id, if is_same { "same_person" } else { "different_person" })
      )
      expect @listed_ids(id).all(affected => @first_seen[id].has(affected))
      @take_edit(id, payee, is_same)
      @entry().baseline = payee.person
    }
    :withdraw => if @entry().in_review.take() is some((id, _)) {
      expect is_accepted(withdraw_edit(sender, id))
      @edits[id] = Edit { status: "withdrawn" }
    }
    :add(is_standing) => {
      reply = instruct(sender, entry.id, if is_standing { "weekly" } else { "once" })
      expect is_accepted(reply) == (entry.in_review is none)
      if not is_accepted(reply) { return }

      @orders.push(Order {
        id: reply.int_at("id"),
        slot: @slot,
        entry_id: entry.id,
        is_standing,
        status: "active",
        payee: entry.payee,
      })
    }
    :confirm(pick, place) => {
      edit order = @orders[@at(pick)]
      is_allowed = order.status == "paused" and place == entry.payee.place
      expect is_accepted(confirm_at(sender, order.id, place.name)) == is_allowed
      if is_allowed {
        order = Order { ..order, status: "active", payee: entry.payee }
      }
    }
    :release(pick) => @release(@at(pick))
    :amend(pick, payee) => {
      edit order = @orders[@at(pick)]
      is_allowed = order.status == "released" and payee != order.payee
      expect is_accepted(amend_to(@agent, order.id, payee.details())) == is_allowed
      if is_allowed { order.payee = payee }
    }
    :collect(pick) => {
      edit order = @orders[@at(pick)]
      expect is_accepted(act(@agent, order.id, "collect")) == (order.status == "released")
      if order.status == "released" { order.status = "collected" }
    }
    :repeat(pick) => @repeat(@at(pick))
    :cancel(pick, by_agent) => {
      edit order = @orders[@at(pick)]
      is_allowed = order.status != "collected"
        and order.status != "canceled"
        and (by_agent or order.status != "released")
      expect is_accepted(act(if by_agent { @agent } else { sender }, order.id, "cancel"))
        == is_allowed
      if is_allowed { order.status = "canceled" }
    }
    :intrude(pick) => @intrude(@orders[@at(pick)].id)
  }
}

// ## Comparing

// Reads one field of each item in one of the reply's lists.
fn column(reply: Reply, list: Str, field: Str) -> List<Text> {
  List.filled_by(reply.int_at("{list}.size"), i => reply.json_at("{list}.{i}.{field}"))
}

fn Model.listed_ids(self, edit_id: Int) -> List<Text> {
  shown = @agent.get("/edits/{edit_id}")
  ["pickups", "standing_instructions"].flat_map(list => column(shown, list, "instruction.id"))
}

fn Model.compare_book(self, owner: Size) {
  entries = Slot.all
    .filter(slot => slot.owner == owner)
    .map(slot => @entries[Int(slot)])
    .sorted_by(entry => entry.id)
  saved = @senders[owner].get("/recipients")
  expect saved.int_at("items.size") == entries.size
  for i, entry in entries {
    expect saved.int_at("items.{i}.id") == entry.id
    expect details_in(saved, "items.{i}.details") == entry.payee.details()
    expect saved.json_at("items.{i}.baseline_name") == json.encode(entry.baseline.name())
  }

  orders = @orders.filter(order => order.slot.owner == owner)
  listed = @senders[owner].get("/instructions")
  expect listed.int_at("items.size") == orders.size
  for i, order in orders {
    expect listed.text_at("items.{i}.status") == order.status
    expect details_in(listed, "items.{i}.details") == order.payee.details()
    expect listed.json_at("items.{i}.recipient_id") == json.encode(order.entry_id)
    expect listed.json_at("items.{i}.repeat_of") == json.encode(order.repeat_of)
  }

  left_behind = @senders[owner].get("/instructions?differs_from_entry=true")
  expect column(left_behind, "items", "id") == @differing(orders)
}

// Returns the ids of the orders that have no entry, or other details than it has.
fn Model.differing(self, orders: [Order]) -> List<Text> {
  orders
    .filter(
      order => not @entries.any(entry => order.entry_id == entry.id and order.payee == entry.payee)
    )
    .map(order => "{order.id}")
}

fn compare_outcomes(shown: Reply, field: Str, outcomes: [Outcome]) {
  for (list, is_standing) in [("pickups", false), ("standing_instructions", true)] {
    expected = outcomes.filter(outcome => outcome.is_standing == is_standing)
    expect column(shown, list, "instruction.id") == expected.map(outcome => "{outcome.order_id}")
    expect column(shown, list, field) == expected.map(outcome => json.quote(outcome.effect))
  }
}

// What an agent is shown during a review is what each verdict would do.
fn Model.compare_review(self, slot: Slot) {
  (id, payee) = @entries[Int(slot)].in_review else return
  shown = @agent.get("/edits/{id}")
  for (field, is_same) in [("if_same_person", true), ("if_different_person", false)] {
    var decided = Model { ..copy self, slot }
    decided.take_edit(id, payee, is_same)
    compare_outcomes(shown, field, decided.edits[id].outcomes)
  }
}

// What an edit did stays on record, whatever has happened since.
fn Model.compare_history(self) {
  for id, expected in @edits {
    shown = @agent.get("/edits/{id}")
    expect shown.text_at("status") == expected.status
    expect shown.json_at("class") == json.encode(expected.class)
    if expected.status != "in_review" { compare_outcomes(shown, "effect", expected.outcomes) }
  }
}

fn Model.compare(self) {
  for owner in 0..@senders.size { @compare_book(owner) }
  for slot in Slot.all { @compare_review(slot) }

  waiting = @edits.filter_map((id, made) => if made.status == "in_review" { "{id}" } else { none })
  expect column(@agent.get("/edits?status=in_review"), "items", "id") == waiting
  left_behind = @agent.get("/instructions?status=released&differs_from_entry=true")
  expect column(left_behind, "items", "id")
    == @differing(@orders.filter(order => order.status == "released"))
}

// Every slot begins with a standing instruction, a pickup that's waiting and one that's released.
const opening: List<Step> = [:add(is_standing: true), :release(0), :add(is_standing: false)]

fn play(steps: [Step]) {
  with_server(() => {
    (senders, agent) = ([add_sender("ann"), add_sender("bo")], add_agent("gus"))
    entries = Slot.all.map(slot => new_entry(senders[slot.owner]))
    var model = Model { senders, agent, entries }
    for slot in reverse Slot.all {
      model.slot = slot
      for step in opening { model.take_step(step) }
    }

    model.compare()
    for step in steps {
      model.take_step(step)
      model.compare()
    }

    model.compare_history()
  })
}

test "the server agrees with a plain model" (steps: Steps) {
  set_time_limit(5m)
  play(steps)
}

// Generated steps seldom line up as these do.

test "the baseline stays through small fixes, and moves with a decision or a different person" {
  play([
    :respell(:navasaldana),
    :move_to(:silao),
    :respell(:navas_aldana),
    :withdraw,
    :respell(:navas_aldana),
    :decide(is_same: each(true, false)),
    :respell(:navasaldana),
    :respell(:nava_saldana),
    :withdraw,
    :rename(:ines),
    :respell(:nava_saldana),
  ])
}

test "a typo waits for an agent, and so does undoing it" {
  play([
    :respell(:nava_saldata),
    :release(0),
    :decide(is_same: each(true, false)),
    :respell(:nava_saldana),
  ])
}

test "whatever is tried during a review, the verdict affects only what the agent first saw" {
  play([
    :move_to(:silao),
    :rename(:rosalia),
    :confirm(0, :silao),
    :confirm(2, :silao),
    :add(is_standing: true),
    :add(is_standing: false),
    :release(0),
    :release(2),
    :amend(1, Payee { person: Person { given: :lia }, place: :silao }),
    :collect(1),
    :repeat(1),
    :cancel(0, by_agent: false),
    :remove,
    :decide(is_same: each(true, false)),
    :add(is_standing: false),
  ])
}

test "an entry can be removed once its last pickup is over, or has left it" {
  ending: Step = each(:collect(1), :cancel(1, by_agent: true), :rename(:ines))
  play([
    :cancel(0, by_agent: false),
    :move_to(:silao),
    :remove,
    :cancel(2, by_agent: false),
    :remove,
    ending,
    :remove,
    :add(is_standing: true),
    :rename(:roza),
    :confirm(3, :leon),
  ])
}

test "a repeat goes by the edits that the old pickup missed, and follows later ones as any other" {
  edits: List<Step> = [:rename(:roza), :move_to(:silao), :rename(:ines), :rename(:rosalia)]
  (missed, later) = (each(edits), each(edits))
  play([
    :collect(1),
    missed,
    :decide(is_same: true),
    :repeat(1),
    later,
    :decide(is_same: false),
    :release(0),
    :confirm(0, :silao),
    :release(0),
    :collect(0),
    :repeat(0),
  ])
}
