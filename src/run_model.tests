// Takes generated steps on the real server and on a plain model of calendars, and compares them
// after each one. The model goes a day at a time, and calls none of the server's code.
import keys
import time { Date }
import server/scenarios { Reply, TestClient, move_clock }
import ./scenes {
  act, calendar_of, confirm_at, edit_to, give_verdict, instruct, named, queue_of, refusal,
  release_run, skip_run, with_entry,
}

with scenarios, Keys, keys.KeyChecks = scenes.test_keys()

// ## The model

type Schedule = weekly | biweekly | monthly

data Pickup { id: Int, day: Date, status: Text }

data Standing {
  id: Int,
  schedule: Schedule,
  starts_on: Date,
  status: Text = "active",
  pickups: List<Pickup> = [],
  skipped: List<Date> = [],
}

// One entry, with its standing instructions.
type Model {
  ann: TestClient,
  gus: TestClient,
  entry: Int,
  today: Date,
  location: Text = "Elektra León",
  in_review: Int? = none,
  orders: List<Standing> = [],
}

fn plus(day: Date, days: Int) -> Date { day.plus_days(days) else panic("a test is short") }

fn Standing.is_due_on(self, day: Date) -> Bool {
  match @schedule {
    :weekly => day.weekday() == @starts_on.weekday()
    :biweekly => time.days_between(@starts_on, day) % 14 == 0
    :monthly => day.day == @starts_on.day or (day.day < @starts_on.day and plus(day, 1).day == 1)
  }
}

// Lists the due days from the next back to the first. So the second, if there is one, is current.
fn Standing.days(self, today: Date) -> List<Date> {
  var days = List<Date>(), day = @starts_on
  loop {
    if @is_due_on(day) {
      days.insert(0, day)
      if day > today { return days }
    }

    day = plus(day, 1)
  }
}

fn Standing.is_open(self) -> Bool { @status == "active" or @status == "paused" }
fn Standing.uncollected(self) -> Int { @pickups.count(pickup => pickup.status == "released") }

fn Standing.paid(self, day: Date) -> Text? {
  @pickups.first_where(pickup => pickup.day == day and pickup.status != "canceled")?.status
}

fn Model.state(self, order: Standing, day: Date) -> Text {
  if order.paid(day) is some(status) { return status }
  if order.skipped.has(day) { return "skipped" }
  if day > @today { return "upcoming" }
  if day < order.days(@today)[1] { return "missed" }
  if order.status == "paused" { return "held by paused" }
  if @in_review is not none { return "held by edit_in_review" }
  if order.uncollected() >= 3 { "held by uncollected" } else { "due" }
}

fn Model.release_refusal(self, order: Standing, day: Date) -> Text? {
  if order.status != "active" { return "wrong_status" }
  if @in_review is not none { return "edit_in_review" }
  if order.paid(day) is not none { return "already_released" }
  if order.days(@today).get(1) != day { return "not_due" }
  if order.skipped.has(day) { return "skipped" }
  if order.uncollected() >= 3 { "uncollected" } else { none }
}

fn Model.skip_refusal(self, order: Standing, day: Date) -> Text? {
  if not order.is_open() { return "wrong_status" }
  if order.paid(day) is not none { return "already_released" }
  if not order.days(@today).first_items(2).has(day) { return "not_due" }
  if order.skipped.has(day) { "no_change" } else { none }
}

// ## Steps

type Pick = Int where 0 <= it < 4
type Days = Int where 0 <= it <= 31

// A day of the calendar, counted back from the next, or else some day close to today.
type Day = listed(Pick) | near(Days)

type Step =
  | add(Schedule, days_ahead: Days)
  | wait(Days)
  | release(Pick, Day)
  | release_all
  | pay_for_a_week
  | skip(Pick, Day)
  | end_pickup(Pick, Pick, is_collected: Bool)
  | move_away
  | confirm(Pick)
  | review
  | decide(is_same: Bool)
  | cancel(Pick)

type Steps = List<Step> where it.size <= 24

fn Model.date(self, order: Standing, day: Day) -> Date {
  days = order.days(@today)
  match day {
    :listed(pick) => days[pick % days.size]
    :near(offset) => plus(@today, offset - 15)
  }
}

// Checks the reply's code, and returns whether the request was accepted.
fn is_accepted(reply: Reply, status: Int, expected: Text?) -> Bool {
  if expected is some(code) {
    expect refusal(reply) == code
  } else {
    expect reply.status() == status
  }

  expected is none
}

fn Model.release(edit self, at: Int, day: Date) {
  order = copy @orders[at]
  is_shown_due = calendar_of(@ann, order.id).has("{short(day)} due")
  reply = release_run(@gus, order.id, "{day}")
  expect is_accepted(reply, 201, @release_refusal(order, day)) == is_shown_due
  if is_shown_due {
    @orders[at].pickups.push(Pickup { id: reply.int_at("id"), day, status: "released" })
  }
}

fn Model.set_open_to(edit self, status: Str) {
  for edit order in @orders {
    if order.is_open() { order.status = status }
  }
}

fn Model.take_step(edit self, step: Step) {
  match step {
    :add(schedule, days_ahead) => if @in_review is none {
      starts_on = plus(@today, days_ahead)
      id = instruct(@ann, @entry, schedule.name, "{starts_on}").int_at("id")
      @orders.push(Standing { id, schedule, starts_on })
    }
    :wait(days) => {
      move_clock(24h * days)
      @today = plus(@today, days)
    }
    :release(pick, day) => @release(@at(pick), @date(@orders[@at(pick)], day))
    :release_all => for at in 0..@orders.size { @release(at, @date(@orders[at], :listed(1))) }
    :pay_for_a_week => {
      @take_step(:release_all)
      @take_step(:wait(7))
    }
    :skip(pick, day) => {
      order = copy @orders[@at(pick)]
      date = @date(order, day)
      if is_accepted(skip_run(@ann, order.id, "{date}"), 200, @skip_refusal(order, date)) {
        @orders[@at(pick)].skipped.push(date)
      }
    }
    :end_pickup(pick, newest, is_collected) => {
      at = @at(pick)
      edit pickups = @orders[at].pickups
      edit pickup = pickups.get(pickups.size - 1 - newest) else return
      if pickup.status != "released" { return }
      expect act(@gus, pickup.id, if is_collected { "collect" } else { "cancel" }).status() == 200
      pickup.status = if is_collected { "collected" } else { "canceled" }
    }
    :move_away => if @in_review is none {
      @location += "!"
      expect @edit_entry(is_renamed: false).text_at("class") == "new_destination"
      @set_open_to("paused")
    }
    :confirm(pick) => if @orders[@at(pick)].status == "paused" {
      expect confirm_at(@ann, @orders[@at(pick)].id, @location).status() == 200
      @orders[@at(pick)].status = "active"
    }
    :review => if @in_review is none { @in_review = @edit_entry(is_renamed: true).int_at("id") }
    :decide(is_same) => if @in_review.take() is some(id) {
      expect give_verdict(@gus, id, if is_same { "same_person" } else { "different_person" })
          .status()
        == 200
      if not is_same { @set_open_to("detached") }
    }
    :cancel(pick) => {
      _ = act(@ann, @orders[@at(pick)].id, "cancel")
      @orders[@at(pick)].status = "canceled"
    }
  }
}

// Picks count back from the newest instruction.
fn Model.at(self, pick: Pick) -> Int { @orders.size - 1 - pick % @orders.size }

// Saves the model's location. Mario and María are always doubtful, in either direction.
fn Model.edit_entry(self, is_renamed: Bool) -> Reply {
  was_mario = @ann.get("/recipients/{@entry}").text_at("details.name.given_names") == "Mario"
  given_names = if was_mario == is_renamed { "María" } else { "Mario" }
  edit_to(@ann, @entry, named(given_names, at: @location))
}

// ## Comparing

fn short(day: Date) -> Text { "{day}".trim_prefix("2027-") }

fn Model.compare(self) {
  var queue = List<Text>()
  for order in @orders {
    days = order.days(@today).filter(day => order.is_open() or order.paid(day) is not none)
    runs = days.map(day => "{short(day)} {@state(order, day)}")
    expect calendar_of(@ann, order.id) == runs.first_items(100)
    queue.extend(runs.filter(run => run.contains(" due") or run.contains(" held")))
  }

  expect queue_of(@ann) == queue
  for state in ["due", "held"] {
    expect queue_of(@gus, "state={state}") == queue.filter(run => run.contains(state))
  }
}

// The weekly instruction then has two uncollected pickups, and its third run is due.
const opening: List<Step> = [
  :add(:monthly, 30),
  :add(:biweekly, 1),
  :add(:weekly, 0),
  :pay_for_a_week,
  :pay_for_a_week,
]

fn play(steps: [Step]) {
  with_entry("Mario", (ann, gus, entry) => {
    var model = Model { ann, gus, entry, today: Date { year: 2027, month: 3, day: 1 } }
    for step in opening { model.take_step(step) }
    for step in steps + [:release_all] {
      model.take_step(step)
      model.compare()
    }
  })
}

test "calendars, the queue and releases agree with a plain model" (steps: Steps) {
  set_time_limit(5m)
  play(steps)
}

// Generated steps seldom line up as these do.
test "the plain model agrees as each hold is added to the others, and then lifted" {
  play([
    :pay_for_a_week,
    :release_all,
    :skip(0, :listed(0)),
    :move_away,
    :review,
    :release_all,
    :confirm(0),
    :release_all,
    :decide(is_same: each(true, false)),
    :wait(7),
    :release_all,
    :wait(7),
    :end_pickup(0, 0, is_collected: each(true, false)),
    :confirm(2),
  ])
}
