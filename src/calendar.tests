pub fn day(text: Str) -> Date { Date.parse(text) else panic("a test wrote a bad date") }

test "a monthly instruction uses a shorter month's last day, and then goes back to its own" {
  monthly = Calendar { starts_on: day("2027-03-31"), period: :month }
  days = monthly.days_through_next(day("2028-03-30"))
  expect days.size == 13
  expect days[..3] == [day("2027-03-31"), day("2027-04-30"), day("2027-05-31")]
  expect days[11..] == [day("2028-02-29"), day("2028-03-31")]
}

// Decides by looking at the one day, where the code counts periods.
pub fn is_due_day(calendar: Calendar, date: Date) -> Bool {
  (starts_on, elapsed) = (calendar.starts_on, time.days_between(calendar.starts_on, date))
  elapsed >= 0 and match calendar.period {
    :week => date.weekday() == starts_on.weekday()
    :two_weeks => elapsed % 14 == 0
    :month => date.day == starts_on.day
      or (date.day < starts_on.day and date == date.year_month().last_day())
  }
}

test "the current and next days agree with a walk through two Februaries, from every start" {
  period = each(Period.all)
  for starts_on in day("2027-12-01").through(day("2028-03-01")) {
    calendar = Calendar { starts_on, period }
    var past = List<Date>()
    for today in day("2027-11-01").through(day("2029-04-01")) {
      if is_due_day(calendar, today) { past.push(today) }
      next = calendar.next(today)
      expect calendar.current(today) == past.last()
      expect next > today
      expect today.through(next)[1..].filter(date => is_due_day(calendar, date)) == [next]
      expect calendar.days_through_next(today) == past + [next]
    }
  }
}
