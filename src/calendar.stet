// The days on which a standing instruction is due.
import time { Date }

pub type Period = week | two_weeks | month
pub data Calendar { starts_on: Date, period: Period }

pub spec fn Calendar.is_due_on(self, day: Date) -> Bool {
  elapsed = time.days_between(@starts_on, day)
  elapsed >= 0 and match @period {
    :week => elapsed % 7 == 0
    :two_weeks => elapsed % 14 == 0
    :month => day.day == min(@starts_on.day, time.days_in_month(day.year, day.month))
  }
}

// Returns the latest due day up to today, or none before the start.
pub fn Calendar.current(self, today: Date) -> Date? {
  claim (result is none) == @starts_on.is_after(today)
  claim if result is some(current) { @is_due_on(current) and not current.is_after(today) } by {
    if result is some(current) { months_are_in_order(@starts_on, current) }
  }

  claim if result is some(current) {
    every day: Date {
      if @is_due_on(day) and day.is_after(current) { day.is_after(today) }
    }
  } by {
    months_are_in_order(day, today)
  }

  count = @count_by(today)
  if count == 0 { none } else { @due_day(count - 1) }
}

// Returns the first due day after today.
pub fn Calendar.next(self, today: Date) -> Date {
  claim @is_due_on(result) and result.is_after(today)

  claim every day: Date {
    if @is_due_on(day) and result.is_after(day) { not day.is_after(today) }
  }

  @due_day(@count_by(today))
}

pub fn Calendar.days_through_next(self, today: Date) -> List<Date> {
  List.filled_by(@count_by(today) + 1, earlier => @due_day(earlier))
}

// Returns the due day that has `earlier` others before it. Each is counted from the start, so that
// the 31st comes back after a shorter month.
fn Calendar.due_day(self, earlier: Size) -> Date {
  day = match @period {
    :week => @starts_on.plus_days(7 * earlier)
    :two_weeks => @starts_on.plus_days(14 * earlier)
    :month => @starts_on.plus_months(earlier)
  }

  day else panic("the next due day is before the year 10000")
}

// Returns how many due days have come, including today.
fn Calendar.count_by(self, today: Date) -> Size {
  if @starts_on.is_after(today) { return 0 }
  match @period {
    :week => time.days_between(@starts_on, today) / 7 + 1
    :two_weeks => time.days_between(@starts_on, today) / 14 + 1
    :month => {
      months = @starts_on.year_month().months_until(today.year_month())
      if @due_day(months).is_after(today) { months } else { months + 1 }
    }
  }
}

proof fn months_are_in_order(a: Date, b: Date) {
  spec months_apart = (b.year - a.year) * 12 + b.month - a.month
  claim if months_apart > 0 { b.is_after(a) }
  claim if months_apart < 0 { a.is_after(b) }
  claim if months_apart == 0 { time.days_between(a, b) == b.day - a.day }
}
