// Puts tides in time order, and groups them into days and months.
import time
import ./mistake { Mistake }
import ./predictions { Tide }
import ./span { Span, tiles }

// The dates that a booklet covers. Both ends are included, and either may be left open.
pub data Dates { from: time.Date? = none, to: time.Date? = none }

fn Dates.has(self, date: time.Date) -> Bool {
  (@from else date) <= date and date <= (@to else date)
}

spec fn is_outside(date: time.Date, dates: Dates) -> Bool {
  (dates.from is some(first) and date < first) or (dates.to is some(last) and date > last)
}

// The days and the months are spans of `tides`.
pub type Timetable {
  pub readonly tides: List<Tide>,
  pub readonly days: List<Span>,
  pub readonly months: List<Span>,
}
  claim @tides.size > 0 and in_time_order(@tides)
  claim tiles(@days, 0, @tides.size) and every day in @days { is_whole_day(day, @tides) }
  claim tiles(@months, 0, @tides.size) and every month in @months { is_whole_month(month, @tides) }

spec fn in_time_order(tides: [Tide]) -> Bool {
  every later in 0..tides.size {
    every earlier in 0..later { tides[earlier].instant() < tides[later].instant() }
  }
}

spec fn is_printable(tides: [Tide]) -> Bool {
  every later in 0..tides.size {
    every earlier in 0..later {
      tides[earlier].instant() < tides[later].instant()
        and day_key(tides[earlier]) <= day_key(tides[later])
    }
  }
}

// Says that the span holds all the tides of one date, and no others.
spec fn is_whole_day(day: Span, tides: [Tide]) -> Bool {
  day.end <= tides.size and every at in 0..tides.size {
    (day.start <= at < day.end) == (tides[at].date == tides[day.start].date)
  }
}

spec fn is_whole_month(month: Span, tides: [Tide]) -> Bool {
  month.end <= tides.size and every at in 0..tides.size {
    (month.start <= at < month.end)
      == (tides[at].date.year_month() == tides[month.start].date.year_month())
  }
}

// The order of all the tides is checked, even of those that are then left out for their dates.
pub fn Timetable.new(supplied: [Tide], dates: Dates = Dates {}) -> Timetable {
  // No tide within the dates is lost or repeated, and there are no others.
  claim if succeeds {
    is_permutation(result.tides, supplied.filter(tide => not is_outside(tide.date, dates)))
  }

  if supplied.is_empty() { fail Mistake { line: none, message: "there are no tides" } }

  var tides = copy supplied
  tides.sort_by_int(tide => tide.instant())
  check_order(tides)

  extent = "{tides[0].date} to {tides[tides.size - 1].date}"
  prove is_printable(tides)
  tides.retain(tide => dates.has(tide.date))
  prove is_printable(tides)
  if tides.is_empty() {
    fail Mistake {
      line: none,
      message: "there are no tides on the dates that were asked for. The tides run from {extent}",
    }
  }

  days = span.runs(tides.map(day_key))
  months = span.runs(tides.map(month_key))
  Timetable { tides, days, months }
}

fn month_key(tide: Tide) -> Int { Int(tide.date.year) * 100 + tide.date.month }
fn day_key(tide: Tide) -> Int { month_key(tide) * 100 + tide.date.day }

// Refuses sorted tides that can't be printed both in time order and a day at a time.
fn check_order(tides: [Tide]) {
  for at in 1..tides.size {
    earlier = tides[at - 1]
    later = tides[at]
    if later.instant() == earlier.instant() {
      fail Mistake { line: later.line, message: "line {earlier.line} has a tide at the same time" }
    }

    if day_key(later) < day_key(earlier) {
      fail Mistake {
        line: later.line,
        message: "by its UTC offset this tide follows line {earlier.line}, but its date is earlier",
      }
    }
  }
}

// These take the position of a tide.
pub fn Timetable.day_of(self, tide: Size) -> Span {
  claim @is_day_of(result, tide)

  span.holding(@days, tide)
}

pub fn Timetable.month_of(self, tide: Size) -> Span {
  claim @is_month_of(result, tide)

  span.holding(@months, tide)
}

// Takes a span of `days`, and returns a span of `tides`.
pub fn Timetable.tides_in(self, days: Span) -> Span {
  claim @is_tides_in(result, days) by {
    prove every at in 0..@tides.size {
      result.has(at) == any day in days.start..days.end { @days[day].has(at) }
    } by {
      span.run_has_no_gap(@days, @tides.size, days.start, days.end - 1, at)
    }
  }

  Span { start: @days[days.start].start, end: @days[days.end - 1].end }
}

// Each of these says that `found` holds all of a group's tides, and no others.
pub spec fn Timetable.is_day_of(self, found: Span, tide: Size) -> Bool {
  tide < found.end <= @tides.size
    and every at in 0..@tides.size { found.has(at) == (@tides[at].date == @tides[tide].date) }
}

pub spec fn Timetable.is_month_of(self, found: Span, tide: Size) -> Bool {
  tide < found.end <= @tides.size and every at in 0..@tides.size {
    found.has(at) == (@tides[at].date.year_month() == @tides[tide].date.year_month())
  }
}

pub spec fn Timetable.is_tides_in(self, found: Span, days: Span) -> Bool {
  found.end <= @tides.size and days.end <= @days.size and every at in 0..@tides.size {
    found.has(at) == any day in days.start..days.end { @days[day].has(at) }
  }
}

// Returns the positions of these days' tides, a whole day at a time.
pub spec fn Timetable.tides_on(self, days: [Int]) -> [Int] {
  days.flat_map(day => @tides_of_day(day))
}

spec fn Timetable.tides_of_day(self, day: Int) -> [Int] {
  if 0 <= day < @days.size { range_list(@days[day].start, @days[day].end) } else { [] }
}

pub proof fn days_follow_on(timetable: Timetable, start: Int, end: Int) {
  require 0 <= start < end <= timetable.days.size
  claim timetable.days[start].start < timetable.days[end - 1].end
  claim timetable.tides_on(range_list(start, end))
    == range_list(timetable.days[start].start, timetable.days[end - 1].end)

  if start + 1 < end { days_follow_on(timetable, start, end - 1) }
}
