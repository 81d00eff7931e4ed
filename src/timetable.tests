import ./helpers { tides_from }

fn timetable_of(times: [Str], dates: Dates = Dates {}) -> Timetable {
  rows = times.map(time => "{time} H 1")
  Timetable(tides_from(rows), dates)
}

fn sizes(spans: [Span]) -> List<Int> { spans.map(span => span.end - span.start) }

test "unsorted tides are put in order and grouped" {
  sorted =
    timetable_of(["2027-02-01 00:00", "2027-01-31 23:59", "2027-01-30 12:00", "2027-01-31 00:00"])
  expect sorted.tides.map(tide => tide.line) == [4, 5, 3, 2]
  expect sizes(sorted.days) == [1, 2, 1]
  expect sizes(sorted.months) == [3, 1]
  expect sorted.day_of(2) == Span { start: 1, end: 3 }
  expect sorted.month_of(3) == Span { start: 3, end: 4 }
}

test "the same day of another year is another day and month" {
  sorted = timetable_of(["9999-12-31 23:59", "0000-12-31 23:59", "2027-12-31 23:59"])
  expect sorted.tides.map(tide => tide.line) == [3, 4, 2]
  expect sizes(sorted.days) == [1, 1, 1] and sizes(sorted.months) == [1, 1, 1]
}

test "offsets settle the order on the night that the clocks go back" {
  sorted = timetable_of(["2027-10-31 01:10Z", "2027-10-31 01:50+01:00", "2027-10-31 01:50Z"])
  expect sorted.tides.map(tide => tide.line) == [3, 2, 4]
}

test "two tides at one moment are refused" {
  expect timetable_of(["2027-01-01 04:00", "2027-01-01 09:00", "2027-01-01 04:00"]) fails Mistake {
    line: some(4),
    message: "line 2 has a tide at the same time",
  }

  expect timetable_of(["2027-01-01 04:00Z", "2027-01-01 05:00+01:00"]) fails Mistake {
    line: some(3),
    ..,
  }
}

test "offsets that would split a day are refused" {
  expect timetable_of(["2027-01-02 00:10+01:00", "2027-01-01 23:50Z"]) fails Mistake {
    line: some(3),
    ..,
  }
}

test "an empty list is refused" {
  expect timetable_of([]) fails Mistake { line: none, message: "there are no tides" }
}

// An empty text leaves that end open.
fn between(from: Str, to: Str) -> Dates {
  Dates { from: time.Date.parse(from), to: time.Date.parse(to) }
}

const new_year: [Str; 4] = [
  "2027-12-30 23:59", "2027-12-31 00:00", "2028-01-01 23:59", "2028-01-02 00:00",
]

fn lines_between(from: Str, to: Str) -> List<Int> {
  timetable_of(new_year, between(from, to)).tides.map(tide => tide.line)
}

test "the dates include both their ends, and either may be open" {
  expect lines_between("2027-12-31", "2028-01-01") == [3, 4]
  expect lines_between("2027-12-31", "2027-12-31") == [3]
  expect lines_between("2027-12-31", "") == [3, 4, 5]
  expect lines_between("", "2028-01-01") == [2, 3, 4]
  expect lines_between("0000-01-01", "9999-12-31") == [2, 3, 4, 5]
}

test "dates that have no tides are refused" {
  expect timetable_of(
    new_year,
    each(between("2028-01-03", ""), between("", "2027-12-29")),
  ) fails Mistake {
    line: none,
    message: "there are no tides on the dates that were asked for. The tides run from 2027-12-30 to 2028-01-02",
  }
}

test "the order of tides outside the dates is still checked" {
  clash = each("2027-01-01 23:10Z", "2027-01-01 23:50Z")
  times = ["2027-01-02 00:10+01:00", clash, "2027-06-01 12:00Z"]
  expect timetable_of(times, between("2027-06-01", "")) fails Mistake { line: some(3), .. }
}
