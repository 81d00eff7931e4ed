// Reads a CSV file of predicted high and low waters.
import csv
import time
import ./clock { MinuteOfDay, OffsetMinutes, clock_text, minutes_per_day, parse_time }
import ./mistake { Mistake }
import ./number { Number, digit_limits }

const required_columns: [Str; 4] = ["date", "time", "kind", "height"]

pub type Kind = high | low

// A tide that's just been read has its row's date and time, which may be a standard port's. One
// that `Harbor.tides` returns has the harbor's.
pub data Tide {
  date: time.Date,
  minute: MinuteOfDay,         // by the same clocks as the date
  offset: OffsetMinutes?,      // how far those clocks are ahead of UTC, if that's known
  abbreviation: Text? = none,  // of those clocks' zone at that moment, such as BST
  kind: Kind,
  height: Number,
  extras: List<Text>,  // a cell for each of the extra columns
  line: Int,
}

// The tides are in the order of their rows. Extra columns, such as a moon's phase, are kept as
// text.
pub data Predictions { tides: List<Tide>, extra_columns: List<Text> }

// Returns the time of day, as in "04:12".
pub fn Tide.time_text(self) -> Text { clock_text(@minute) }

// Returns the minutes since 1970. If the rows have no offsets, their dates and times set the order.
pub fn Tide.instant(self) -> Int {
  Int(@date.day_number()) * minutes_per_day + @minute - (@offset else 0)
}

// Time order rests on `instant`, so this ties it to the calendar and the clock.
pub proof fn instants_follow_the_clock(a: Tide, b: Tide) {
  claim if a.offset == b.offset {
    (a.instant() < b.instant()) == (a.date < b.date or (a.date == b.date and a.minute < b.minute))
  }
}

pub fn read(text: Str) -> Predictions {
  read_rows(text) catch csv.ParseError(e) {
    fail Mistake { line: e.line, message: "{e.kind.message()}" }
  }
}

fn read_rows(text: Str) -> Predictions {
  check_first_row(text)
  var rows = csv.named_reader(text, ',')
  rows.rename_columns(name => name.trim().lower_ascii())
  for name in required_columns {
    if not rows.names.has(name) {
      fail Mistake { line: none, message: "the first row doesn't name a `{name}` column" }
    }
  }

  extra_columns = rows.names.filter(name => not name.is_empty() and not required_columns.has(name))
  var tides = List<Tide>()
  while next_row(edit rows) {
    tide = read_tide(rows, extra_columns)
    if tides.first() is some(first) and (first.offset is none) != (tide.offset is none) {
      fail Mistake { line: tide.line, message: "give a UTC offset with every time, or with none" }
    }

    tides.push(tide)
  }

  Predictions { tides, extra_columns }
}

// A named reader takes its first row as it's made, so that row never comes to `next_row`.
fn check_first_row(text: Str) {
  var rows = csv.reader(text, ',')
  _ = next_row(edit rows)
}

// CSV lets a quoted cell hold line breaks, but then two ditto marks would swallow a tide.
fn next_row(edit rows: csv.Reader) -> Bool {
  has_row = rows.next() catch e {
    // If the row ran on before it went wrong, the later line may have nothing wrong with it.
    if e.line > rows.line { fail broken_row(rows) }
    fail e
  }

  if has_row and rows.row.any(text => text.has('\n') or text.has('\r')) { fail broken_row(rows) }
  has_row
}

fn broken_row(rows: csv.Reader) -> Mistake {
  Mistake {
    line: rows.line,
    message: "a quoted cell holds a line break, but a row has to be one line",
  }
}

fn read_tide(rows: csv.Reader, extra_columns: [Text]) -> Tide {
  date = time.Date.parse(cell(rows, "date"))
    else fail bad_cell(rows, "date", "a real date such as 2027-01-31")
  (minute, offset) = parse_time(cell(rows, "time"))
    else fail bad_cell(rows, "time", "a time such as 04:12 or 04:12+01:00")
  kind =
    parse_kind(cell(rows, "kind").lower_ascii()) else fail bad_cell(rows, "kind", "high or low")
  height = Number.read(cell(rows, "height"))
    else fail bad_cell(rows, "height", "a number with {digit_limits}")

  extras = extra_columns.map(name => Text(cell(rows, name)))
  Tide { date, minute, offset, kind, height, extras, line: rows.line }
}

fn cell(rows: csv.Reader, name: Str) -> Str {
  from rows

  (rows.get(name) else panic("the first row was checked for this column")).trim()
}

fn bad_cell(rows: csv.Reader, name: Str, expected: Str) -> Mistake {
  Mistake {
    line: rows.line,
    message: "the {name} is `{cell(rows, name)}`, but should be {expected}",
  }
}

table parse_kind(word: Str) -> Kind? {
  "high" or "hw" or "h" => :high
  "low" or "lw" or "l"  => :low
  else                  => none
}
