// Compares a generated harbor's booklet with a plain model's, in the days around a change of the
// clocks. The model is written from README.md, with its own copy of each change, and uses none of
// the program's helpers.
import time
import ./booklet
import ./harbor_file
import ./layout
import ./predictions
import ./timetable { Dates, Timetable }

// The clocks change `at` minutes after the start of `date` in UTC. St John's go back over midnight,
// and Apia's skip a day.
table Change | zone: Str             | date: Str    | at: Int | before: (Int, Str) | after: (Int, Str) {
  spring     | "Europe/London"       | "2027-03-28" | 60      | (0, "GMT")         | (60, "BST")
  autumn     | "Europe/London"       | "2027-10-31" | 60      | (60, "BST")        | (0, "GMT")
  half_hour  | "Australia/Lord_Howe" | "2027-04-03" | 900     | (660, "+11")       | (630, "+1030")
  midnight   | "America/St_Johns"    | "2010-11-07" | 151     | (-150, "NDT")      | (-210, "NST")
  date_line  | "Pacific/Apia"        | "2011-12-30" | 600     | (-600, "-10")      | (840, "+14")
}

// Times are in half hours, so that tides often meet one another and the change.
type HalfHours = Int where -47 <= it <= 47
type Tenths = Int where -30 <= it <= 30
type Ratio = Int where 1 <= it <= 30
type Day = Int where -2 <= it <= 2

// `time` is as it's written in the row, counted from the start of the change's date.
data Row { time: HalfHours, offset: HalfHours, is_low: Bool, height: Tenths }
data Settings { time: HalfHours?, ratio: Ratio?, add: Tenths? }

data Job {
  change: Change,
  has_zone: Bool,
  has_offsets: Bool,
  supplied: HalfHours?,
  high: Settings,
  low: Settings,
  from: Day?,
  to: Day?,
}

fn Job.date(self, day: Int) -> time.Date {
  time.Date.parse(@change.date)?.plus_days(day) else panic("that's a date")
}

fn clock(minutes: Int) -> Text { "{(minutes / 60).zero_pad(2)}:{(minutes % 60).zero_pad(2)}" }

fn signed(halves: Int) -> Text {
  "{if halves < 0 { "-" } else { "+" }}{clock(halves.abs() * 30)}"
}

fn decimal(hundredths: Int) -> Text {
  sign = if hundredths < 0 { "-" } else { "" }
  "{sign}{hundredths.abs() / 100}.{(hundredths.abs() % 100).zero_pad(2)}"
}

fn Job.harbor_text(self) -> Text {
  var text = ""
  if @has_zone { text += "zone {@change.zone}\n" }
  if @supplied is some(offset) { text += "supplied {signed(offset)}\n" }
  for (kind, settings) in [("high", @high), ("low", @low)] {
    if settings.add is some(add) { text += "{kind} add {decimal(add * 10)}\n" }
    if settings.ratio is some(ratio) { text += "{kind} ratio {decimal(ratio * 10)}\n" }
    if settings.time is some(halves) { text += "{kind} time {signed(halves)}\n" }
  }

  text
}

fn Job.predictions_text(self, rows: [Row]) -> Text {
  var text = "date,time,kind,height,id\n"
  for id, row in rows {
    text += "{@date(row.time.floor_div(48))},{clock(row.time.floor_mod(48) * 30)}"
    if @has_offsets { text += signed(row.offset) }
    text += ",{if row.is_low { "L" } else { "H" }},{decimal(row.height * 10)},{id}\n"
  }

  text
}

const bands = `
  width 70
  height 200
  day heading
    |{date}
  tide
    |{tide.id} {time} [{clock}] [{offset:.2}] {height:.2} of {booklet.count()}
  `

// Returns the lines that aren't blank, or why there are none.
fn Job.printed(self, rows: [Row]) -> List<Text> {
  text = {
    supplied = predictions.read(@predictions_text(rows))
    tides = harbor_file.read(@harbor_text()).tides(supplied.tides)
    dates = Dates { from: @from.map(day => @date(day)), to: @to.map(day => @date(day)) }
    given = layout.Given { extra_columns: supplied.extra_columns }
    booklet.typeset(layout.read(bands, given), Timetable(tides, dates)).text
  } catch mistake {
    reasons = ["supplied", "same time", "its date is earlier", "no tides"]
    return [reasons.first_where(reason => mistake.message.contains(reason)) else mistake.message]
  }

  text.split('\u{c}')
    .list()
    .flat_map(page => page.lines().map(line => Text(line.trim())))
    .filter(line => not line.is_empty())
}

// The moments are in minutes from the start of the change's date.
data Expected { supplied: Int, moved: Int, day: Int, text: Text }

fn Job.expected(self, id: Int, row: Row) -> Expected {
  settings = if row.is_low { @low } else { @high }
  halves: HalfHours? = if @has_offsets { row.offset } else { @supplied }
  supplied = (row.time - (halves else 0)) * 30
  moved = supplied + (settings.time else 0) * 30

  (zone_ahead, name) = if moved < @change.at { @change.before } else { @change.after }
  ahead: Int? = if @has_zone { zone_ahead } else { halves.map(count => count * 30) }
  shown = moved + (ahead else 0)
  hours: Text = if ahead is some(minutes) { decimal(minutes * 100 / 60) } else { "" }
  height = decimal(row.height * (settings.ratio else 10) + (settings.add else 0) * 10)
  abbreviation = if @has_zone { name } else { "" }
  text = "{id} {clock(shown.floor_mod(1440))} [{abbreviation}] [{hours}] {height}"
  Expected { supplied, moved, day: shown.floor_div(1440), text }
}

fn Job.modeled(self, rows: [Row]) -> List<Text> {
  if @has_zone and not @has_offsets and @supplied is none { return ["supplied"] }

  all = List.filled_by(rows.size, id => @expected(id, rows[id])).sorted_by(tide => tide.moved)
  if all.any(a => all.count(b => a.supplied == b.supplied or a.moved == b.moved) > 1) {
    return ["same time"]
  }

  if all.any(a => all.any(b => a.moved < b.moved and a.day > b.day)) {
    return ["its date is earlier"]
  }

  kept = all.filter(tide => (@from else -9) <= tide.day <= (@to else 9))
  if kept.is_empty() { return ["no tides"] }

  var lines = List<Text>()
  for day in kept.chunks_by(tide => tide.day) {
    lines.push("{@date(day[0].day)}")
    for tide in day { lines.push("{tide.text} of {kept.size}") }
  }

  lines
}

test "any harbor's booklet is the one that the model makes" (
  first: Row,
  others: List<Row>,
  job: Job,
) {
  rows = [first] + others
  expect job.printed(rows) == job.modeled(rows)
}

// Generated tides are often refused, and seldom fall just beside the change.
test "a tide in every half hour around each change is where the model puts it" {
  rows = List.filled_by(95, n => Row {
    time: n * 7 % 95 - 47,
    offset: 0,
    is_low: n * 7 % 95 % 2 == 0,
    height: n % 61 - 30,
  })

  job = Job {
    change: each(Change.all),
    has_zone: true,
    has_offsets: each(true, false),
    supplied: -7,
    high: Settings { time: 3, ratio: 8, add: none },
    low: Settings { time: each(-47, -1, 47), ratio: none, add: -1 },
    from: each(none, 0),
    to: 1,
  }

  expected = job.modeled(rows)
  expect job.printed(rows) == expected

  // Only clocks that go back into another date can have these tides refused.
  expect expected.size > 1 or (job.change == :midnight and expected == ["its date is earlier"])
}
