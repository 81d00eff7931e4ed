// Compares generated booklets with a slow, plain typesetter, character for character. Each band is
// switched on or off, and the tides cross months and years, with or without UTC offsets. The model
// is written from README.md and NOTES.md, and uses none of the program's helpers.
import time
import ./booklet
import ./layout
import ./mistake { Mistake }
import ./predictions
import ./timetable { Dates, Timetable }

// December and March each come in two years.
const dates: [(Int, Int, Int); 10] = [
  (2027, 12, 30),
  (2027, 12, 31),
  (2028, 1, 1),
  (2028, 1, 2),
  (2028, 1, 31),
  (2028, 2, 29),
  (2028, 3, 1),
  (2029, 3, 1),
  (2029, 3, 2),
  (2029, 12, 31),
]

// These are far enough apart to put a day's clock times out of order.
table Zone | suffix: Str | minutes: Int {
  utc      | "Z"         | 0
  east     | "+02:30"    | 150
  west     | "-03:00"    | -180
}

type Digit = Int where 0 <= it <= 9
type Level = Int where -2 <= it <= 9

// A tide falls on `dates[date]`, and `slot` hours after 06:00 UTC.
data Sample { date: Digit, slot: Digit, level: Level, is_low: Bool, zone: Zone }

fn Sample.id(self) -> Text { "T{@date}{@slot}" }
fn Sample.year(self) -> Int { dates[@date].0 }
fn Sample.month(self) -> Int { dates[@date].1 }
fn Sample.day(self) -> Int { dates[@date].2 }
fn Sample.iso_date(self) -> Text { "{@year()}-{@month().zero_pad(2)}-{@day().zero_pad(2)}" }

fn Sample.clock(self) -> Text {
  minutes = (6 + @slot) * 60 + @zone.minutes
  "{(minutes / 60).zero_pad(2)}:{(minutes % 60).zero_pad(2)}"
}

fn same_month(a: Sample, b: Sample) -> Bool { a.year() == b.year() and a.month() == b.month() }

type Part =
  | page_heading
  | page_footing
  | column_heading
  | column_footing
  | month_heading
  | month_footing
  | between_days
  | between_months
  | day_heading
  | day_footing
  | day_margin
  | drying_note
  | top_note
  | leap_note
  | fall_note

table source_of(part: Part) -> List<Text> {
  :page_heading   => ["page heading", `|{page.first(tide.id)}{fill "."}{page.last(tide.id)}`]
  :page_footing   => ["page footing", "if page % 2 == 0", `|{page}: {page.count(low)} low`, "end"]
  :column_heading => ["column heading", `> C{column} P{page} {column.list(date, " ")}`]
  :column_footing => ["column footing", "if continues", `|{column.count()}/{page.count()}`, "end"]
  :month_heading  => ["month heading", `|{year} {month.max(height)}{if continued then " again"}`]
  :month_footing  => ["month footing", `|{month.sum(height)} of {booklet.sum(height)}`]
  :between_days   => ["between days", `|-{day}`]
  :between_months => ["between months", `|={month_number}`, "|="]
  :day_heading    => ["day heading", `|D{day} P{page} C{column} {column.min(height)}`]
  :day_footing    => ["day footing", "if day.any(low)", `|{day.count(low)} low {onward}`, "end"]
  :day_margin     => ["day margin 2", `|{day}`, "|潮"]
  :drying_note    => [`footnote "*" when dries`, `> Dries at {page.list(tide.id where dries, " ")}`]
  :top_note       => [`footnote "†" when top`, `|{page.count(top)} at the top`]
  :leap_note      => ["footnote when year == 2028", "|Leap year"]
  :fall_note      => ["footnote when falls", `|{page.count(falls)} to fall far`]
}

type MonthStart = anywhere | column | page
type PageHeight = Int where 1 <= it <= 36
type UpToThree = Int where 1 <= it <= 3

table Gutter | text: Str {
  bar        | " │ "
  space      | " "
  empty      | ""
}

data Design {
  left_out: List<Part>,
  height: PageHeight,
  columns: UpToThree,
  across: UpToThree,
  gutter: Gutter,
  month_starts: MonthStart,
}

const column_width = 27

fn Design.has(self, part: Part) -> Bool { not @left_out.has(part) }

// This is as much as the columns can be given without growing, so some is left at the right.
fn Design.width(self) -> Int {
  column_width * @columns + (cells(@gutter.text) + 1) * (@columns - 1)
}

fn Design.source(self) -> Text {
  settings: List<Text> = [
    "width {@width()}",
    "height {@height}",
    "columns {@columns}",
    "gutter \"{@gutter.text}\"",
    "month starts {@month_starts}",
    "let dries = height < 0",
    "let top = height == month.max(height)",
    "let falls = height - next(height) > 6",
    `let onward = "{day.sum(height - previous(height))} {day.last(next(tide.id) otherwise "end")}"`,
    "tide across {@across}",
    `|{time}{kind:.1}{marks}`,
    "if height > 7",
    `|{tide.id} {height}`,
    "end",
  ]
  (settings + Part.all.filter(part => @has(part)).flat_map(part => source_of(part))).join("\n")
}

fn cells(text: Str) -> Int { text.char_count() + text.count("潮") }
fn padded(text: Str, width: Int) -> Text { text + " ".repeat(width - cells(text)) }
fn cell(lines: [Text], row: Int, width: Int) -> Text { padded(lines.get(row) else "", width) }

fn wrapped(words: [Text], width: Int) -> List<Text> {
  var lines = List<Text>()
  for word in words {
    if lines.last() is some(last) and last.size + 1 + word.size <= width {
      lines[lines.size - 1] += " {word}"
    } else {
      lines.push(word)
    }
  }

  lines
}

fn levels(tides: [Sample]) -> List<Int> { tides.map(tide => Int(tide.level)) }

// `all` is in time order, and so is every slice of it below.
data Model { design: Design, all: List<Sample> }

fn Model.month_of(self, tide: Sample) -> List<Sample> { @all.filter(s => same_month(s, tide)) }
fn Model.opens_month(self, tide: Sample) -> Bool { @month_of(tide).first() == tide }
fn Model.closes_month(self, tide: Sample) -> Bool { @month_of(tide).last() == tide }
fn Model.top_of(self, tide: Sample) -> Int { levels(@month_of(tide)).max() else panic("no tides") }

fn Model.previous(self, tide: Sample) -> Sample? { @all.filter(s => s.id() < tide.id()).last() }
fn Model.next(self, tide: Sample) -> Sample? { @all.filter(s => s.id() > tide.id()).first() }

fn Model.lines_if(self, part: Part, take lines: List<Text>) -> List<Text> {
  if @design.has(part) { lines } else { [] }
}

fn Model.tide(self, tide: Sample) -> List<Text> {
  var line = tide.clock() + if tide.is_low { "l" } else { "h" }
  if @design.has(:drying_note) and tide.level < 0 { line += "*" }
  if @design.has(:top_note) and tide.level == @top_of(tide) { line += "†" }
  if tide.level > 7 { [line, "{tide.id()} {tide.level}"] } else { [line] }
}

fn Model.rows(self, day: [Sample]) -> List<Text> {
  margin = @lines_if(:day_margin, ["{day[0].day()}", "潮"])
  margin_width = if margin.is_empty() { 0 } else { 2 }
  width = (column_width - margin_width) / @design.across
  var rows = List<Text>()
  for row in day.chunks(@design.across) {
    for at in 0..(if row.any(tide => tide.level > 7) { 2 } else { 1 }) {
      rows.push(row.map(tide => cell(@tide(tide), at, width)).join(""))
    }
  }

  List.filled_by(max(rows.size, margin.size), at => {
    cell(margin, at, margin_width) + cell(rows, at, 0)
  })
}

fn Model.day(self, day: [Sample], is_at_top: Bool, place: Str) -> List<Text> {
  first = day[0]
  is_new_month = @opens_month(first)
  var lines = List<Text>()
  if not is_at_top and is_new_month {
    lines += @lines_if(:between_months, ["={first.month()}", "="])
  }

  if not is_at_top and lines.is_empty() { lines += @lines_if(:between_days, ["-{first.day()}"]) }
  if is_at_top or is_new_month {
    again = if is_new_month { "" } else { " again" }
    lines += @lines_if(:month_heading, ["{first.year()} {@top_of(first)}{again}"])
  }

  lines += @lines_if(:day_heading, ["D{first.day()} {place}"]) + @rows(day)
  lows = day.count(tide => tide.is_low)
  rise = day.sum(tide => if @previous(tide) is some(other) { tide.level - other.level } else { 0 })
  onward = @next(day[day.size - 1]).map(tide => tide.id()) else "end"
  if lows > 0 {
    lines += @lines_if(:day_footing, ["{lows} low {rise} {onward}"])
  }

  if @closes_month(day[day.size - 1]) {
    lines += @lines_if(:month_footing, ["{levels(@month_of(first)).sum()} of {levels(@all).sum()}"])
  }

  lines
}

data Sheet { number: Int, tides: List<Sample> }

// Returns none if these tides can't make one column of this page.
fn Model.column(self, tides: [Sample], number: Int, page: Sheet, room: Int) -> List<Text>? {
  last = tides[tides.size - 1]
  if @design.month_starts != :anywhere and not same_month(tides[0], last) { return none }

  var words: List<Text> = ["C{number}", "P{page.number}"], body = List<Text>()
  lowest = levels(tides).min() else panic("no tides")
  for day in tides.chunks_by(tide => tide.date) {
    words.push(day[0].iso_date())
    body += @day(day, day[0] == tides[0], "P{page.number} C{number} {lowest}")
  }

  above = @lines_if(:column_heading, wrapped(words, column_width)) + body
  var below = List<Text>()
  if not @closes_month(last) {
    below = @lines_if(:column_footing, ["{tides.size}/{page.tides.size}"])
  }

  spare = try Size.of(room - above.size - below.size)
  above + List.filled(spare, Text("")) + below
}

fn Model.footnotes(self, tides: [Sample]) -> List<Text> {
  var lines = List<Text>(), words: List<Text> = ["Dries", "at"]
  words += tides.filter(tide => tide.level < 0).map(tide => tide.id())
  if @design.has(:drying_note) and words.size > 2 {
    for at, line in wrapped(words, @design.width() - 2) {
      lines.push(if at == 0 { "* {line}" } else { "  {line}" })
    }
  }

  tops = tides.count(tide => tide.level == @top_of(tide))
  if tops > 0 { lines += @lines_if(:top_note, ["† {tops} at the top"]) }
  if tides.any(tide => tide.year() == 2028) { lines += @lines_if(:leap_note, ["Leap year"]) }
  falls = tides.count(tide => @next(tide) is some(other) and tide.level - other.level > 6)
  if falls > 0 { lines += @lines_if(:fall_note, ["{falls} to fall far"]) }
  lines
}

// Returns the longest run of whole days that `set` accepts, as its size and its lines.
fn longest(tides: [Sample], set: fn([Sample]) -> List<Text>?) -> (Size, List<Text>)? {
  for end in reverse 1..tides.size + 1 {
    ends_day = end == tides.size or tides[end].date != tides[end - 1].date
    if ends_day and set(tides[..end]) is some(lines) { return (end, lines) }
  }

  none
}

// Returns none if these tides can't make one page.
fn Model.page(self, tides: [Sample], number: Int) -> List<Text>? {
  last = tides[tides.size - 1]
  if @design.month_starts == :page and not same_month(tides[0], last) { return none }

  width = @design.width()
  above = @lines_if(:page_heading, [tides[0].id().pad_end(width - 3, '.') + last.id()])
  var below = @footnotes(tides)
  if number % 2 == 0 {
    below += @lines_if(:page_footing, ["{number}: {tides.count(tide => tide.is_low)} low"])
  }

  room = @design.height - above.size - below.size
  sheet = Sheet { number, tides }
  var columns = List<List<Text>>(), done = 0
  for column in 1..=@design.columns {
    (count, lines) = longest(tides[done..], run => @column(run, column, sheet, room)) else (0, [])
    if count == 0 and done < tides.size { return none }
    columns.push(lines)
    done += count
  }

  if done < tides.size { return none }
  body = List.filled_by(room, row => {
    columns.map(lines => cell(lines, row, column_width)).join(@design.gutter.text)
  })

  (above + body + below).map(line => padded(line, width))
}

fn Model.booklet(self) -> Text {
  var pages = List<Text>(), done = 0
  while done < @all.size {
    (count, lines) = longest(@all[done..], run => @page(run, pages.size + 1))
      else return "refused {@all[done].iso_date()}"
    pages.push(lines.join("\n") + "\n")
    done += count
  }

  pages.join("\u{c}")
}

// The positions in `dates` of the first and the last day to print.
data Trim { from: Digit? = none, to: Digit? = none }

fn Trim.keeps(self, tide: Sample) -> Bool { (@from else 0) <= tide.date <= (@to else 9) }

fn date_at(position: Digit?) -> time.Date? {
  (year, month, day) = dates[try position]
  time.Date.of(year, month, day)
}

fn printed(samples: [Sample], has_offsets: Bool, source: Str, trim: Trim) -> Text {
  rows = samples.map(s => {
    clock = s.clock() + if has_offsets { s.zone.suffix } else { "" }
    "{s.iso_date()},{clock},{if s.is_low { "L" } else { "H" }},{s.level},{s.id()}\n"
  })

  {
    supplied = predictions.read("date,time,kind,height,id\n{rows.join("")}")
    given = layout.Given { extra_columns: supplied.extra_columns }
    asked = Dates { from: date_at(trim.from), to: date_at(trim.to) }
    booklet.typeset(layout.read(source, given), Timetable(supplied.tides, asked)).text
  } catch Mistake(mistake) {
    // Of a day that's too tall, this keeps just the date.
    "refused {mistake.message.cut_text(" takes ").0}"
  }
}

// Keeps one tide for each moment, in the order that they came.
fn distinct(generated: [Sample], has_offsets: Bool) -> List<Sample> {
  var samples = List<Sample>()
  for sample in generated {
    if samples.any(s => s.id() == sample.id()) { continue }
    samples.push(Sample { ..sample, zone: if has_offsets { sample.zone } else { :utc } })
  }

  samples
}

fn compare(generated: [Sample], has_offsets: Bool, design: Design, trim: Trim = Trim {}) {
  samples = distinct(generated, has_offsets)
  model = Model { design, all: samples.filter(s => trim.keeps(s)).sorted_by(s => s.id()) }
  output = printed(samples, has_offsets, design.source(), trim)
  if model.all.is_empty() {
    expect output.starts_with("refused there are no tides on the dates")
  } else {
    expect output == model.booklet()
  }
}

test "any booklet is the one that the model makes" (
  first: Sample,
  others: List<Sample>,
  has_offsets: Bool,
  design: Design,
) {
  compare([first] + others, has_offsets, design)
}

test "a booklet for some dates is the one that the model makes of just their tides" (
  first: Sample,
  others: List<Sample>,
  has_offsets: Bool,
  design: Design,
  trim: Trim,
) {
  compare([first] + others, has_offsets, design, trim)
}

test "each tide names the tides that are printed just before and after it" (
  first: Sample,
  others: List<Sample>,
  has_offsets: Bool,
  trim: Trim,
) {
  source = `
    width 11
    height 10
    month starts page
    tide
      |{previous(tide.id) otherwise "-"} {tide.id} {next(tide.id) otherwise "-"}
    `
  samples = distinct([first] + others, has_offsets)
  ids = samples.filter(s => trim.keeps(s)).map(s => s.id()).sorted()
  if ids.is_empty() { return }

  expected = List.filled_by(
    ids.size,
    at => "{ids.get(at - 1) else "-"} {ids[at]} {ids.get(at + 1) else "-"}",
  )
  output = printed(samples, has_offsets, source, trim).replace("\u{c}", "")
  expect output.words().list().join(" ") == expected.join(" ")
}

// Generated lists are mostly short, so this makes sure of full columns and several pages.
test "a crowded booklet with every band is the one that the model makes" {
  samples = List.filled_by(36, n => {
    at = n * n * 7 % 97
    Sample {
      date: n * 3 % 10,
      slot: at % 10,
      level: at % 12 - 2,
      is_low: n % 3 == 0,
      zone: Zone.all[at % 3],
    }
  })

  height = each(12..30)
  compare(samples, has_offsets: true, Design {
    left_out: [],
    height,
    columns: each(1, 2, 3),
    across: height % 3 + 1,
    gutter: Gutter.all[height / 3 % 3],
    month_starts: each(MonthStart.all),
  })
}
