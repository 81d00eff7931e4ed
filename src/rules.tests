// Checks the rules in NOTES.md on generated booklets, by reading the printed pages as a person
// would. What's expected is worked out here, with none of the program's helpers.
import ./booklet
import ./layout
import ./mistake { Mistake }
import ./predictions
import ./timetable { Timetable }

type MonthNumber = Int where 1 <= it <= 3
type DayNumber = Int where 1 <= it <= 4
type Hour = Int where 0 <= it <= 9
type Level = Int where -1 <= it <= 9
type PageHeight = Int where 3 <= it <= 16
type UpToThree = Int where 1 <= it <= 3
type MonthStart = anywhere | column | page

data Sample { month: MonthNumber, day: DayNumber, hour: Hour, level: Level }
data Shape { height: PageHeight, columns: UpToThree, across: UpToThree, month_starts: MonthStart }

// A tide is printed as T and three digits, which sort in time order.
fn Sample.code(self) -> Text { "T{@month}{@day}{@hour}" }

const column_width = 24

const bands = `
  gutter "|"
  page heading
    |{page.count()} tides, top {page.max(height)}
  month heading
    |M{month_number} top {month.max(height)}{if continued then " again"}
  between days
    |--
  footnote "*" when height < 0
    |{page.count(height < 0)} below
    |datum
  `

fn Shape.width(self) -> Int { (column_width + 1) * @columns - 1 }

fn print_booklet(samples: [Sample], shape: Shape) -> Text {
  rows = samples.map(s => "2027-0{s.month}-0{s.day},0{s.hour}:00,high,{s.level}\n").join("")
  source = [
    "width {shape.width()}",
    "height {shape.height}",
    "columns {shape.columns}",
    "month starts {shape.month_starts}",
    "tide across {shape.across}",
    `|T{month_number}{day}{hour}{marks}`,
    bands,
  ].join("\n")
  tides = predictions.read("date,time,kind,height\n{rows}").tides
  booklet.typeset(layout.read(source), Timetable(tides)).text
}

// Returns the date of the first day that doesn't fit on a page of its own, if there is one.
fn first_tall_day(sorted: [Sample], shape: Shape) -> Text? {
  for day in sorted.chunks_by(s => (s.month, s.day)) {
    footnote = if day.any(s => s.level < 0) { 2 } else { 0 }
    if 2 + day.size.ceil_div(shape.across) + footnote > shape.height {
      return "2027-0{day[0].month}-0{day[0].day}"
    }
  }

  none
}

fn top_of(samples: [Sample]) -> Int { samples.map(s => Int(s.level)).max() else panic("no tides") }

// Returns the tides in one column's lines, and checks their marks, headings and rules.
fn read_column(lines: [Text], all: [Sample], before: [Sample]) -> List<Sample> {
  var tides = List<Sample>(), heading: Text? = none, rules = 0
  for line in lines {
    if line.starts_with("M") { heading = line.trim() }
    if line.starts_with("--") { rules += 1 }
    if not line.starts_with("T") { continue }

    for word in line.words() {
      tide = all.first_where(s => word.starts_with(s.code())) else panic("{word} wasn't supplied")
      expect word == tide.code() + if tide.level < 0 { "*" } else { "" }

      again = if before.any(s => s.month == tide.month) { " again" } else { "" }
      expect heading == "M{tide.month} top {top_of(all.filter(s => s.month == tide.month))}{again}"
      tides.push(tide)

      // One rule parts each day from the one above it.
      expect rules == tides.chunks_by(s => (s.month, s.day)).size - 1
    }
  }

  tides
}

// Returns the tides on one page, in reading order, and checks everything else that's on it.
fn read_page(page: Str, shape: Shape, all: [Sample], before: [Sample]) -> List<Sample> {
  lines = page.lines()
  expect lines.size == shape.height and lines.all(line => line.size == shape.width())

  var tides = List<Sample>()
  for number in 0..shape.columns {
    cells = lines
      .filter(line => line.count("|") == shape.columns - 1)
      .map(line => Text(line.split('|').list()[number]))
    earlier = before + tides
    column = read_column(cells, all, earlier)
    expect not column.any(a => earlier.any(b => (a.month, a.day) == (b.month, b.day)))
    if shape.month_starts == :column { expect column.all(s => s.month == column[0].month) }
    tides += column
  }

  if shape.month_starts == :page { expect tides.all(s => s.month == tides[0].month) }
  expect lines[0].trim() == "{tides.size} tides, top {top_of(tides)}"
  below = tides.count(s => s.level < 0)
  notes = lines.filter(line => line.starts_with("*")).map(line => Text(line.trim()))
  expect notes.join("") == if below > 0 { "* {below} below" } else { "" }
  tides
}

fn check_rules(generated: [Sample], shape: Shape) {
  var samples = List<Sample>()
  for sample in generated {
    if not samples.any(s => s.code() == sample.code()) { samples.push(sample) }
  }

  sorted = samples.sorted_by(s => s.code())
  output = print_booklet(samples, shape) catch Mistake(mistake) {
    date = first_tall_day(sorted, shape) else panic("refused for no reason: {mistake.message}")
    expect mistake.message.starts_with("{date} takes")
    return
  }

  var seen = List<Sample>()
  for page in output.split('\u{c}') { seen += read_page(page, shape, sorted, copy seen) }
  expect seen == sorted
}

test "the rules hold in any booklet" (first: Sample, others: List<Sample>, shape: Shape) {
  check_rules([first] + others, shape)
}

test "the rules hold in a crowded booklet, at every size" {
  var samples = List<Sample>()
  for n in 0..100 {
    at = n * 37 % 120
    samples.push(Sample {
      month: at / 40 + 1,
      day: at / 10 % 4 + 1,
      hour: at % 10,
      level: n % 11 - 1,
    })
  }

  check_rules(samples, Shape {
    height: each(3..17),
    columns: each(1, 2, 3),
    across: each(1, 2, 3),
    month_starts: each(MonthStart.all),
  })
}
