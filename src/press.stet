// Runs a layout's bands over the tides, and gives the lines of a day, a column or a page.
import unicode
import ./band { Band, Footnote, Scope, Step }
import ./evaluate { Evaluator, Spot }
import ./formula { Formula }
import ./layout { Layout }
import ./mistake { Mistake, Problem }
import ./paging { Column, Frame, Page, Place }
import ./parser { Template }
import ./span { Span }
import ./timetable { Timetable }
import ./typeset

// Measuring runs the same code as printing, so that the two agree, but only the number of lines
// counts. It passes over a formula that fails, since the page may only be a try. If the page is
// kept, printing meets the same failure and reports it.
pub type Pass = measuring | printing

pub type Press { layout: read Layout, timetable: read Timetable, evaluator: Evaluator, pass: Pass }

pub fn Press.new(layout: Layout, timetable: Timetable, pass: Pass) -> Press {
  Press { layout, timetable, evaluator: Evaluator(timetable, layout.footnotes), pass }
}

// The lines that go above and below a page's columns, or a column's days.
pub data FrameLines { above: List<Text>, below: List<Text> }

pub fn FrameLines.height(self) -> Size { @above.size + @below.size }

pub fn Press.frame(edit self, frame: Frame) -> FrameLines {
  match frame {
    :of_page(page) => {
      spot = Spot { tide: @timetable.tides_in(page.days).start, page }
      below = @footnotes(spot) + @band(:page_footing, spot)
      FrameLines { above: @band(:page_heading, spot), below }
    }
    :of_column(page, column) => {
      spot = Spot { tide: @timetable.tides_in(column.days).start, page, column }
      FrameLines { above: @band(:column_heading, spot), below: @band(:column_footing, spot) }
    }
  }
}

fn Press.footnotes(edit self, page: Spot) -> List<Text> {
  layout = @layout
  tides = @timetable.tides_in(page.its_page().days)
  var lines = List<Text>()
  for footnote in layout.footnotes {
    if @applies(footnote, tides) { lines.append(@footnote(footnote, page)) }
  }

  lines
}

fn Press.applies(edit self, footnote: Footnote, tides: Span) -> Bool {
  for tide in tides.start..tides.end {
    if @holds(footnote.condition, footnote.line, :tide, Spot { tide }) { return true }
  }

  false
}

// The mark is set before the first line, and the other lines are indented to match.
fn Press.footnote(edit self, footnote: Footnote, page: Spot) -> List<Text> {
  if footnote.mark.is_empty() { return @run(footnote.steps, :page, page, @layout.width) }

  label = "{footnote.mark} "
  indent = unicode.display_width(label)
  width = Size.of(@layout.width - indent)
    else fail Mistake { line: footnote.line, message: "this mark is wider than the page" }
  lines = @run(footnote.steps, :page, page, width)
  if @is_missing(lines) {
    fail @blame(Problem { message: "this mark has no footnote" }, footnote.line, :page, page)
  }

  typeset.with_margin([label], indent, lines, width)
}

pub fn Press.page(edit self, number: Int, page: Page) -> List<Text> {
  place = Place { number, days: page.days }
  frame = @frame(:of_page(place))
  room = room_left(@layout.height, frame.height())
  var columns = List<List<Text>>()
  for at, column in page.columns { columns.push(@column(place, at + 1, column, room)) }
  columns.grow_to(@layout.columns, [])

  body = typeset.side_by_side(columns, @layout.column_width, @layout.gutter, @layout.width)
  lines = frame.above + body + frame.below
  for line in lines {
    typeset.check_width(line, @layout.width) catch problem {
      fail Mistake { line: none, message: "for page {number}, {problem.message}" }
    }
  }

  lines
}

fn Press.column(edit self, page: Place, number: Int, column: Column, room: Size) -> List<Text> {
  place = Place { number, days: column.days }
  frame = @frame(:of_column(page, place))
  var days = List<Text>()
  for day in column.days.start..column.days.end {
    days.append(@day(day, day == column.days.start, page, place))
  }

  frame.above + days + @blank_lines(room_left(room, frame.height() + days.size)) + frame.below
}

fn room_left(room: Size, used: Size) -> Size {
  Size.of(room - used) else panic("what's printed is as tall as it was measured to be")
}

fn Press.blank_lines(self, count: Size) -> List<Text> {
  List.filled(count, typeset.blank(@layout.column_width))
}

// A month's heading goes with its first day, and its footing with its last, so that neither is
// left alone in a column. The heading is carried to the top of each column that the month goes on
// in.
pub fn Press.day(
  edit self,
  day: Size,
  opens_column: Bool,
  page: Place? = none,
  column: Place? = none,
) -> List<Text> {
  tides = @timetable.days[day]
  month = @timetable.month_of(tides.start)
  spot = Spot { tide: tides.start, page, column }
  opens_month = tides.start == month.start

  var lines = List<Text>()
  if not opens_column {
    lines.append(@band(if opens_month { :between_months } else { :between_days }, spot))
  }

  if opens_month or opens_column {
    lines.append(@band(:month_heading, Spot { ..spot, is_carried: not opens_month }))
  }

  lines.append(@band(:day_heading, spot))
  lines.append(@tides(tides, spot))
  lines.append(@band(:day_footing, spot))
  if tides.end == month.end { lines.append(@band(:month_footing, spot)) }
  lines
}

// A day has as many rows as its tides need, and its margin goes beside them.
fn Press.tides(edit self, tides: Span, day: Spot) -> List<Text> {
  across = @layout.tides_across
  width = @layout.column_width - @layout.margin_width
  var lines = List<Text>()
  for first in tides.start..tides.end by across {
    var row = List<List<Text>>()
    for tide in first..min(first + across, tides.end) { row.push(@tide(Spot { ..day, tide })) }
    lines.append(typeset.side_by_side(row, @layout.tide_width, "", width))
  }

  margin = @band(:day_margin, day)
  typeset.with_margin(margin, @layout.margin_width, lines, width)
}

// No layout is allowed to leave a tide out.
fn Press.tide(edit self, spot: Spot) -> List<Text> {
  lines = @band(:tide, spot)
  if @is_missing(lines) {
    fail Mistake { line: none, message: "`tide` prints nothing for {@subject(:tide, spot)}" }
  }

  lines
}

fn Press.is_missing(self, lines: [Text]) -> Bool {
  @pass == :printing and lines.all(line => line.is_blank())
}

fn Press.band(edit self, band: Band, spot: Spot) -> List<Text> {
  layout = @layout
  steps = layout.bands.get(band) else return []
  @run(steps, band.scope, spot, layout.width_of(band))
}

fn Press.run(edit self, steps: [Step], scope: Scope, spot: Spot, width: Size) -> List<Text> {
  var lines = List<Text>()
  for step in steps {
    match step {
      :print(line, template) => lines.push(@set(template, spot, width) catch problem {
        fail @blame(problem, line, scope, spot)
      })
      :wrap(line, text) => lines.append(@wrap(text, spot, width) catch problem {
        if @pass == :printing { fail @blame(problem, line, scope, spot) }
        [""]
      })
      :choose(arms) => for arm in arms {
        if @holds(arm.condition, arm.line, scope, spot) {
          lines.append(@run(arm.steps, scope, spot, width))
          break
        }
      }
    }
  }

  lines
}

fn Press.holds(edit self, condition: Formula, line: Int, scope: Scope, spot: Spot) -> Bool {
  @evaluator.holds(condition, spot) catch problem {
    if @pass == :printing { fail @blame(problem, line, scope, spot) }
    false
  }
}

fn Press.wrap(edit self, text: Formula, spot: Spot, width: Size) -> List<Text> {
  typeset.set_paragraph(@evaluator.value(text, spot).plain_text(), width)
}

fn Press.set(edit self, template: Template, spot: Spot, width: Size) -> Text {
  if @pass == :measuring { return "" }
  texts = template.texts.map(text => @evaluator.value(text, spot).plain_text())
  typeset.set_line(texts, template.fills, width)
}

fn Press.blame(self, problem: Problem, line: Int, scope: Scope, spot: Spot) -> Mistake {
  Mistake { line, message: "for {@subject(scope, spot)}, {problem.message}" }
}

fn Press.subject(self, scope: Scope, spot: Spot) -> Text {
  tide = @timetable.tides[spot.tide]
  match scope {
    :tide => "the tide at {tide.date} {tide.clock()}"
    :day => "{tide.date}"
    :month => "{tide.date.year_month()}"
    :column => "column {spot.its_column().number} of page {spot.its_page().number}"
    :page => "page {spot.its_page().number}"
  }
}
