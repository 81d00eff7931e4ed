// Runs a layout's bands over the tides, and gives the lines of a day, a column or a page.
import ./band { Band, Footnote, Scope, Step }
import ./block { Block }
import ./evaluate { Evaluator, Pass }
import ./formula { Formula }
import ./layout { Layout }
import ./mistake { Mistake, Problem }
import ./paging { Column, Frame, Page, Place, days_in }
import ./parser { Template }
import ./span { Span }
import ./spot { Spot }
import ./timetable { Timetable }
import ./typeset { is_as_wide, is_line_of }

pub type Press { layout: read Layout, timetable: read Timetable, evaluator: Evaluator }

pub fn Press.new(layout: Layout, timetable: Timetable, pass: Pass) -> Press {
  Press { layout, timetable, evaluator: Evaluator(timetable, layout.footnotes, pass) }
}

// The lines that go above and below a page's columns, or a column's days.
pub data FrameLines { above: Block, below: Block }

pub fn FrameLines.height(self) -> Size { @above.height() + @below.height() }

pub fn Press.frame(edit self, frame: Frame) -> FrameLines {
  claim if succeeds {
    result.above.tides.is_empty() and result.below.tides.is_empty()
  }

  claim if succeeds {
    result.above.width == result.below.width
      and result.above.width
        == if frame is :of_page(_) { @layout.width } else { @layout.column_width }
  }

  match frame {
    :of_page(page) => {
      spot = Spot { tide: @timetable.tides_in(page.days).start, page }
      var below = @footnotes(spot)
      below.add_below(@band(:page_footing, spot))
      FrameLines { above: @band(:page_heading, spot), below }
    }
    :of_column(page, column) => {
      spot = Spot { tide: @timetable.tides_in(column.days).start, page, column }
      FrameLines { above: @band(:column_heading, spot), below: @band(:column_footing, spot) }
    }
  }
}

fn Press.footnotes(edit self, page: Spot) -> Block {
  claim if succeeds { result.width == @layout.width and result.tides.is_empty() }

  // Each footnote is tried, and is set just if it applies.
  claim before Press.footnote(_, footnote, _) {
    last Press.applies(_, tried, _) returned true and identical(tried, footnote)
  }

  claim if succeeds {
    every footnote in @layout.footnotes {
      any Press.applies(_, tried, _) returned applies {
        identical(tried, footnote)
          and (not applies or any Press.footnote(_, set, _) returned _ { identical(set, footnote) })
      }
    }
  }

  layout = @layout
  tides = @timetable.tides_in(page.its_page().days)
  var lines = Block(layout.width)
  for footnote in layout.footnotes {
    if @applies(footnote, tides) { lines.add_below(@footnote(footnote, page)) }
  }

  lines
}

fn Press.applies(edit self, footnote: Footnote, tides: Span) -> Bool {
  // It applies if one of these tides passes its test, and only then.
  claim before Press.holds(_, test, _, _, spot) {
    identical(test, footnote.condition) and tides.has(spot.tide)
  }

  claim if succeeds and result { Press.holds returned true }
  claim if succeeds and not result {
    every tide in tides.start..tides.end {
      any Press.holds(_, _, _, _, spot) returned false { spot.tide == tide }
    }
  }

  for tide in tides.start..tides.end {
    if @holds(footnote.condition, footnote.line, :tide, Spot { tide }) { return true }
  }

  false
}

// The mark is set before the first line, and the other lines are indented to match.
fn Press.footnote(edit self, footnote: Footnote, page: Spot) -> Block {
  claim if succeeds { result.width == @layout.width and result.tides.is_empty() }

  if footnote.mark.is_empty() { return @run(footnote.steps, :page, page, @layout.width) }

  label = "{footnote.mark} "
  indent = typeset.width_of(label) catch _ { panic("the mark was checked as it was read") }
  width = Size.of(@layout.width - indent)
    else fail Mistake { line: footnote.line, message: "this mark is wider than the page" }
  lines = @run(footnote.steps, :page, page, width)
  if @is_missing(lines) {
    fail @blame(Problem { message: "this mark has no footnote" }, footnote.line, :page, page)
  }

  var marked = Block.repeating(label, indent, 1)
  marked.add_right(lines)
  marked
}

pub fn Press.page(edit self, number: Int, page: Page) -> Block {
  proved require page.columns.size <= @layout.columns
  proved require days_in(page.columns) == range_list(page.days.start, page.days.end)

  // Every band and footnote on the page is told of this page and its days, and of no other.
  claim before Press.run(_, _, _, spot, _) { spot.page == Place { number, days: page.days } }
  claim before Press.applies(_, _, tides) { (old @timetable).is_tides_in(tides, page.days) }

  claim if succeeds {
    result.tides == @timetable.tides_on(range_list(page.days.start, page.days.end))
  }

  claim if succeeds { result.lines.size == @layout.height }
  claim if succeeds {
    every line in result.lines { is_line_of(line, @layout.width) }
  }

  place = Place { number, days: page.days }
  FrameLines { above, below } = @frame(:of_page(place))
  room = room_left(@layout.height, above.height() + below.height())
  var lines = above
  lines.add_below(@columns(place, page.columns, room))
  lines.add_below(below)
  for line in lines.lines {
    typeset.check_width(line, @layout.width) catch problem {
      fail Mistake { line: none, message: "for page {number}, {problem.message}" }
    }
  }

  lines
}

// A column that the page has no days for is left blank.
fn Press.columns(edit self, page: Place, columns: [Column], room: Size) -> Block {
  proved require columns.size <= @layout.columns
  claim if succeeds { result.tides == @timetable.tides_on(days_in(columns)) }
  claim if succeeds { result.width == @layout.width and result.lines.size == room }

  // The columns are numbered from 1, from left to right.
  claim before Press.column(_, _, number, _, _) { number == Press.column.calls.size + 1 }

  layout = @layout
  gutter = Block.repeating(layout.gutter, layout.gutter_width, room)
  var lines = Block.blank(0, room)
  for at in 0..layout.columns {
    invariant lines.width == at * layout.column_width + max(at - 1, 0) * layout.gutter_width
    invariant lines.tides == @timetable.tides_on(days_in(columns[..min(at, columns.size)]))

    if at > 0 { lines.add_right(gutter) }
    if at < columns.size {
      lines.add_right(@column(page, at + 1, columns[at], room))
    } else {
      lines.add_right(Block(layout.column_width))
    }
  }

  lines.widen_to(layout.width)
  lines
}

fn Press.column(edit self, page: Place, number: Int, column: Column, room: Size) -> Block {
  claim before Press.run(_, _, _, spot, _) {
    spot.page == page and spot.column == Place { number, days: column.days }
  }

  claim if succeeds {
    result.tides == @timetable.tides_on(range_list(column.days.start, column.days.end))
  }

  claim if succeeds {
    result.width == @layout.column_width and result.lines.size == room
  }

  place = Place { number, days: column.days }
  FrameLines { above, below } = @frame(:of_column(page, place))
  var lines = above
  for day in column.days.start..column.days.end {
    invariant lines.tides == @timetable.tides_on(range_list(column.days.start, day))

    lines.add_below(@day(day, day == column.days.start, page, place))
  }

  lines.add_below(Block.blank(lines.width, room_left(room, lines.height() + below.height())))
  lines.add_below(below)
  lines
}

fn room_left(room: Size, used: Size) -> Size {
  Size.of(room - used) else panic("what's printed is as tall as it was measured to be")
}

// A month's heading goes with its first day, and its footing with its last, so that neither is
// left alone in a column. The heading is carried to the top of each column that the month goes on
// in.
pub fn Press.day(
  edit self,
  day: Size,
  opens_column: Bool,
  page: Place? = none,
  column: Place? = none,
) -> Block {
  claim if succeeds { result.width == @layout.column_width }
  claim if succeeds { result.tides == @timetable.tides_on([day]) }

  tides = @timetable.days[day]
  month = @timetable.month_of(tides.start)
  spot = Spot { tide: tides.start, page, column }
  opens_month = tides.start == month.start

  var lines = Block(@layout.column_width)
  if not opens_column {
    parts_months = opens_month and @layout.bands.has(:between_months)
    lines.add_below(@band(if parts_months { :between_months } else { :between_days }, spot))
  }

  if opens_month or opens_column {
    lines.add_below(@band(:month_heading, Spot { ..spot, is_carried: not opens_month }))
  }

  lines.add_below(@band(:day_heading, spot))
  lines.add_below(@tides(tides, spot))
  lines.add_below(@band(:day_footing, spot))
  if tides.end == month.end { lines.add_below(@band(:month_footing, spot)) }
  lines
}

// A day has as many rows as its tides need, and its margin goes beside them.
fn Press.tides(edit self, tides: Span, day: Spot) -> Block {
  claim if succeeds { result.width == @layout.column_width }
  claim if succeeds { result.tides == range_list(tides.start, tides.end) }

  across = @layout.tides_across
  var rows = Block(@layout.column_width - @layout.margin_width)
  for first in tides.start..tides.end by across {
    invariant rows.tides == range_list(tides.start, first)

    rows.add_below(@row(Span { start: first, end: min(first + across, tides.end) }, day))
  }

  var lines = @band(:day_margin, day)
  lines.add_right(rows)
  lines
}

fn Press.row(edit self, tides: Span, day: Spot) -> Block {
  proved require tides.end - tides.start <= @layout.tides_across
  claim if succeeds { result.width == @layout.column_width - @layout.margin_width }
  claim if succeeds { result.tides == range_list(tides.start, tides.end) }

  var row = @tide(Spot { ..day, tide: tides.start })
  for tide in tides.start + 1..tides.end {
    invariant row.width == (tide - tides.start) * @layout.tide_width
    invariant row.tides == range_list(tides.start, tide)

    row.add_right(@tide(Spot { ..day, tide }))
  }

  row.widen_to(@layout.column_width - @layout.margin_width)
  row
}

// No layout is allowed to leave a tide out.
fn Press.tide(edit self, spot: Spot) -> Block {
  claim before Press.run(_, _, _, given, _) { given == spot }
  claim if succeeds {
    result.width == @layout.tide_width and result.tides == [spot.tide]
  }

  lines = @band(:tide, spot)
  if @is_missing(lines) {
    fail Mistake { line: none, message: "`tide` prints nothing for {@subject(:tide, spot)}" }
  }

  lines
}

fn Press.is_missing(self, block: Block) -> Bool {
  @evaluator.pass == :printing and block.lines.all(line => line.is_blank())
}

fn Press.band(edit self, band: Band, spot: Spot) -> Block {
  claim if succeeds { result.width == @layout.width_of(band) }
  claim if succeeds {
    result.tides == if band == :tide { [spot.tide] } else { [] }
  }

  layout = @layout
  width = layout.width_of(band)
  var lines = if layout.bands.get(band) is some(steps) {
    @run(steps, band.scope, spot, width)
  } else {
    Block(width)
  }

  if band == :tide { lines.record_tide(spot.tide) }
  lines
}

fn Press.run(edit self, steps: [Step], scope: Scope, spot: Spot, width: Size) -> Block {
  claim before Press.run(_, _, _, inner, _) { inner == spot }
  claim if succeeds { result.width == width and result.tides.is_empty() }

  var lines = Block(width)
  for step in steps {
    match step {
      :print(line, template) => lines.add_line(@set(template, spot, width) catch problem {
        fail @blame(problem, line, scope, spot)
      })
      :wrap(line, text) => lines.add_below(@wrap(text, spot, width) catch problem {
        fail @blame(problem, line, scope, spot)
      })
      :choose(arms) => for arm in arms {
        if @holds(arm.condition, arm.line, scope, spot) {
          lines.add_below(@run(arm.steps, scope, spot, width))
          break
        }
      }
    }
  }

  lines
}

fn Press.holds(edit self, condition: Formula, line: Int, scope: Scope, spot: Spot) -> Bool {
  @evaluator.holds(condition, spot) catch problem { fail @blame(problem, line, scope, spot) }
}

fn Press.wrap(edit self, text: Formula, spot: Spot, width: Size) -> Block {
  words = @evaluator.value(text, spot).plain_text()
  if @evaluator.pass == :measuring {
    return Block.blank(width, typeset.rows_of(words, width).size)
  }

  var lines = Block(width)
  for line in typeset.set_paragraph(words, width) { lines.add_line(line) }
  lines
}

fn Press.set(edit self, template: Template, spot: Spot, width: Size) -> Text {
  claim if succeeds { is_as_wide(result.bytes, width) }

  if @evaluator.pass == :measuring { return typeset.blank(width) }
  texts = template.texts.map(text => @evaluator.value(text, spot).plain_text())
  typeset.set_line(texts, template.fills, width)
}

fn Press.blame(self, problem: Problem, line: Int, scope: Scope, spot: Spot) -> Mistake {
  Mistake { line, message: "for {@subject(scope, spot)}, {problem.message}" }
}

fn Press.subject(self, scope: Scope, spot: Spot) -> Text {
  tide = @timetable.tides[spot.tide]
  match scope {
    :tide => "the tide at {tide.date} {tide.time_text()}"
    :day => "{tide.date}"
    :month => "{tide.date.year_month()}"
    :column => "column {spot.its_column().number} of page {spot.its_page().number}"
    :page => "page {spot.its_page().number}"
  }
}
