// Works out a formula's value at one spot in the booklet.
import time
import ./band { Footnote }
import ./formula { Definition, Field, Formula, Group, Side, Total }
import ./mistake { Problem }
import ./number { Number }
import ./operator { Operator }
import ./paging { Place }
import ./predictions { Tide }
import ./span { Span }
import ./summary { Reading }
import ./timetable { Timetable }
import ./typeset { Format }
import ./value { Value, whole }

const weekday_names: [Str; 7] = [
  "Monday", "Tuesday", "Wednesday", "Thursday", "Friday", "Saturday", "Sunday",
]

// A band that has no single tide is given the first of its group, which it can't see.
pub data Spot { tide: Size, page: Place? = none, column: Place? = none, is_carried: Bool = false }

pub fn Spot.its_page(self) -> Place { @page else panic("the layout's check lets no page in here") }

pub fn Spot.its_column(self) -> Place {
  @column else panic("the layout's check lets no column in here")
}

// Measuring runs the same code as printing, so that the two agree, but only the number of lines
// counts. The page may only be a try, so no formula fails: what's too wide is measured as it
// stands, and a number that's too large as nothing. If the page is kept, printing meets the same
// mistake and reports it.
pub type Pass = measuring | printing

// Each total's latest value is kept by its id. Without that, a tide band that looks at its whole
// month or booklet would go through all of it again for each tide.
//
// A `let`'s values are kept too, or each one that used the last twice would double the work. Totals
// and neighbors ask for tides in any order, so the latest value is enough only for a `let` that
// depends on its spot, which they can't use.
pub type Evaluator {
  timetable: read Timetable,
  footnotes: [Footnote],
  pub readonly pass: Pass,
  latest: Map<Int, KnownTotal> = Map(),
  lets_by_tide: Map<Int, List<Value?>> = Map(),
  lets_at_spot: Map<Int, KnownLet> = Map(),
}

data KnownTotal { tides: Span, value: Value }
data KnownLet { spot: Spot, value: Value }

pub fn Evaluator.new(
  timetable: Timetable,
  footnotes: [Footnote],
  pass: Pass = :printing,
) -> Evaluator {
  Evaluator { timetable, footnotes, pass }
}

// A test that's nothing doesn't hold.
pub fn Evaluator.holds(edit self, condition: Formula, spot: Spot) -> Bool {
  @value(condition, spot) is :truth(true)
}

pub fn Evaluator.value(edit self, formula: Formula, spot: Spot) -> Value {
  match formula.node {
    :constant(value) => value
    :field(field) => @field(field, spot)
    :extra(column) => :text(@timetable.tides[spot.tide].extras[column])
    :negation(operand) => :truth(not @holds(operand, spot))
    :binary(operator, left, right) => @binary(operator, left, right, spot)
    :choice(condition, when_true, when_false) => if @holds(condition, spot) {
      @value(when_true, spot)
    } else {
      @value(when_false, spot)
    }
    :total(total) => @total(total, @tides_of(total.group, spot))
    :neighbor(side, subject) => if @neighbor(side, spot.tide) is some(tide) {
      @value(subject, Spot { tide })
    } else {
      :nothing
    }
    :formatted(operand, format) => {
      value = @value(operand, spot)
      value.formatted(format) catch problem {
        if @pass == :printing { fail problem }
        @excusing(() => value.formatted(Format { ..format, width: none }))
      }
    }
    :joined(parts) => :text(parts.map(part => @value(part, spot).plain_text()).join(""))
    :defined(definition) => match definition.extent {
      :spot => @let_at_spot(definition, spot)
      :tide => @let_for_tide(definition, spot.tide)
      // A group's tides share its first tide's value, which may be a long list.
      :day => @let_for_tide(definition, @timetable.day_of(spot.tide).start)
      :month => @let_for_tide(definition, @timetable.month_of(spot.tide).start)
      :booklet => @let_for_tide(definition, 0)
    }
  }
}

fn Evaluator.let_for_tide(edit self, definition: Definition, tide: Size) -> Value {
  if @lets_by_tide.get(definition.id) is some(values)
      and tide < values.size
      and values[tide] is some(known) {
    return known
  }

  value = @value(definition.formula, Spot { tide })
  edit kept = @lets_by_tide.get_or_insert(definition.id, [])
  kept.grow_to(tide + 1, none)
  kept[tide] = value
  value
}

fn Evaluator.let_at_spot(edit self, definition: Definition, spot: Spot) -> Value {
  if @lets_at_spot.get(definition.id) is some(known) and known.spot == spot { return known.value }

  value = @value(definition.formula, spot)
  @lets_at_spot[definition.id] = KnownLet { spot, value }
  value
}

fn Evaluator.excusing(self, work: fn() -> Value fails Problem) -> Value {
  work() catch problem {
    if @pass == :printing { fail problem }
    :nothing
  }
}

fn Evaluator.field(edit self, field: Field, spot: Spot) -> Value {
  tide = @timetable.tides[spot.tide]
  match field {
    :time => :text(tide.time_text())
    :hour => whole(tide.minute / 60)
    :minute => whole(tide.minute % 60)
    :clock => if tide.abbreviation is some(name) { :text(name) } else { :nothing }
    :offset => if tide.offset is some(minutes) {
      :number(Number(minutes).div(60, :half_up))
    } else {
      :nothing
    }
    :height => :number(tide.height)
    :kind => :text(tide.kind.name)
    :high => :truth(tide.kind == :high)
    :low => :truth(tide.kind == :low)
    :date => :text("{tide.date}")
    :day => whole(tide.date.day)
    :weekday => :text(weekday_names[tide.date.weekday() - 1])
    :month => :text(time.month_names[tide.date.month - 1])
    :month_number => whole(tide.date.month)
    :year => whole(tide.date.year)
    :column => whole(spot.its_column().number)
    :page => whole(spot.its_page().number)
    :marks => {
      footnotes = @footnotes
      var marks = ""
      for footnote in footnotes {
        if @holds(footnote.condition, spot) { marks.add(footnote.mark) }
      }

      :text(marks)
    }
    :continued => :truth(spot.is_carried)
    :continues => :truth(@continues(spot))
  }
}

fn Evaluator.continues(self, spot: Spot) -> Bool {
  // The tide after the column's last is in the same month as that one.
  claim spot.column is some(column) and goes_on(@timetable, column.days.end) == result

  end = @tides_of(:column, spot).end
  end < @timetable.month_of(end - 1).end
}

spec fn goes_on(timetable: Timetable, day: Int) -> Bool {
  if not (0 < day < timetable.days.size) { return false }
  first = timetable.days[day].start
  timetable.tides[first].date.year_month() == timetable.tides[first - 1].date.year_month()
}

fn Evaluator.binary(
  edit self,
  operator: Operator,
  left: Formula,
  right: Formula,
  spot: Spot,
) -> Value {
  match operator {
    :either => :truth(@holds(left, spot) or @holds(right, spot))
    :both => :truth(@holds(left, spot) and @holds(right, spot))
    :otherwise => {
      first = @value(left, spot)
      if first is :nothing { @value(right, spot) } else { first }
    }
    else => {
      a = @value(left, spot)
      b = @value(right, spot)
      if operator.family == :arithmetic {
        @excusing(() => operator.calculate(a, b))
      } else {
        :truth(operator.compare(a, b))
      }
    }
  }
}

// Takes and returns a tide's position. It's none beyond either end of the booklet.
fn Evaluator.neighbor(self, side: Side, tide: Size) -> Size? {
  require tide < @timetable.tides.size
  claim is_neighbor(result, side, @timetable.tides[tide], @timetable.tides)

  other = if side == :previous { tide - 1 } else { tide + 1 }
  if 0 <= other < @timetable.tides.size { other } else { none }
}

// Says that what's found is the nearest in time of the tides on that side, or that there are none.
spec fn is_neighbor(found: Size?, side: Side, tide: Tide, tides: [Tide]) -> Bool {
  at = found else return every other in tides { gap(side, tide, other) <= 0 }
  at < tides.size and gap(side, tide, tides[at]) > 0 and every other in tides {
    not (0 < gap(side, tide, other) < gap(side, tide, tides[at]))
  }
}

// Returns how far the other tide lies to that side, in time.
spec fn gap(side: Side, tide: Tide, other: Tide) -> Int {
  match side {
    :previous => tide.instant() - other.instant()
    :next => other.instant() - tide.instant()
  }
}

fn Evaluator.tides_of(self, group: Group, spot: Spot) -> Span {
  claim is_group(result, group, spot, @timetable)

  match group {
    :day => @timetable.day_of(spot.tide)
    :month => @timetable.month_of(spot.tide)
    :column => @timetable.tides_in(spot.its_column().days)
    :page => @timetable.tides_in(spot.its_page().days)
    :booklet => Span { start: 0, end: @timetable.tides.size }
  }
}

// Says that the tides are all of this spot's day, month, column, page or booklet, and no others.
spec fn is_group(tides: Span, group: Group, spot: Spot, timetable: Timetable) -> Bool {
  match group {
    :day => timetable.is_day_of(tides, spot.tide)
    :month => timetable.is_month_of(tides, spot.tide)
    :column => spot.column is some(column) and timetable.is_tides_in(tides, column.days)
    :page => spot.page is some(page) and timetable.is_tides_in(tides, page.days)
    :booklet => tides.start == 0 and tides.end == timetable.tides.size
  }
}

fn Evaluator.total(edit self, total: Total, tides: Span) -> Value {
  if @latest.get(total.id) is some(known) and known.tides == tides { return known.value }

  var readings = List<Reading>()
  for tide in tides.start..tides.end {
    if not @holds(total.filter, Spot { tide }) { continue }
    value = @value(total.subject, Spot { tide })
    if total.summary.leaves_out(value) { continue }
    readings.push(Reading { height: @timetable.tides[tide].height, value })
  }

  summary = @excusing(() => total.summary.summarize(readings, total.separator))
  @latest[total.id] = KnownTotal { tides, value: summary }
  summary
}
