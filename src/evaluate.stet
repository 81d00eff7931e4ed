// Works out a formula's value at one spot in the booklet.
import ./band { Footnote }
import ./fields { field_value }
import ./formula { Definition, Formula, Total }
import ./kept { LatestValues, ValuesByTide }
import ./mistake { Problem }
import ./operator { Operator }
import ./span { Span }
import ./spot { Spot, neighbor_of, tides_of }
import ./summary { Reading }
import ./timetable { Timetable }
import ./typeset { Format }
import ./value { Value }

// Measuring runs the same code as printing, so that the two agree, but only the number of lines
// counts. The page may only be a try, so no formula fails: what's too wide is measured as it
// stands, and a number that's too large as nothing. If the page is kept, printing meets the same
// mistake and reports it.
pub type Pass = measuring | printing

// Each total's latest value is kept by its id. Without that, a tide band that looks at its whole
// month or booklet would go through all of it again for each tide.
//
// A `let`'s values are kept too, or each one that used the last twice would double the work. Totals
// and neighbors ask for tides in any order, so the latest value is enough only for a `let` that
// depends on its spot, which they can't use.
pub type Evaluator {
  timetable: read Timetable,
  footnotes: [Footnote],
  pub readonly pass: Pass,
  totals: LatestValues<Span> = LatestValues(),
  spot_lets: LatestValues<Spot> = LatestValues(),
  other_lets: ValuesByTide = ValuesByTide(),
}

pub fn Evaluator.new(
  timetable: Timetable,
  footnotes: [Footnote],
  pass: Pass = :printing,
) -> Evaluator {
  Evaluator { timetable, footnotes, pass }
}

// A test that's nothing doesn't hold.
pub fn Evaluator.holds(edit self, condition: Formula, spot: Spot) -> Bool {
  @value(condition, spot) is :truth(true)
}

pub fn Evaluator.value(edit self, formula: Formula, spot: Spot) -> Value {
  match formula.node {
    :constant(value) => value
    :field(:marks) => @marks(spot)
    :field(field) => field_value(field, spot, @timetable)
    :extra(column) => :text(@timetable.tides[spot.tide].extras[column])
    :negation(operand) => :truth(not @holds(operand, spot))
    :binary(operator, left, right) => @binary(operator, left, right, spot)
    :choice(condition, when_true, when_false) => if @holds(condition, spot) {
      @value(when_true, spot)
    } else {
      @value(when_false, spot)
    }
    :total(total) => @total(total, tides_of(total.group, spot, @timetable))
    :neighbor(side, subject) => if neighbor_of(side, spot.tide, @timetable) is some(tide) {
      @value(subject, Spot { tide })
    } else {
      :nothing
    }
    :formatted(operand, format) => @formatted(operand, format, spot)
    :joined(parts) => :text(parts.map(part => @value(part, spot).plain_text()).join(""))
    :defined(definition) => @let_value(definition, spot)
  }
}

// Returns only when measuring, and the caller then goes on with a stand-in for the value.
fn Evaluator.excuse(self, take problem: Problem) {
  if @pass == :printing { fail problem }
}

fn Evaluator.formatted(edit self, operand: Formula, format: Format, spot: Spot) -> Value {
  value = @value(operand, spot)
  value.formatted(format) catch problem {
    @excuse(problem)
    value.formatted(Format { ..format, width: none }) catch _ { :nothing }
  }
}

fn Evaluator.marks(edit self, spot: Spot) -> Value {
  footnotes = @footnotes
  var marks = ""
  for footnote in footnotes {
    if @holds(footnote.condition, spot) { marks.add(footnote.mark) }
  }

  :text(marks)
}

fn Evaluator.binary(
  edit self,
  operator: Operator,
  left: Formula,
  right: Formula,
  spot: Spot,
) -> Value {
  match operator {
    :either => :truth(@holds(left, spot) or @holds(right, spot))
    :both => :truth(@holds(left, spot) and @holds(right, spot))
    :otherwise => {
      first = @value(left, spot)
      if first is :nothing { @value(right, spot) } else { first }
    }
    else => {
      a = @value(left, spot)
      b = @value(right, spot)
      if operator.family == :arithmetic {
        operator.calculate(a, b) catch problem {
          @excuse(problem)
          :nothing
        }
      } else {
        :truth(operator.compare(a, b))
      }
    }
  }
}

fn Evaluator.total(edit self, total: Total, tides: Span) -> Value {
  if @totals.get(total.id, tides) is some(known) { return known }

  var readings = List<Reading>()
  for tide in tides.start..tides.end {
    if not @holds(total.filter, Spot { tide }) { continue }
    value = @value(total.subject, Spot { tide })
    if total.summary.leaves_out(value) { continue }
    readings.push(Reading { height: @timetable.tides[tide].height, value })
  }

  summary = total.summary.summarize(readings, total.separator) catch problem {
    @excuse(problem)
    :nothing
  }

  @totals.keep(total.id, tides, summary)
  summary
}

// As a call of its own, this slows a long chain of `let`s by a tenth.
inline fn Evaluator.let_value(edit self, definition: Definition, spot: Spot) -> Value {
  match definition.extent {
    :spot => @let_at_spot(definition, spot)
    :tide => @let_for_extent(definition, spot.tide)
    :day => @let_for_extent(definition, @timetable.day_of(spot.tide).start)
    :month => @let_for_extent(definition, @timetable.month_of(spot.tide).start)
    :booklet => @let_for_extent(definition, 0)
  }
}

fn Evaluator.let_at_spot(edit self, definition: Definition, spot: Spot) -> Value {
  if @spot_lets.get(definition.id, spot) is some(known) { return known }

  value = @value(definition.formula, spot)
  @spot_lets.keep(definition.id, spot, value)
  value
}

// All the tides of a day, a month or the booklet share the first one's value, which may be a long
// list.
fn Evaluator.let_for_extent(edit self, definition: Definition, first_tide: Size) -> Value {
  if @other_lets.get(definition.id, first_tide) is some(known) { return known }

  value = @value(definition.formula, Spot { tide: first_tide })
  @other_lets.keep(definition.id, first_tide, value)
  value
}
