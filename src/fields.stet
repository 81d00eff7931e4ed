// The values of the names that every layout has, such as `time`, `weekday` and `page`.
import time
import ./formula { Field }
import ./number { Number }
import ./spot { Spot, tides_of }
import ./timetable { Timetable }
import ./value { Value, whole }

const weekday_names: [Str; 7] = [
  "Monday", "Tuesday", "Wednesday", "Thursday", "Friday", "Saturday", "Sunday",
]

// Takes any field but `marks`.
pub fn field_value(field: Field, spot: Spot, timetable: Timetable) -> Value {
  tide = timetable.tides[spot.tide]
  match field {
    :time => :text(tide.time_text())
    :hour => whole(tide.minute / 60)
    :minute => whole(tide.minute % 60)
    :clock => if tide.abbreviation is some(name) { :text(name) } else { :nothing }
    :offset => if tide.offset is some(minutes) {
      :number(Number(minutes).div(60, :half_up))
    } else {
      :nothing
    }
    :height => :number(tide.height)
    :kind => :text(tide.kind.name)
    :high => :truth(tide.kind == :high)
    :low => :truth(tide.kind == :low)
    :date => :text("{tide.date}")
    :day => whole(tide.date.day)
    :weekday => :text(weekday_names[tide.date.weekday() - 1])
    :month => :text(time.month_names[tide.date.month - 1])
    :month_number => whole(tide.date.month)
    :year => whole(tide.date.year)
    :column => whole(spot.its_column().number)
    :page => whole(spot.its_page().number)
    :marks => panic("the evaluator works out marks, from the footnotes' tests")
    :continued => :truth(spot.is_carried)
    :continues => :truth(continues(spot, timetable))
  }
}

fn continues(spot: Spot, timetable: Timetable) -> Bool {
  // The tide after the column's last is in the same month as that one.
  claim spot.column is some(column) and goes_on(timetable, column.days.end) == result

  end = tides_of(:column, spot, timetable).end
  end < timetable.month_of(end - 1).end
}

spec fn goes_on(timetable: Timetable, day: Int) -> Bool {
  if not (0 < day < timetable.days.size) { return false }
  first = timetable.days[day].start
  timetable.tides[first].date.year_month() == timetable.tides[first - 1].date.year_month()
}
