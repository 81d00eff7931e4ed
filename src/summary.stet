// The kinds of total: what each one takes, and what it makes of its tides.
import ./number { Number, too_large }
import ./value { Type, Value, is_below, whole }

pub type SubjectType = truth | number | number_or_text | anything

// - `gives` is none for a total that has its subject's type.
// - A total that `chooses_a_tide` gives its subject for that tide, even if it's nothing. The others
//   leave out a tide whose subject is nothing.
// - `of_no_tides` is the answer if no tide is left.
pub table Summary | takes: SubjectType | gives: Type? | chooses_a_tide: Bool | of_no_tides: Value {
  count           | :truth             | :number      | false                | :number(0)
  any             | :truth             | :truth       | false                | :truth(false)
  every           | :truth             | :truth       | false                | :truth(true)
  sum             | :number            | :number      | false                | :number(0)
  mean            | :number            | :number      | false                | :nothing
  min             | :number_or_text    | none         | false                | :nothing
  max             | :number_or_text    | none         | false                | :nothing
  first           | :anything          | none         | true                 | :nothing
  last            | :anything          | none         | true                 | :nothing
  highest         | :anything          | none         | true                 | :nothing
  lowest          | :anything          | none         | true                 | :nothing
  list            | :number_or_text    | :text        | false                | :nothing
}

pub fn Summary.leaves_out(self, value: Value) -> Bool { value is :nothing and not @chooses_a_tide }

// What a total's subject is for one tide.
pub data Reading { height: Number, value: Value }

// The readings are in time order, and are of the tides that weren't left out. Only `list` uses the
// separator.
pub fn Summary.summarize(self, readings: [Reading], separator: Str) -> Value {
  if readings.is_empty() { return @of_no_tides }

  match self {
    :count => whole(readings.count(reading => reading.value is :truth(true)))
    :any => :truth(readings.any(reading => reading.value is :truth(true)))
    :every => :truth(readings.all(reading => reading.value is :truth(true)))
    :sum => :number(sum_of(readings))
    :mean => :number(sum_of(readings).div(readings.size, :half_up))
    :min => best(readings, (a, b) => is_below(a.value, b.value))
    :max => best(readings, (a, b) => is_below(b.value, a.value))
    :first => readings[0].value
    :last => readings[readings.size - 1].value
    :highest => best(readings, (a, b) => a.height > b.height)
    :lowest => best(readings, (a, b) => a.height < b.height)
    :list => {
      different = Set.of(readings.map(reading => (copy reading.value).plain_text()))
      :text(different.keys().join(separator))
    }
  }
}

fn sum_of(readings: [Reading]) -> Number {
  var sum: Number = 0
  for reading in readings {
    sum = sum.checked_add(reading.value.as_number()) else fail too_large()
  }

  sum
}

// The earliest wins a tie.
fn best(readings: [Reading], beats: fn(Reading, Reading) -> Bool) -> Value {
  var winner = 0
  for at, reading in readings {
    if beats(reading, readings[winner]) { winner = at }
  }

  readings[winner].value
}
