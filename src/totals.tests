// Tries totals on generated tides, for some of which the subject is nothing.
import ./helpers { evaluated }
import ./predictions
import ./spot { Spot }
import ./summary { Summary }
import ./timetable { Timetable }
import ./value { Value }

// With so few levels, there are many ties.
type Level = Int where -1 <= it <= 1
type Digit = Int where 0 <= it <= 9

// Each sample is an hour after the one before. It's a high if it has a value, which is its minute.
data Sample { level: Level, passes: Bool, value: Digit? }
type Samples = List<Sample> where 1 <= it.size <= 24

fn value_for(source: Str, samples: [Sample], tide: Size = 0) -> Value {
  var text = "date,time,kind,height,passes\n"
  for hour, sample in samples {
    kind = if sample.value is none { "low" } else { "high" }
    time = "{hour.zero_pad(2)}:0{sample.value else 0}"
    text += "2027-01-30,{time},{kind},{sample.level},{sample.passes}\n"
  }

  evaluated(source, Timetable(predictions.read(text).tides), Spot { tide }, ["passes"])
}

fn total(summary: Str, subject: Str, samples: [Sample]) -> Value {
  value_for("day.{summary}({subject} where tide.passes == \"true\")", samples)
}

const subjects: [Str; 7] = [
  "time",
  "if high then time",
  "if low then hour",
  "if high then minute > 4",
  "hour / minute",
  "height - previous(height)",
  "next(time)",
]

test "which tide a total is about doesn't depend on what's asked of it" (samples: Samples) {
  passing = List.filled_by(samples.size, at => at).filter(at => samples[at].passes)
  for (summary, ranked) in [
    ("first", passing),
    ("last", passing.reversed()),
    ("highest", passing.sorted_by(at => (-samples[at].level, at))),
    ("lowest", passing.sorted_by(at => (samples[at].level, at))),
  ] {
    for subject in subjects {
      expected = ranked.first().map(tide => value_for(subject, samples, tide)) else :nothing
      expect total(summary, subject, samples) == expected
    }
  }
}

test "any other total leaves out a value that's nothing, as a `where` would" (samples: Samples) {
  with_values = samples.map(s => Sample { ..s, passes: s.passes and s.value is not none })
  for summary in Summary.all {
    if summary is :first | :last | :highest | :lowest { continue }
    subject = if summary is :count | :any | :every { "minute > 4" } else { "minute" }
    expect total(summary.name, "if high then {subject}", samples)
      == total(summary.name, subject, with_values)
  }
}
