// Helpers that several modules' tests share. The slow models don't use them.
import ./evaluate { Evaluator }
import ./formula { Formula }
import ./mistake { Mistake }
import ./parser { Parser }
import ./predictions { Tide }
import ./spot { Spot }
import ./timetable { Timetable }
import ./value { Value }

// Returns the reader's message for a file named "in" that holds this text, or else "accepted".
pub fn refusal<T>(read: fn(Str) -> T fails Mistake, text: Str) -> Text {
  _ = read(text) catch mistake { return mistake.in_file("in") }
  "accepted"
}

// Each row is written as in "2027-01-30 04:05 H 4.2". The first is on line 2.
pub fn tides_from(rows: [Str]) -> List<Tide> {
  lines = rows.map(row => "{row.replace(" ", ",")}\n")
  predictions.read("date,time,kind,height\n{lines.join("")}").tides
}

// The source has to be one whole formula.
pub fn parsed(source: Str, extra_columns: [Text] = []) -> Formula {
  var reader = Parser(extra_columns)
  reader.begin(source)
  found = reader.formula()
  reader.finish()
  found
}

// Each call has a new evaluator, so it uses no value that an earlier call kept.
pub fn evaluated(
  source: Str,
  timetable: Timetable,
  spot: Spot,
  extra_columns: [Text] = [],
) -> Value {
  var evaluator = Evaluator(timetable, [])
  evaluator.value(parsed(source, extra_columns), spot)
}
