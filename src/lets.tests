// Tries chains of `let`s in each place that can use one. In the formulas here, `IT` stands for the
// latest `let`.
import ./booklet
import ./layout
import ./mistake { Mistake }
import ./predictions
import ./timetable { Timetable }

const tides = """
  date,time,kind,height
  2027-12-30,04:05,high,4.25
  2027-12-30,10:30,low,-0.1
  2027-12-31,05:00,high,4.5
  2028-01-01,00:10,low,1
  2028-01-01,06:20,high,3
  2028-01-02,07:10,high,0
  2028-01-03,01:50,low,-0.5
  2028-01-04,08:45,high,5
  """

const start = `
  width 100
  columns 2
  footnote "!" when low
    |low
  tide
    |{time}{marks}
  `

// The first few go on with the `tide` band that `start` ends with.
const all_places: [Str; 11] = [
  `|{IT}`,
  `|{previous(IT)} {next(IT)}`,
  "if IT > 4\n|over\nend",
  "day heading\n|\{IT}",
  "month heading\n|\{IT}",
  "month footing\n> \{month.max(IT)} \{month.count(where IT > 1)}",
  "column heading\n> \{IT}",
  "column footing\n> \{column.sum(IT)}",
  "page heading\n> \{IT}",
  "page footing\n> \{page.count(IT > height)}",
  "footnote \"*\" when IT > height\n|above",
]

fn source_of(lets: [Text], places: [Str], latest: Str) -> Text {
  // Any day fits in this height, but few do.
  height = "height {places.size + 6}"
  [lets.join("\n"), height, Text(start), places.join("\n").replace("IT", latest)].join("\n")
}

fn with_lets(formulas: [Str], places: [Str]) -> Text {
  lets = List.filled_by(formulas.size, n => "let a{n} = {formulas[n].replace("IT", "a{n - 1}")}")
  source_of(lets, places, "a{formulas.size - 1}")
}

// A blank line stands for each `let`, so that a mistake has the same line number.
fn written_out(formulas: [Str], places: [Str]) -> Text {
  var whole = ""
  for formula in formulas { whole = "({formula.replace("IT", whole)})" }
  source_of(List.filled(formulas.size, Text("")), places, whole)
}

fn is_accepted(source: Str) -> Bool {
  _ = layout.read(source) catch Mistake(_) { return false }
  true
}

fn printed(source: Str) -> Text {
  bands = layout.read(source)
  timetable = Timetable(predictions.read(tides).tides)
  (booklet.typeset(bands, timetable).text) catch Mistake(mistake) { mistake.in_file("in") }
}

// Between them, these depend on each thing that a formula can.
table Seed      | formula: Str {
  constant      | "2"
  tide          | "height"
  day           | "day"
  day_total     | "day.sum(height)"
  month         | "month_number"
  month_total   | "month.max(height)"
  booklet_total | "booklet.count()"
  neighbor      | "previous(7)"
  column        | "column"
  column_total  | "column.sum(height)"
  page          | "page"
  page_total    | "page.sum(height)"
  marks         | `if marks == "" then 1 else 2`
  continued     | "if continued then 1 else 2"
  continues     | "if continues then 1 else 2"
}

table Link      | formula: Str {
  square        | "IT * IT / 7"
  of_tide       | "if high then IT else IT + hour"
  of_day        | "IT + day"
  of_page       | "IT + page"
  fallback      | "(if IT > 1 then IT) otherwise -1"
  neighbors     | "(previous(IT) otherwise IT) - (next(IT) otherwise 1)"
  day_total     | "day.max(IT) + IT"
  month_total   | "month.last(IT where IT > 1)"
  booklet_total | "booklet.mean(IT)"
  too_large     | "if IT > 4 then IT * 999999999999 else IT"
  too_wide      | `if "{IT:3}" == "  1" then 5 else IT`
  alias         | "IT"
}

type ShortChain = List<Link> where it.size <= 4

test "a `let` gives the pages or the mistake that its formula would" (
  seed: Seed,
  links: ShortChain,
) {
  formulas = [seed.formula] + links.map(link => link.formula)
  places = all_places.filter(place => is_accepted(written_out(formulas, [place])))
  expect places == all_places.filter(place => is_accepted(with_lets(formulas, [place])))
  if places.is_empty() { return }
  expect printed(with_lets(formulas, places)) == printed(written_out(formulas, places))
}

// Each of these uses the `let` before it several times, and gives the same value.
table Echo      | formula: Str {
  arithmetic    | "IT + IT - IT"
  choice        | "if IT > 1 or IT < 0 then IT else IT"
  text          | `if "{IT}" == "{IT}" then IT`
  neighbors     | "IT + 0 * (previous(IT) + next(IT) otherwise 0)"
  day_total     | "IT + 0 * day.sum(IT + next(IT))"
  month_total   | "IT + 0 * month.sum(IT where IT > previous(IT))"
  booklet_total | "IT + booklet.sum(IT) - booklet.sum(IT)"
}

// If a `let` were worked out at each use, these chains would never end.
fn check_long_chain(seed: Seed, echoes: [Echo]) {
  formulas = [seed.formula] + echoes.map(echo => echo.formula)
  places = all_places.filter(place => is_accepted(with_lets(formulas, [place])))
  pages = printed(with_lets(formulas, places))
  expect not places.is_empty() and not pages.starts_with("in:")
  expect pages == printed(written_out([seed.formula], places))
}

test "any long chain of a tide's values is quick" (echoes: [Echo; 40]) {
  check_long_chain(:tide, echoes)
}

test "a long chain is quick, whatever it depends on" {
  check_long_chain(
    each(Seed.all),
    List.filled_by(40, n => [Echo.arithmetic, :choice, :text][n % 3]),
  )
}

test "a `let` adds nothing to a formula's depth" {
  deepest = ["0"[..]] + List.filled(498, "IT + 1"[..])
  expect printed(with_lets(deepest, [`|{IT}`])) == printed(written_out(["498"], [`|{IT}`]))
  expect not is_accepted(with_lets(deepest, [`|{IT + 1}`]))

  aliases = ["height + 1"[..]] + List.filled(100_000, "IT"[..])
  expect printed(with_lets(aliases, [`|{IT}`])) == printed(written_out(["height + 1"], [`|{IT}`]))
}
