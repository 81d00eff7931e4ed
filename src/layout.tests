import ./formula { Field }
import ./harbor_file
import ./helpers { evaluated, refusal, tides_from }
import ./spot { Spot }
import ./summary { Summary }
import ./timetable { Timetable }

// The lines come first, so that their numbers start from 1.
fn refusal_of(lines: [Str]) -> Text {
  refusal(read, "{lines.join("\n")}\nwidth 20\nheight 9\ntide\n|x")
}

// Returns the line that begins a band.
fn opening(band: Band) -> Text {
  match band {
    :footnote => "footnote when low"
    :day_margin => "day margin 3"
    else => band.title
  }
}

test "settings, with comments and blank lines" {
  layout =
    read("\u{feff}# Sizes\r\nwidth 21 # cells\r\n\r\nheight 9\ncolumns 2\ngutter \" │\"\ntide")
  expect (layout.width, layout.height, layout.columns, layout.column_width) == (21, 9, 2, 9)
  expect read("width 21\nheight 9\ntide").column_width == 21
}

test "wrong settings are refused" {
  expect refusal(read, "height 9\ntide") == "in: the layout doesn't give the page's `width`"
  expect refusal(read, "width 9\ntide") == "in: the layout doesn't give the page's `height`"
  expect refusal(read, "width 9\nheight 9") == "in: the layout doesn't give a `tide` band"
  expect refusal_of(["columns 0"]) == "in:1: expected a whole number from 1 to 10000, but found `0`"
  expect refusal_of(["columns 2 3"]) == "in:1: expected the end of the line, but found `3`"
  expect refusal_of(["columns 7"]) == "accepted"
  expect refusal_of(["columns 8"])
    == "in: a width of 20 has no room for 8 columns and their gutters"
  expect refusal_of(["gutter \"\t\""]) == "in:1: the control character U+0009 can't be printed"
  expect refusal_of(["month starts soon"])
    == "in:1: expected `anywhere`, `column` or `page`, but found `soon`"
  expect refusal_of(["width 9"]) == "in:2: `width` is given twice"
  expect refusal_of(["tide"]) == "in:4: `tide` is given twice"
  expect refusal_of(["|x"])
    == "in:1: expected a setting, a `let` or the name of a band, but found `|x`"
}

test "a `let` has a new name, and uses only earlier ones" {
  expect refusal_of(["let a = 1", "let b = a + 1"]) == "accepted"
  expect refusal_of(["let a = a"]) == "in:1: nothing is named `a`"
  taken = each("a", "height", "or", "booklet")
  expect refusal_of(["let a = 1", "let {taken} = 2"]) == "in:2: the name `{taken}` is already taken"
  expect refusal_of(["let 2a = 1"]).starts_with("in:1: `2a` should be a letter")
}

test "of all the fields, a `let` may take the name of just `clock` and `offset`, and only once" {
  name = each(Field.all).name
  expect (refusal_of(["let {name} = 1"]) == "accepted") == (name is "clock" | "offset")
  expect refusal_of(["let {name} = 1", "let {name} = 2"]).ends_with("`{name}` is already taken")
}

test "`clock` and `offset` are a single tide's, unless they're hidden" {
  name = each("clock", "offset")
  band = each("day heading", "page heading")
  expect refusal_of([band, "|\{{name}}"])
    == "in:2: `{name}` depends on a single tide, so it can't be in `{band}`"
  expect refusal_of(["let {name} = 1", band, "|\{{name}}"]) == "accepted"
}

test "`previous` and `next` need a single tide, whatever is inside them" {
  side = each("previous", "next")
  value = "{side}({each("height", "date", "month.count()", "7")})"
  band = each(Band.all.filter(other => other != :tide))
  expect refusal_of([opening(band), "|\{{value}}"])
    == "in:2: `{side}` depends on a single tide, so it can't be in `{band.title}`"
}

test "an `if` is closed by its `end`" {
  expect refusal_of(["day heading", "if day == 1", "else if day == 2", "else", "end"]) == "accepted"
  expect refusal(read, "tide\nif high\nif low\nend\n|x") == "in:2: this `if` has no `end`"
  expect refusal(read, "tide\nif high\nelse\nelse\nend")
    == "in:4: expected an `end` for the `if` on line 2, but found `else`"
  expect refusal(read, "tide\nif 1\nend") == "in:2: `if` takes a test, and not a number"
  expect refusal(read, "tide\n" + "if high\n".repeat(100_000))
    .ends_with("this is nested too deeply")
}

test "a band can't use a value that it has several of" {
  expect refusal_of(["day heading", `|{height}`])
    == "in:2: `height` depends on a single tide, so it can't be in `day heading`"
  expect refusal_of(["let top = day.max(height)", "month footing", "if top > 1", "end"])
    == "in:3: `top` depends on a single day, so it can't be in `month footing`"
  expect refusal_of(["month heading", `|{month.max(day.max(height))} {year}`]) == "accepted"
}

test "a day's lines may show where it landed, but can't be chosen by that" {
  expect refusal_of(["day heading", `|{if page.count() > 1 then column}`]) == "accepted"
  expect refusal_of(["day heading", "if page.count() > 1", "end"])
    == "in:2: `page.count` depends on the page, so it can't choose the lines of `day heading`"
}

test "a page's bands can't describe tides that are on other pages" {
  (text, cause) = each(
    ("month.max(height)", "`month.max` depends on a single month"),
    ("booklet.count()", "`booklet.count` depends on tides that may be on other pages"),
    ("page.first(month.max(height))", "`page.first` depends on tides that may be on other pages"),
    (
      "page.max(day.min(1 + booklet.count()))",
      "`page.max` depends on tides that may be on other pages",
    ),
    ("page.last(next(date))", "`page.last` depends on tides that may be on other pages"),
    (
      `page.list("{time} to {next(time)}")`,
      "`page.list` depends on tides that may be on other pages",
    ),
    (
      "page.max(height - previous(height))",
      "`page.max` depends on tides that may be on other pages",
    ),
    ("day.max(next(height))", "`day.max` depends on a single day"),
    ("day.count(next(low))", "`day.count` depends on a single day"),
    ("column.max(next(height))", "`column.max` depends on the column"),
    ("date", "`date` depends on a single day"),
    ("column.count()", "`column.count` depends on the column"),
  )
  band = each(Band.page_heading, Band.page_footing, Band.footnote)
  expect refusal_of([opening(band), "|\{{text}}"])
    == "in:2: {cause}, so it can't be in `{band.title}`"
}

test "of several faults on a line of a page's band, the first is named" {
  faults = [
    `{date}`,
    `{column}`,
    `{month.count()}`,
    `{booklet.count()}`,
    `{page.last(next(time))}`,
    `{page.count(next(low))}`,
  ]
  first = each(faults)
  others = each(faults) + each(faults)
  expect refusal_of(["page heading", "|\{page}{first}{others}"])
    == refusal_of(["page heading", "|{first}"])
  expect refusal_of(["let it = \"{first}{others}\"", "page heading", `|{it}`])
    == refusal_of(["let it = \"{first}\"", "page heading", `|{it}`])
}

test "a page's bands may compare its tides with their month" {
  expect refusal_of([
    "let top = height == month.max(height)",
    "page heading",
    "if page.any(top)",
    `|{page.list(date where top)} {page.count(top)} {page.max(day.count())}`,
    "end",
  ]) == "accepted"
}

// Each of these is true or false of a whole month or booklet, or of a neighbor, whatever the tide
// that it's tried on is like.
const wider_tests: [Str; 20] = [
  "booklet.max(height) > 5.5",
  "5.5 < 2 * month.max(height where high) - 1",
  "month.any(height > 5.5)",
  "booklet.highest(high)",
  "month.max(height) == booklet.max(height)",
  "month == booklet.last(month)",
  `"{booklet.max(height):.0}" == "6"`,
  "day.max(booklet.max(height)) > 5.5",
  "(if high then booklet.max(height)) > 5.5",
  "(if height > 99 then height else booklet.max(height)) > 5.5",
  "(month.max(height) otherwise height) > 5.5",
  "next(low)",
  "next(height) < 0",
  "previous(height < 0)",
  "previous(height) > next(height)",
  "previous(height) == month.max(height)",
  "previous(height == month.max(height))",
  "day.last(next(height)) < 0",
  "(next(height) otherwise height) < 0",
  "height > next(if booklet.max(height) > 5.5 then -99 else 99)",
]

// Each of these compares a value of the tide, or of its day, with a wider one.
const own_tests: [Str; 14] = [
  "height == month.max(height)",
  "0.9 * booklet.max(height) < height",
  "month.max(height) - height < 0.1",
  "day.max(height) == month.max(height)",
  "day.count() == month.max(day.count())",
  "day.any(height == booklet.min(height))",
  "date == booklet.last(date)",
  "height > (if high then month.mean(height where high) else month.mean(height where low))",
  "height == booklet.max(height where month.count() > 9)",
  "height - previous(height) > 4",
  "kind == next(kind)",
  "day.max(height - previous(height)) > 4",
  "day.max(height) > previous(day.max(height))",
  "height - previous(height) == month.max(height - previous(height) where previous(low))",
]

// Returns the test by itself, and inside each thing that might hide it.
fn disguises(test: Str) -> List<Text> {
  [
    test,
    "not ({test})",
    "high and ({test})",
    "({test}) or height > 99",
    "high == ({test})",
    "if {test} then high else low",
    "height > (if {test} then -99 else 99)",
    "day.any({test})",
    "day.count(high where {test}) > 0",
  ]
}

test "a page's bands can test a month, the booklet or a neighbor only against the page's own tides" {
  band = each(Band.page_heading, Band.page_footing, Band.footnote)
  (total, line) = each(
    ("page.any", `|{if page.any(it) then "A tide over 5.5"}`),
    ("page.list", `> {page.list(date where it)}`),
    ("page.count", "if page.count(it) > 0\nend"),
  )
  for test in wider_tests.flat_map(test => disguises(test)) {
    expect refusal_of([opening(band), line.replace("it)", "{test})")])
      == "in:2: `{total}` depends on a test of a month, the booklet or a neighboring tide alone, "
        + "so it can't be in `{band.title}`"
    expect refusal_of(["let it = {test}", opening(band), line])
      .starts_with("in:3: `{total}` depends")
  }

  for test in own_tests.flat_map(test => disguises(test)) {
    expect refusal_of(["let it = {test}", opening(band), line]) == "accepted"
  }
}

test "the same goes for the test that brings a footnote" {
  expect refusal_of(["footnote when high and booklet.max(height) > 5.5"])
    == "in:1: `booklet.max` has to be compared with a value of the tide or its day to be after `when`"
  for test in wider_tests.flat_map(test => disguises(test)) {
    expect refusal_of(["let it = {test}", "footnote when it"]).starts_with("in:2: `it` has to be")
  }

  for test in own_tests.flat_map(test => disguises(test)) {
    expect refusal_of(["footnote when {test}"]) == "accepted"
  }
}

// Returns each of a page's totals that takes a number, with `it` choosing that number.
fn choosing_totals(number: Str) -> List<Text> {
  subjects: List<Text> = [
    "if it then {number}",
    "if not it then 0 else {number}",
    "1 + (if it then {number}) otherwise 0",
    "day.max(if it then {number})",
  ]
  summaries = Summary.all.filter(summary => summary is not :count | :any | :every)
  summaries.flat_map(summary => subjects.map(subject => "page.{summary.name}({subject})"))
}

test "a test may choose a page's own values just if a page may use it, and never a wider value" {
  (test, is_allowed) =
    each(own_tests.map(own => (own, true)) + wider_tests.map(wider => (wider, false)))
  for number in ["height", "month.max(height)", "booklet.max(height) - height", "next(height)"] {
    for total in choosing_totals(number) {
      verdict = refusal_of(["let it = {test}", "page heading", "|\{{total}}"])
      if is_allowed and number == "height" {
        expect verdict == "accepted"
      } else {
        expect verdict.ends_with("so it can't be in `page heading`")
      }
    }
  }
}

// Says whether the formula ever tells two tides of one month apart.
fn varies_within_a_month(source: Str) -> Bool {
  port = tides_from(["2027-03-27 04:05Z high 4", "2027-03-28 10:30Z low 1"])
  timetable = Timetable(harbor_file.read("zone Europe/London").tides(port))
  evaluated(source, timetable, Spot { tide: 0 }) != evaluated(source, timetable, Spot { tide: 1 })
}

// A comparison that's the same for a whole month can't be about the tides on one of its pages.
test "a wider total can be compared with just the values that tell a month's tides apart" {
  fields = Field.all.filter(known => known.need is :tide | :day | :month and known.yields != :truth)
  field = each(fields).name
  total = "{each("month", "booklet")}.{each("first", "last", "highest", "lowest")}({field})"
  is_allowed = varies_within_a_month(field)
  for test in disguises("{field} == {total}") {
    expect (refusal_of(["footnote when {test}"]) == "accepted") == is_allowed
    expect (refusal_of(["page heading", "if page.any({test})", "end"]) == "accepted") == is_allowed
  }

  // By itself, any of them describes the page's own tides.
  expect refusal_of(["footnote when {field} == {field}"]) == "accepted"
}

test "other bands may test a month, the booklet or a neighbor alone" {
  test = each(wider_tests)
  expect refusal_of(["day heading", "if day.any({test})", "end"]) == "accepted"
  expect refusal_of(["column heading", "if column.any({test})", "end"]) == "accepted"
}

test "README.md's examples of where a page may use a neighbor" {
  rise = "let rise = height - previous(height)"
  expect refusal_of([rise, "column footing", `|{column.max(rise)} {page.max(rise)}`]) == "accepted"
  expect refusal_of([rise, "footnote when rise > 4"]) == "accepted"
  expect refusal_of(["footnote when high and kind == previous(kind)"]) == "accepted"
  expect refusal_of(["footnote when high and previous(high)"])
    == "in:1: `previous` has to be compared with a value of the tide or its day to be after `when`"
}

// README.md gives this as the limit of the check.
test "a comparison is judged by what it names, and not by what its answer turns on" {
  expect refusal_of(["footnote when booklet.max(height) > 5.5 + 0 * height"]) == "accepted"
}

test "only a month's heading can ask if it was carried" {
  expect refusal_of(["month heading", "if continued", "end"]) == "accepted"
  band = each(Band.all.filter(other => other != :month_heading))
  expect refusal(read, "{opening(band)}\nif continued\nend")
    .starts_with("in:2: `continued` depends on")
}

test "a wrong footnote is refused" {
  expect refusal_of([`footnote "*" when low`, `footnote "*" when high`])
    == "in:2: `*` is given twice"
  expect refusal_of(["footnote \"\t\" when low"])
    == "in:1: the control character U+0009 can't be printed"
  expect refusal_of([`footnote "*" when 1`]) == "in:1: `when` takes a test, and not a number"
  expect refusal_of([`footnote when page == 1`])
    == "in:1: `page` depends on the page, so it can't be after `when`"
}

test "a footnote can't depend on its own mark" {
  expect refusal_of([`footnote "*" when marks == ""`]).starts_with("in:1: `marks` depends on")
  expect refusal_of([`footnote "*" when day.any(marks == "")`])
    .starts_with("in:1: `marks` depends on")
}

test "the margin and the tides have to fit in a column" {
  expect read("width 9\nheight 9\nday margin 3\ntide across 6").tide_width == 1
  expect refusal(read, "width 9\nheight 9\nday margin 3\ntide across 7")
    == "in: a column that's 9 wide has no room for a margin of 3 and 7 tides across"
}

test "a wrapped line's text decides its height, so it's held to the same rule as a condition" {
  expect refusal_of(["day heading", `> {page}`])
    == "in:2: `page` depends on the page, so it can't choose the lines of `day heading`"
  expect refusal_of(["page heading", `> {fill}`])
    == "in:2: `fill` can't be in a line that's wrapped"
}
