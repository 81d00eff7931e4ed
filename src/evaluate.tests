import ./formula { Field, Group }
import ./helpers { evaluated, parsed, tides_from }
import ./paging { Place }
import ./predictions
import ./summary { Summary }

const sample = """
  date,time,kind,height
  2027-01-30,04:05,high,4.25
  2027-01-30,10:30,low,-0.1
  2027-01-30,16:45,high,4.5
  2027-01-31,05:00,high,4.5
  2027-02-01,00:10,low,1
  2027-02-01,06:20,high,3
  """

// Works out a formula for the first tide, in a column with one day on a page with two.
fn outcome(source: Str) -> Text {
  timetable = Timetable(predictions.read(sample).tides) catch _ { panic("the sample is valid") }
  page = Place { number: 7, days: Span { start: 0, end: 2 } }
  column = Place { number: 2, days: Span { start: 0, end: 1 } }
  spot = Spot { tide: 0, page, column }
  value = evaluated(source, timetable, spot) catch e { return "error: {e.message}" }
  match value {
    :number(number) => number.plain_text()
    :text(text) => text
    :truth(truth) => "{truth}"
    :nothing => "nothing"
  }
}

test "every field" {
  expect Field.all.map(field => outcome(field.name)).join(" ")
    == "04:05 4 5 nothing nothing 4.25 high true false 2027-01-30 30 Saturday January 1 2027 2 7  false true"
}

test "`offset` is in hours, and a row's own offset gives no `clock`" {
  (suffix, hours) = each(
    ("Z", "0"),
    ("-03:30", "-3.5"),
    ("+05:45", "5.75"),
    ("+10:00", "10"),
    ("-00:40", "-0.666667"),
  )
  timetable = Timetable(tides_from(["2027-01-30 04:05{suffix} H 4"]))
  expect evaluated("offset", timetable, Spot { tide: 0 }).plain_text() == hours
  expect evaluated("clock", timetable, Spot { tide: 0 }) == :nothing
}

test "arithmetic is exact, and binds in the usual way" {
  expect outcome("0.1 + 0.2 == 0.3") == "true"
  expect outcome("1 + 2 * 3 - 4 - 5") == "-2"
  expect outcome("(1 + 2) * -height") == "-12.75"
  expect outcome("12 / 2 / 3") == "2"
  expect outcome("2 / 3") == "0.666667"
  expect outcome("-page % 2  # a comment") == "-1"
  expect outcome("999999999999 * 999999999999") == "error: a number is too large"
}

test "a product, a quotient or a mean is rounded with halves away from zero" {
  sign = each("", "-")
  expect outcome("{sign}0.000005 * 0.5") == "{sign}0.000003"
  expect outcome("{sign}0.000005 / 2") == "{sign}0.000003"
  expect outcome("day.mean(if hour == 4 then {sign}0.000005 else 0 where high)") == "{sign}0.000003"
}

test "each comparison, below, at and above a tie" {
  (symbol, expected) = each(
    ("<", "true false false"),
    ("<=", "true true false"),
    ("==", "false true false"),
    ("!=", "true false true"),
    (">=", "false true true"),
    (">", "false false true"),
  )
  expect ["9", "10", "11"].map(n => outcome("{n} {symbol} 10")).join(" ") == expected
  expect ["a", "b", "c"].map(s => outcome("\"{s}\" {symbol} \"b\"")).join(" ") == expected
}

test "tests and choices" {
  expect outcome("high or low and low") == "true"
  expect outcome("not height < 0 and low") == "false"
  expect outcome(`if low then "L" else if hour < 12 then "am" else "pm"`) == "am"
}

test "nothing passes through arithmetic, fails every comparison, and can be replaced" {
  expect outcome("if low then 1") == "nothing"
  expect outcome("1 / 0 + 1") == "nothing" and outcome("1 % 0") == "nothing"
  expect outcome("1 / 0 {each("==", "!=", "<", ">=")} 1") == "false"
  expect outcome("1 / 0 otherwise 5") == "5" and outcome("4 otherwise 5") == "4"
}

test "a wrong formula is refused, even in a branch that isn't taken" {
  expect outcome("if low then time + 1") == "error: `+` can't mix text with a number"
  expect outcome("time + date") == "error: `+` takes a number, and not text"
  expect outcome("1 and 2") == "error: `and` takes a test, and not a number"
  expect outcome("not 1") == "error: `not` takes a test, and not a number"
  expect outcome("high < low") == "error: `<` takes a number or text, and not a test"
  expect outcome("if 1 then 2") == "error: `if` takes a test, and not a number"
  expect outcome("if low then 1 else time") == "error: `if` can't mix a number with text"
  expect outcome("hieght") == "error: nothing is named `hieght`"
  expect outcome("(1") == "error: expected `)`, but found the end of the line"
  expect outcome("1 +") == "error: expected a value, but found the end of the line"
  expect outcome("1 = 2") == "error: expected the end of the line, but found `=`"
  expect outcome("1.2.3")
    == "error: `1.2.3` should be a number with at most 12 digits and 6 decimals"
}

test "deep nesting is refused before the stack runs out" {
  expect outcome("(".repeat(400) + "1" + ")".repeat(400)) == "1"
  expect outcome(each("(", "-", "not ", "1 + ", "next(").repeat(100_000))
    == "error: this is nested too deeply"
}

test "the limits on nesting, decimals and widths can be reached" {
  expect outcome("0" + " + 1".repeat(500)) == "500"
  expect outcome("0" + " + 1".repeat(501)) == "error: this is nested too deeply"
  expect outcome("next(previous(".repeat(249) + "time" + "))".repeat(249)) == "04:05"
  expect outcome(`"{height:.6}"`) == "4.250000"
  expect outcome(`"{time:10000}"`).size == 10_000
}

type SampleDay = Int where 0 <= it <= 2

// Pages are tried with one start and many ends, and columns with one end and many starts.
test "a total that was kept for other tides isn't used" (pages: List<(SampleDay, SampleDay)>) {
  timetable = Timetable(predictions.read(sample).tides)
  var evaluator = Evaluator(timetable, [])
  counts = parsed(`"{page.count()} {page.count(height == day.max(height))}"`)
  for (a, b) in pages {
    days = Span { start: min(a, b), end: max(a, b) + 1 }
    tides = [3, 1, 2][days.start..days.end].sum()
    found = evaluator.value(counts, Spot { tide: 0, page: Place { number: 1, days } })
    expect found.plain_text() == "{tides} {days.end - days.start}"
  }
}

test "a `let` that was kept for another try at the same tide isn't used" (
  tries: List<(SampleDay, SampleDay, Bool)>,
) {
  timetable = Timetable(predictions.read(sample).tides)
  source = `"{page.count()} {column.count()} {if continued then 1}"`
  var evaluator = Evaluator(timetable, [])
  named = formula.of_definition("counts", parsed(source), id: 0)
  for (page_end, column_end, is_carried) in tries {
    page = Place { number: 1, days: Span { start: 0, end: page_end + 1 } }
    column = Place { number: 1, days: Span { start: 0, end: column_end + 1 } }
    spot = Spot { tide: 0, page, column, is_carried }
    expect evaluator.value(named, spot) == evaluated(source, timetable, spot)
  }
}

test "a total covers its whole group, and no more" {
  expect Group.all.map(group => outcome("{group.name}.count()")) == ["3", "4", "3", "4", "6"]
}

test "each total" {
  expect outcome("booklet.count(low)") == "2"
  expect outcome("month.any(height < 0)") == "true" and outcome("month.any(height > 5)") == "false"
  expect outcome("month.every(height < 5)") == "true" and outcome("month.every(high)") == "false"
  expect outcome("month.sum(height)") == "13.15"
  expect outcome("month.mean(height where high)") == "4.416667"
  expect outcome("booklet.min(height)") == "-0.1" and outcome("booklet.max(height)") == "4.5"
  expect outcome("booklet.min(time)") == "00:10" and outcome("booklet.max(time)") == "16:45"
  expect outcome("booklet.first(time where low)") == "10:30"
  expect outcome("booklet.last(time where low)") == "00:10"
  expect outcome("booklet.lowest(date where high)") == "2027-02-01"
  expect outcome("booklet.list(day)") == "30, 31, 1"
  expect outcome(`booklet.list(month, " and ")`) == "January and February"
}

test "a count of all the tides can have a `where`" {
  expect outcome("booklet.count(where low)") == "2"
}

test "any total's `where` can keep just one day of the booklet" {
  summary = each(Summary.all)
  subjects: List<Text> = match summary {
    :count => ["", "high"]
    :any | :every => ["high"]
    else => ["height"]
  }

  for subject in subjects {
    expect outcome("booklet.{summary.name}({subject} where day == 30)")
      == outcome("day.{summary.name}({subject})")
  }
}

test "the earliest of two equal tides is the highest or the lowest" {
  expect outcome("month.highest(time)") == "16:45"
  expect outcome("month.lowest(time where height == 4.5)") == "16:45"
}

test "a total of no tides" {
  name = each("mean", "min", "max", "first", "last", "highest", "lowest", "list")
  expect outcome("day.{name}(height where height > 9)") == "nothing"
  expect outcome("day.sum(height where height > 9) + day.count(height > 9)") == "0"
  expect outcome("day.every(low where height > 9) and not day.any(low where height > 9)") == "true"
}

test "a total passes over nothing" {
  expect outcome("day.mean(if high then height)") == "4.375"
  expect outcome("day.every(if high then high)") == "true"
}

test "a total inside another is taken for each tide's own day or month" {
  expect outcome("booklet.list(time where height == month.max(height))") == "16:45, 05:00, 06:20"
  expect outcome("booklet.list(day.max(height) - day.min(height))") == "4.6, 0, 2"
}

test "a wrong total is refused" {
  expect outcome("month.sum(time)") == "error: `month.sum` takes a number, and not text"
  expect outcome("day.count(height)") == "error: `day.count` takes a test, and not a number"
  expect outcome("day.max(height where 1)") == "error: `where` takes a test, and not a number"
  expect outcome("day.biggest(height)").starts_with("error: no total is named `biggest`. There are")
  expect outcome("month.max(page)")
    == "error: `page` depends on the page, so it can't be inside `month.max`"
}

test "`previous` and `next` give a number, a text or a test, in any day or month" {
  expect outcome("booklet.list(height - previous(height))") == "-4.35, 4.6, 0, -3.5, 2"
  expect outcome("booklet.list(next(time))") == "10:30, 16:45, 05:00, 00:10, 06:20"
  expect outcome("booklet.list(time where high and previous(high))") == "05:00"
  expect outcome("day.last(next(date))") == "2027-01-31"
  expect outcome("month.last(next(month))") == "February"
}

test "all of the formula is worked out for the other tide" {
  expect outcome(`booklet.list("{time} {previous(day.count())}{next(month.count())}")`)
    == "04:05 4, 10:30 34, 16:45 34, 05:00 32, 00:10 12, 06:20 2"
  expect outcome("next(next(time))") == "16:45" and outcome("next(previous(time))") == "04:05"
}

test "beyond either end of the booklet there's nothing, whatever the formula is" {
  subject = each("7", `"a"`, "1 == 1", "booklet.count()", "height otherwise 0", "next(time)")
  expect outcome("previous({subject})") == "nothing"
  expect outcome("booklet.last(next({subject}) where time == \"06:20\")") == "nothing"
  expect outcome("previous({subject}) otherwise {subject}") == outcome(subject)
}

test "a wrong `previous` or `next` is refused" {
  side = each("previous", "next")
  expect outcome("{side}()") == "error: expected a value, but found `)`"
  expect outcome("{side}(height, 2)") == "error: expected `)`, but found `,`"
  expect outcome("{side}(height where high)") == "error: expected `)`, but found `where`"
  expect outcome("{side}(time) + 1") == "error: `+` can't mix text with a number"
  expect outcome(side) == "error: nothing is named `{side}`"
  expect outcome("{side}(page)")
    == "error: `page` depends on the page, so it can't be inside `{side}`"
}

test "`next` takes just what a total does" {
  subject =
    each(Field.all.map(field => Text(field.name)) + Group.all.map(group => "{group.name}.count()"))
  in_total = outcome("booklet.first({subject} where hour == 10)")
  expect outcome("next({subject})") == in_total.replace("booklet.first", "next")
}

test "quoted text can have fields" {
  expect outcome(`"{weekday:.3} {day}: {hour:02}{minute:02} {height:5.1} {kind:5}."`)
    == "Sat 30: 0405   4.3 high ."
  expect outcome(`"{day:<3}{kind:^6}{kind:>5}{if low then 1:3}."`) == "30  high  high   ."
  expect outcome(`booklet.list("{day} {month:.3}")`) == "30 Jan, 31 Jan, 1 Feb"
  expect outcome(`"{"{time} {kind:.1}":>8}"`) == " 04:05 h"
  expect outcome(`"{{é}} ""# {""}"`) == `{é} "# `
}

test "a wrong field is refused" {
  expect outcome(`"{high}"`).starts_with("error: a test can't be printed")
  expect outcome(`"{time:06}"`) == "error: only a number can be padded with zeros"
  expect outcome(`"{height:.7}"`) == "error: a number has at most 6 decimals"
  expect outcome(`"{time:10001}"`).starts_with("error: expected a whole number from 1 to 10000")
  expect outcome(`"{time`) == "error: expected `}`, but found the end of the line"
  expect outcome(`"time}"`).starts_with("error: this `}` closes no field")
  expect outcome(`"{fill}"`) == "error: `fill` can't be inside quotes"
  expect outcome(`"time`) == "error: a quote isn't closed"
}
