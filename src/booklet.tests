import ./helpers { tides_from }

// Each tide is written as in "01-30 04:05 H 4.2", and is in 2027.
fn printed(source: Str, tides: [Str]) -> Text {
  rows = tides.map(tide => "2027-{tide}")
  {
    timetable = Timetable(tides_from(rows))
    typeset(layout.read(source), timetable).text
  } catch e {
    e.in_file("layout")
  }
}

// Shows where each line ends with a $, and each new page with a ~.
fn shown(source: Str, tides: [Str]) -> Text {
  printed(source, tides).replace("\n", "$\n").replace(form_feed, "~\n").trim_suffix("\n")
}

const three_days: [Str; 6] = [
  "01-30 04:05 H 4.2", "01-30 10:30 L -0.1", "01-30 16:45 H 4.4",
  "01-31 05:00 H 4.9",
  "02-01 00:10 L 1", "02-01 06:20 H 3",
]

test "bands run for each tide, day and month, and look ahead to the whole group" {
  source = `
    width 24
    height 6
    columns 2
    gutter " | "
    month heading
      |{month:.3}{fill}{month.max(height)}
    day heading
      |{day}: {day.count()} p{page}c{column}
    tide
      |{time} {height:4.1}
    day footing
      if day.count() == 1
        |only one
      else if weekday == "Monday"
        |washday
      end
    month footing
      |{fill "="}
    `
  expect shown(source, three_days) == """
    Jan    4.9 | Jan    4.9 $
    30: 3 p1c1 | 31: 1 p1c2 $
    04:05  4.2 | 05:00  4.9 $
    10:30 -0.1 | only one   $
    16:45  4.4 | ========== $
               |            $
    ~
    Feb      3 |            $
    1: 2 p2c1  |            $
    00:10  1.0 |            $
    06:20  3.0 |            $
    washday    |            $
    ========== |            $
    """
}

test "a day that's taller than a column is refused" {
  expect printed("width 9\nheight 2\ncolumns 3\ngutter \"\"\ntide\n|x", three_days)
    .starts_with("layout: 2027-01-30 takes 3 lines, and doesn't fit in a column")
}

test "a layout that would leave a tide out is refused" {
  body = each("if high\n|x\nend", `|{if high then time}`)
  expect printed("width 9\nheight 9\ntide\n{body}", three_days)
    == "layout: `tide` prints nothing for the tide at 2027-01-30 10:30"
}

test "a mistake that only some predictions bring out names the line and the tide, day or month" {
  start = "width 5\nheight 9\ntide\n|x\n"
  expect printed(start + `|{height:3}`, three_days)
    == "layout:5: for the tide at 2027-01-30 10:30, `-0.1` is 4 wide, but its field has room for 3"
  expect printed(start + "month heading\n|\{month:.3} \{month.min(height)}", three_days)
    == "layout:6: for 2027-01, `Jan -0.1` is 8 wide, but the line has room for 5"
  expect printed(start + "day heading\nif day * 300000000000 > 0\nend", three_days)
    == "layout:6: for 2027-01-31, a number is too large"
}

test "a page's and a column's bands describe just their own tides" {
  source = `
    width 21
    height 7
    columns 2
    page heading
      |{page.first(day)}-{page.last(day)}{fill}top {page.max(height)}
    column heading
      |#{column} of {page.count()}
    tide
      |{time}
    column footing
      |{column.count()} tides
    page footing
      |{fill}p{page}{fill}
    `
  expect shown(source, copy three_days[..] + ["02-01 12:30 L 0.5", "02-02 01:00 H 2"]) == """
    30-31         top 4.9$
    #1 of 4    #2 of 4   $
    04:05      05:00     $
    10:30                $
    16:45                $
    3 tides    1 tides   $
             p1          $
    ~
    1-2             top 3$
    #1 of 4    #2 of 4   $
    00:10      01:00     $
    06:20                $
    12:30                $
    3 tides    1 tides   $
             p2          $
    """
}

test "a heading that's too wide for a page that was only tried isn't a mistake" {
  source = `
    width 7
    height 6
    page heading
      |{page.list(month)}
    tide
      |{time}
    `
  expect printed(source, three_days).starts_with("layout:4: for page 2, `February` is 8 wide")
  expect printed(source.replace("width 7", "width 8"), three_days).contains("\u{c}February\n")
}

const single_tides: [Str; 5] = [
  "01-28 01:00 H 1", "01-29 02:00 H 2", "01-30 03:00 H 3", "01-31 04:00 H 4", "02-01 05:00 H 5",
]

test "a month's heading is carried to each new column, and separators never open one" {
  source = `
    width 18
    height 7
    columns 2
    month heading
      |{month:.3} {month.max(height)}{if continued then "+"}
    between days
      |-
    between months
      |=
    tide
      |{day}
    column footing
      if continues
        |more...
      end
    `
  expect shown(source, single_tides) == """
    Jan 4     Jan 4+  $
    28        31      $
    -         =       $
    29        Feb 5   $
    -         1       $
    30                $
    more...           $
    """
}

test "`continues` is about a column's last month, when an earlier one ends in it" {
  source =
    "width 9\nheight 4\ncolumns 2\ntide\n|\{day}\ncolumn footing\n|\{if continues then \"...\"}"
  expect shown(source, copy single_tides[2..] + ["02-02 06:00 H 6", "03-01 07:00 H 7"]) == """
    30   2   $
    31   1   $
    1        $
    ...      $
    """
}

test "a month's heading isn't left at the foot of a column, and needn't be carried" {
  source = "width 8\nheight 3\ncolumns 2\nmonth heading\nif not continued\n|\{month:.3}\nend\ntide\n|\{day}"
  expect shown(source, single_tides) == """
    Jan  30 $
    28   31 $
    29      $
    ~
    Feb     $
    1       $
            $
    """
}

test "a month can start a new column or page" {
  (start, expected) = each(
    ("anywhere", "31   $\n1    $"),
    ("column", "31 1 $\n     $"),
    ("page", "31   $\n     $\n~\n1    $\n     $"),
  )
  source = "width 5\nheight 2\ncolumns 2\ngutter \" \"\nmonth starts {start}\ntide\n|\{day}"
  expect shown(source, single_tides[3..]) == expected
}

test "a footnote is on just the pages whose tides it's about" {
  source = `
    width 14
    height 7
    tide
      |{day:2} {time}{marks}
    footnote "*" when height < 0
      |below datum
      |by {-page.min(height)}
    footnote "†" when height == month.max(height) or height < 0
      |extreme
    footnote when month_number == 2
      |Ice is likely
    page footing
      |p{page}
    `
  expect shown(source, three_days) == """
    30 04:05      $
    30 10:30*†    $
    30 16:45      $
    * below datum $
      by 0.1      $
    † extreme     $
    p1            $
    ~
    31 05:00†     $
     1 00:10      $
     1 06:20†     $
                  $
    † extreme     $
    Ice is likely $
    p2            $
    """
}

test "a day that fits only without its footnote moves on, and takes the footnote with it" {
  source = `
    width 7
    height 3
    page heading
      |to {page.last(day)}
    tide
      |{day}{marks}
    footnote "*" when day == 29
      |note
    `
  expect shown(source, single_tides[..2]) == """
    to 28  $
    28     $
           $
    ~
    to 29  $
    29*    $
    * note $
    """
}

test "a mark is never left without its footnote" {
  source = "width 3\nheight 9\ntide\n|x\nfootnote \"*\" when low\nif page > 1\n|x\nend"
  expect printed(source, three_days) == "layout:5: for page 1, this mark has no footnote"
  expect printed(source.replace("*", "***"), three_days)
    == "layout:5: this mark is wider than the page"
}

test "tides go across beside the day's margin, and take more rows when there are more of them" {
  source = `
    width 17
    height 7
    day margin 4
      |{day}
      |{weekday:.3}
    tide across 2
      |{time}
      if height < 0
        |dries
      end
    `
  expect shown(source, three_days) == """
    30  04:05 10:30  $
    Sat       dries  $
        16:45        $
    31  05:00        $
    Sun              $
    1   00:10 06:20  $
    Mon              $
    """
}

test "a wrapped footnote grows with its page's days, and leaves them less room" {
  source = `
    width 10
    height 5
    tide
      |{day}{marks}
    footnote "*" when high
      > On {page.list(day)}
    `
  expect shown(source, single_tides) == """
    28*       $
    29*       $
    30*       $
    * On 28,  $
      29, 30  $
    ~
    31*       $
    1*        $
              $
              $
    * On 31, 1$
    """
  expect printed(source.replace("On", "Unbreakable"), single_tides)
    == "layout:6: for page 1, `Unbreakable` is 11 wide, but the line has room for 8"
}

test "a formula that fails only on a page that was tried isn't a mistake" {
  // These fail for a page with two days, which is tried. It fits only in the greater height.
  line = each(`> {page.count() * 5:1}`, "if page.count() * 5000000000000 > 0\nend\n|5")
  source = "width 2\ntide\n|\{day}\npage heading\n{line}\n"
  expect shown(source + "height 2", single_tides[..2]) == "5 $\n28$\n~\n5 $\n29$"
  expect printed(source + "height 3", single_tides[..2]).starts_with("layout:5: for page 1, ")
}

test "a line is refused if its width changes where two of its texts meet" {
  (bands, line, width) = each(
    ("tide across 3\n|\{if high then \"❤\" else \"\u{fe0f}xx\":>2}", " ❤\u{fe0f}xx ❤", 7),
    ("day margin 1\n|❤\ntide\n|\u{fe0f}x", "❤\u{fe0f}x    ", 7),
    ("tide\n|👍\{fill}🏽", "👍    🏽", 8),
    ("tide\n|👍🏽\{fill \"❤\"}\u{fe0f}", "👍🏽❤❤❤❤\u{fe0f}", 7),
  )
  expect printed("width 6\nheight 9\n{bands}", three_days)
    == "layout: for page 1, `{line}` is "
      + "{width} wide and not 6, since an emoji is made from two texts"
}

test "an emoji that's made of several characters is fine within one text" {
  expect shown("width 6\nheight 1\ntide\n|👍🏽❤\u{fe0f}\{fill}x", single_tides[..1])
    == "👍🏽❤\u{fe0f} x$"
}

test "a footnote can't tell of a tide on another page by way of its month" {
  source = `
    width 20
    height 4
    tide
      |{day} {height}
    footnote when month == booklet.highest(month)
      |The top tide is here
    `
  expect printed(source, three_days).starts_with("layout:5: `booklet.highest` has to be compared")
}

test "`between days` goes before a month's first day too, unless there's a `between months`" {
  source = "width 2\nheight 5\ntide\n|\{day}\nbetween days\n|--"
  expect shown(source, single_tides[2..]) == "30$\n--$\n31$\n--$\n1 $"
  expect shown(source + "\nbetween months\n|==", single_tides[2..]) == "30$\n--$\n31$\n==$\n1 $"
  expect shown(source + "\nbetween months", single_tides[2..]) == "30$\n--$\n31$\n1 $\n  $"
}

// Returns one tide for each of January's first days.
fn daily_tides(count: Size) -> List<Text> {
  List.filled_by(count, day => "01-{(day + 1).zero_pad(2)} 04:05 L -1")
}

test "a wrapped line that's too wide only for more days than fit isn't a mistake" {
  // The footnote takes three lines, so the page has room for nine days and not for ten.
  (line, last) = each(
    (`> {page.count():1} tides on this page fall below chart datum`, "  chart datum       $"),
    (`> Below chart datum on these days: {page.list(day, "/")}`, "  1/2/3/4/5/6/7/8/9 $"),
  )
  source = "width 20\nheight 12\ntide\n|\{day}\nfootnote \"*\" when low\n{line}"
  expect shown(source, daily_tides(12)).lines().get(11) == last
}

type PageHeight = Int where 1 <= it <= 20
type WordCount = Int where 0 <= it <= 12

table Opening    | source: Str {
  page_heading   | "page heading"
  page_footing   | "page footing"
  column_heading | "column heading"
  column_footing | "column footing"
  footnote       | "footnote \"*\" when low"
}

// Each of these prints the count in brackets, and has more lines for more words.
fn counting_lines(count: Str, words: WordCount) -> List<Text> {
  filler = " word".repeat(words)
  [
    "> [{count}]{filler}",
    "|[{count}]\n>{filler}",
    "|[{count}]\nif \"{count}\" != \"\"\n>{filler}\nend",
  ]
}

test "a field's width moves no day, and is a mistake only if a wider value would be printed" (
  opening: Opening,
  height: PageHeight,
  words: WordCount,
) {
  group = if opening.source.starts_with("column") { "column" } else { "page" }
  start = "width 12\nheight {height}\ntide\n|\{day}\n{opening.source}\n"
  for at, free_line in counting_lines("\{{group}.count()}", words) {
    narrow_line = counting_lines("\{{group}.count():1}", words)[at]
    free = printed(start + free_line, daily_tides(20))
    narrow = printed(start + narrow_line, daily_tides(20))

    // The first page is the fullest.
    if free.cut('[').1?.cut(']') is some((first_count, _)) and first_count.size > 1 {
      expect narrow.ends_with("`{first_count}` is 2 wide, but its field has room for 1")
    } else {
      expect narrow == free
    }
  }
}

test "a page's total can choose its values by comparing its tides with their month" {
  source = `
    width 12
    height 7
    page heading
      |{page.list(if day.max(height) == month.max(height) then "{day}*" else "{day}")}
    tide
      |{time}
    `
  expect printed(source, three_days).lines().first() == "30, 31*, 1* "
}
