// Runs the command to see how bands are set into columns and pages.
import server/scenarios
import ../main { month_end_tides, page_of, refused, run_layout, with_tool }

const readme_tides = `
  date,time,kind,height
  2027-01-30,04:05,high,4.2
  2027-01-30,10:30,low,-0.1
  2027-01-30,16:45,high,4.4
  2027-01-31,05:00,high,4.9
  2027-01-31,11:20,low,0.3
  `

const readme_layout = `
  width 41
  height 7
  columns 2
  gutter " | "

  page heading
    |Tides{fill "."}{page.first(day)} to {page.last("{day} {month}")}
  month heading
    |{month:.3}{if continued then " (cont.)"}{fill}max {month.max(height):.1}
  day margin 7
    |{weekday:.3} {day}
  tide
    |{time} {height:4.1}{marks}
  footnote "*" when height < 0
    > Below chart datum.
  page footing
    |{fill}Page {page}
  `

// `stet test --thorough` runs each test again with its files damaged, and fails if the program
// panics. This layout uses most of the language, so those runs reach most of the parser.
test "the README's first booklet" with scenarios {
  with_tool(() => {
    expect run_layout(readme_layout, readme_tides) == page_of([
      "Tides....................30 to 31 January",
      "Jan         max 4.9 | Jan (cont.) max 4.9",
      "Sat 30 04:05  4.2   | Sun 31 05:00  4.9  ",
      "       10:30 -0.1*  |        11:20  0.3  ",
      "       16:45  4.4   |                    ",
      "* Below chart datum.                     ",
      "                                   Page 1",
    ])
  })
}

test "a month is carried to the next column, with its margins and rules" with scenarios {
  bands = `
    width 39
    height 8
    columns 2
    gutter " | "
    month heading
      |{month:.3}{if continued then " (cont.)"}
    between days
      |{fill "-"}
    between months
      |{fill "="}
    day margin 4
      |{day}
      |{weekday:.3}
    tide across 2
      |{time}{kind:.1}
    column footing
      if continues
        |{fill}more
      end
    `
  with_tool(() => {
    expect run_layout(bands, month_end_tides) == page_of([
      "Jan                | Jan (cont.)       ",
      "29  03:10h 09:25l  | 31  05:00h 11:20l ",
      "Fri 15:40h         | Sun               ",
      "------------------ | ==================",
      "30  04:05h 10:30l  | Feb               ",
      "Sat                | 1   05:50h        ",
      "                   | Mon               ",
      "              more |                   ",
    ])
  })
}

test "each page has just its own footnotes, and a month can start a page" with scenarios {
  bands = `
    width 20
    height 8
    month starts page
    let rise = height - previous(height)
    page heading
      |{page.first(day)} to {page.last(day)}{fill "."}{page}
    tide
      |{day:2} {time} {height:5.2}{marks}
    footnote "*" when height < 0
      > Below chart datum on {page.list(day where height < 0, " and ")}.
    footnote "+" when rise > 4.5
      |A great rise.
    `
  tides = """
    date,time,kind,height
    2027-01-29,03:10,high,4.0
    2027-01-29,09:25,low,0.5
    2027-01-29,15:40,high,4.1
    2027-01-29,21:50,low,0.3
    2027-01-30,04:05,high,4.25
    2027-01-30,10:30,low,-0.04
    2027-01-31,05:00,high,4.9
    2027-01-31,11:20,low,-0.25
    2027-02-01,05:50,high,5
    """
  with_tool(() => {
    expect run_layout(bands, tides) == page_of([
      "29 to 29...........1",
      "29 03:10  4.00      ",
      "29 09:25  0.50      ",
      "29 15:40  4.10      ",
      "29 21:50  0.30      ",
      "                    ",
      "                    ",
      "                    ",
      "\u{c}30 to 31...........2",
      "30 04:05  4.25      ",
      "30 10:30 -0.04*     ",
      "31 05:00  4.90+     ",
      "31 11:20 -0.25*     ",
      "* Below chart datum ",
      "  on 30 and 31.     ",
      "+ A great rise.     ",
      "\u{c}1 to 1.............3",
      " 1 05:50  5.00+     ",
      "                    ",
      "                    ",
      "                    ",
      "                    ",
      "                    ",
      "+ A great rise.     ",
    ])
  })
}

test "a field may be too narrow for a page that was only tried" with scenarios {
  bands = `
    width 10
    height 12
    tide
      |{day}{marks}
    footnote "*" when low
      > {page.count():1} tides here are lows
    `
  var tides = "date,time,kind,height\n"
  for day in 1..=12 { tides += "2027-01-{day.zero_pad(2)},04:05,low,0.5\n" }
  with_tool(() => {
    expect run_layout(bands, tides) == page_of([
      "1*        ",
      "2*        ",
      "3*        ",
      "4*        ",
      "5*        ",
      "6*        ",
      "7*        ",
      "8*        ",
      "9*        ",
      "* 9 tides ",
      "  here are",
      "  lows    ",
      "\u{c}10*       ",
      "11*       ",
      "12*       ",
      "          ",
      "          ",
      "          ",
      "          ",
      "          ",
      "          ",
      "* 3 tides ",
      "  here are",
      "  lows    ",
    ])
  })
}

test "a day that's taller than a column is refused with its date" with scenarios {
  bands = `
    width 20
    height 3
    columns 2
    day heading
      |{day}
    tide
      |{time}
    `
  with_tool(() => {
    expect run_layout(bands, month_end_tides) == refused(
      "l.bands: 2027-01-29 takes 4 lines, and doesn't fit in a column even on a page of its own. A day is never split, so the page needs a greater `height`"
    )
  })
}
