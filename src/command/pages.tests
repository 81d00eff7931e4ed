// Runs the command to see how bands are set into columns and pages.
import server/scenarios
import ../main { page_of, run_layout, with_tool }

const readme_tides = `
  date,time,kind,height
  2027-01-30,04:05,high,4.2
  2027-01-30,10:30,low,-0.1
  2027-01-30,16:45,high,4.4
  2027-01-31,05:00,high,4.9
  2027-01-31,11:20,low,0.3
  `

const readme_layout = `
  width 41
  height 7
  columns 2
  gutter " | "

  page heading
    |Tides{fill "."}{page.first(day)} to {page.last("{day} {month}")}
  month heading
    |{month:.3}{if continued then " (cont.)"}{fill}max {month.max(height):.1}
  day margin 7
    |{weekday:.3} {day}
  tide
    |{time} {height:4.1}{marks}
  footnote "*" when height < 0
    > Below chart datum.
  page footing
    |{fill}Page {page}
  `

// `stet test --thorough` runs each test again with its files damaged, and fails if the program
// panics. This layout uses most of the language, so those runs reach most of the parser.
test "the README's first booklet" with scenarios {
  with_tool(() => {
    expect run_layout(readme_layout, readme_tides) == page_of([
      "Tides....................30 to 31 January",
      "Jan         max 4.9 | Jan (cont.) max 4.9",
      "Sat 30 04:05  4.2   | Sun 31 05:00  4.9  ",
      "       10:30 -0.1*  |        11:20  0.3  ",
      "       16:45  4.4   |                    ",
      "* Below chart datum.                     ",
      "                                   Page 1",
    ])
  })
}
