// These tests run the real main on a simulated machine. Here are its exit codes, and the samples
// and helpers for the files in command/, each of which tests one subject in the same way.
import server/scenarios { CommandResult, run_command, start_command, write_file }

pub const sample_tides = """
  date,time,kind,height
  2027-01-31,04:12,high,4.25
  2027-01-31,10:30,low,-0.1
  """

pub const gapped_tides = """
  date,time,kind,height
  2027-01-30,16:45,high,4.4
  2027-01-30,22:50,low,0.2
  2027-01-31,05:00,high,4.9
  2027-01-31,11:20,low,0.3
  2027-02-01,05:50,high,5
  2027-02-01,12:05,low,0.4
  2027-02-09,06:00,high,3.5
  """

const sample_layout = `
  width 11
  height 2
  tide
    |{time} {height:5.2}
  `

pub const moon_layout = `
  width 16
  height 2
  page heading
    |{harbor}
  tide
    |{time} {tide.moon}
  `

// The machine starts with `sample_tides` in tides.csv, and `sample_layout` in plain.bands.
pub fn with_tool(scene: fn()) {
  scenarios.run(
    main,
    autostart: false,
    files: [("tides.csv", sample_tides), ("plain.bands", sample_layout)],
    scene,
  )
}

// Writes the texts to l.bands, t.csv and quay.harbor, and runs the command on those files.
pub fn run_layout(bands: Str, tides: Str, harbor: Str? = none, options: Str = "") -> CommandResult {
  write_file("l.bands", bands)
  write_file("t.csv", tides)
  var files = "l.bands t.csv"
  if harbor is some(settings) {
    write_file("quay.harbor", settings)
    files += " --harbor quay.harbor"
  }

  run_command("{files} {options}")
}

pub fn page_of(lines: [Str]) -> CommandResult { CommandResult { stdout: "{lines.join("\n")}\n" } }

pub fn refused(message: Str) -> CommandResult {
  CommandResult { exit_code: 1, stderr: "tidebands: {message}\n" }
}

test "the pages are printed" with scenarios {
  with_tool(() => {
    expect run_command("plain.bands tides.csv")
      == CommandResult { stdout: "04:12  4.25\n10:30 -0.10\n" }
  })
}

test "a mistake names its file, exits with 1 and prints no pages" with scenarios {
  with_tool(() => {
    expect run_layout(sample_layout, "{sample_tides}\n2027-01-31,04:12,high,4.25")
      == refused("t.csv:4: line 2 has a tide at the same time")
    expect run_layout("{sample_layout}\nhieght 3", sample_tides)
      == refused("l.bands:5: expected a setting, a `let` or the name of a band, but found `hieght`")

    // This one is only found on the second page.
    expect run_layout(sample_layout, "{sample_tides}\n2027-02-01,04:12,high,425") == refused(
      "l.bands:4: for the tide at 2027-02-01 04:12, `425.00` is 6 wide, but its field has room for 5"
    )
  })
}

test "a file that can't be read, or a wrong command line, exits with 2" with scenarios {
  with_tool(() => {
    expect run_command("x tides.csv")
      == CommandResult { exit_code: 2, stderr: "tidebands: \"x\": no such file or folder\n" }
    expect run_command("").exit_code == 2
    expect run_command("--help").stdout.contains("usage")
  })
}

test "a reader that goes away ends the tool with 141" with scenarios {
  with_tool(() => {
    process = start_command("plain.bands tides.csv")
    process.close_output()
    expect process.wait_for_exit(1m) == 141
  })
}

const readme_tides = `
  date,time,kind,height
  2027-01-30,04:05,high,4.2
  2027-01-30,10:30,low,-0.1
  2027-01-30,16:45,high,4.4
  2027-01-31,05:00,high,4.9
  2027-01-31,11:20,low,0.3
  `

const readme_layout = `
  width 41
  height 7
  columns 2
  gutter " | "

  page heading
    |Tides{fill "."}{page.first(day)} to {page.last("{day} {month}")}
  month heading
    |{month:.3}{if continued then " (cont.)"}{fill}max {month.max(height):.1}
  day margin 7
    |{weekday:.3} {day}
  tide
    |{time} {height:4.1}{marks}
  footnote "*" when height < 0
    > Below chart datum.
  page footing
    |{fill}Page {page}
  `

// `stet test --thorough` runs each test again with its files damaged, and fails if the program
// panics. This layout uses most of the language, so those runs reach most of the parser.
test "the README's first booklet" with scenarios {
  with_tool(() => {
    expect run_layout(readme_layout, readme_tides) == page_of([
      "Tides....................30 to 31 January",
      "Jan         max 4.9 | Jan (cont.) max 4.9",
      "Sat 30 04:05  4.2   | Sun 31 05:00  4.9  ",
      "       10:30 -0.1*  |        11:20  0.3  ",
      "       16:45  4.4   |                    ",
      "* Below chart datum.                     ",
      "                                   Page 1",
    ])
  })
}

test "a total that chooses a tide answers for that tide, even with nothing" with scenarios {
  bands = `
    width 30
    height 7
    let rise = height - previous(height)
    column heading
      |Before: {column.first(previous(time)) otherwise "none"}
    tide
      |{day} {time} {height:.1}
    day footing
      |Top {day.highest(time)} rose [{day.highest(rise)}]
      |Bottom {day.lowest(time)} until [{day.lowest(next(time))}]
      |[{day.first(if low then time)}] [{day.first(time where low)}] [{day.max(rise)}]
    column footing
      |Next: {column.last(next(time)) otherwise "none"}
    `
  tides = """
    date,time,kind,height
    2027-01-30,04:05,high,6.2
    2027-01-30,10:30,low,0.1
    2027-01-31,05:00,high,5.9
    2027-01-31,11:20,low,0.3
    """
  with_tool(() => {
    expect run_layout(bands, tides) == page_of([
      "Before: none                  ",
      "30 04:05 6.2                  ",
      "30 10:30 0.1                  ",
      "Top 04:05 rose []             ",
      "Bottom 10:30 until [05:00]    ",
      "[] [10:30] [-6.1]             ",
      "Next: 05:00                   ",
      "\u{c}Before: 10:30                 ",
      "31 05:00 5.9                  ",
      "31 11:20 0.3                  ",
      "Top 05:00 rose [5.8]          ",
      "Bottom 11:20 until []         ",
      "[] [11:20] [5.8]              ",
      "Next: none                    ",
    ])
  })
}

test "`every` leaves out a test that's nothing, but not a comparison with nothing" with scenarios {
  bands = `
    width 20
    height 8
    let rise = height - previous(height)
    let a = if day.every(if high then height > 3) then "yes" else "no"
    let b = if day.every(previous(height > -1)) then "yes" else "no"
    let c = if day.every(rise > -9) then "yes" else "no"
    tide
      |{day} {time} {height:.1}
    day footing
      |{a} {b} {c}
    `
  tides = """
    date,time,kind,height
    2027-01-29,04:05,high,4.2
    2027-01-29,10:30,low,0.1
    2027-01-30,05:00,high,2.9
    2027-01-30,11:20,low,0.3
    2027-01-31,12:05,low,0.4
    """
  with_tool(() => {
    expect run_layout(bands, tides) == page_of([
      "29 04:05 4.2        ",
      "29 10:30 0.1        ",
      "yes yes no          ",
      "30 05:00 2.9        ",
      "30 11:20 0.3        ",
      "no yes yes          ",
      "31 12:05 0.4        ",
      "yes yes yes         ",
    ])
  })
}

// Each row, and its line: the tide, the past week's highest, and the height's square root.
const ten_days: [(Str, Str); 40] = [
  ("2027-01-01,02:14,high,5.90", " 1 02:14 5.90 5.90 2.43 "),
  ("2027-01-01,08:26,low,0.23", " 1 08:26 0.23 5.90 0.48 "),
  ("2027-01-01,14:38,high,5.80", " 1 14:38 5.80 5.90 2.41 "),
  ("2027-01-01,20:50,low,0.29", " 1 20:50 0.29 5.90 0.54 "),
  ("2027-01-02,03:02,high,5.70", " 2 03:02 5.70 5.90 2.39 "),
  ("2027-01-02,09:14,low,0.35", " 2 09:14 0.35 5.90 0.59 "),
  ("2027-01-02,15:26,high,5.60", " 2 15:26 5.60 5.90 2.37 "),
  ("2027-01-02,21:38,low,0.41", " 2 21:38 0.41 5.90 0.64 "),
  ("2027-01-03,03:50,high,5.50", " 3 03:50 5.50 5.90 2.35 "),
  ("2027-01-03,10:02,low,0.47", " 3 10:02 0.47 5.90 0.69 "),
  ("2027-01-03,16:14,high,5.40", " 3 16:14 5.40 5.90 2.32 "),
  ("2027-01-03,22:26,low,0.53", " 3 22:26 0.53 5.90 0.73 "),
  ("2027-01-04,04:38,high,5.30", " 4 04:38 5.30 5.90 2.30 "),
  ("2027-01-04,10:50,low,0.59", " 4 10:50 0.59 5.90 0.77 "),
  ("2027-01-04,17:02,high,5.20", " 4 17:02 5.20 5.90 2.28 "),
  ("2027-01-04,23:14,low,0.65", " 4 23:14 0.65 5.90 0.81 "),
  ("2027-01-05,05:26,high,5.10", " 5 05:26 5.10 5.90 2.26 "),
  ("2027-01-05,11:38,low,0.71", " 5 11:38 0.71 5.90 0.84 "),
  ("2027-01-05,17:50,high,5.00", " 5 17:50 5.00 5.90 2.24 "),
  ("2027-01-06,00:02,low,0.77", " 6 00:02 0.77 5.90 0.88 "),
  ("2027-01-06,06:14,high,4.90", " 6 06:14 4.90 5.90 2.21 "),
  ("2027-01-06,12:26,low,0.83", " 6 12:26 0.83 5.90 0.91 "),
  ("2027-01-06,18:38,high,4.80", " 6 18:38 4.80 5.90 2.19 "),
  ("2027-01-07,00:50,low,0.89", " 7 00:50 0.89 5.90 0.94 "),
  ("2027-01-07,07:02,high,4.70", " 7 07:02 4.70 5.90 2.17 "),
  ("2027-01-07,13:14,low,0.95", " 7 13:14 0.95 5.90 0.97 "),
  ("2027-01-07,19:26,high,4.60", " 7 19:26 4.60 5.90 2.14 "),
  ("2027-01-08,01:38,low,1.01", " 8 01:38 1.01 5.90 1.00 "),
  ("2027-01-08,07:50,high,4.50", " 8 07:50 4.50 5.90 2.12 "),
  ("2027-01-08,14:02,low,1.07", " 8 14:02 1.07 5.80 1.03 "),
  ("2027-01-08,20:14,high,4.40", " 8 20:14 4.40 5.80 2.10 "),
  ("2027-01-09,02:26,low,1.13", " 9 02:26 1.13 5.70 1.06 "),
  ("2027-01-09,08:38,high,4.30", " 9 08:38 4.30 5.70 2.07 "),
  ("2027-01-09,14:50,low,1.19", " 9 14:50 1.19 5.60 1.09 "),
  ("2027-01-09,21:02,high,4.20", " 9 21:02 4.20 5.60 2.05 "),
  ("2027-01-10,03:14,low,1.25", "10 03:14 1.25 5.50 1.12 "),
  ("2027-01-10,09:26,high,4.10", "10 09:26 4.10 5.50 2.02 "),
  ("2027-01-10,15:38,low,1.31", "10 15:38 1.31 5.40 1.14 "),
  ("2027-01-10,21:50,high,4.00", "10 21:50 4.00 5.40 2.00 "),
  ("2027-01-11,04:02,low,1.37", "11 04:02 1.37 5.30 1.17 "),
]

test "long chains of `let`s that each use the one before twice" with scenarios {
  var bands = "width 24\nheight 40\nlet top0 = height\n"
  for n in 1..=28 {
    before = "previous(top{n - 1})"
    bands += "let top{n} = if {before} > height then {before} else height\n"
  }

  bands += "let v = height\nlet s0 = v\n"
  for n in 1..=30 { bands += "let s{n} = (s{n - 1} + v / s{n - 1}) / 2\n" }
  bands += "tide\n" + `  |{day:2} {time} {height:.2} {top28:.2} {s30:.2}`
  tides = "date,time,kind,height\n" + ten_days.map(pair => pair.0).join("\n")
  with_tool(() => {
    expect run_layout(bands, tides) == page_of(ten_days.map(pair => pair.1))
  })
}
