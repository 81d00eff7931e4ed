// Runs the command to see what totals, `let`s and fields print.
import server/scenarios
import ../main { month_end_tides, page_of, run_layout, with_tool }

test "an `if` takes in a later `otherwise`, and `%` keeps its left sign" with scenarios {
  bands = `
    width 36
    height 9
    tide
      |[{if high then "H" otherwise "-":1}{(if high then "H") otherwise "-"}] {(next(hour) - hour) % 24:3} {height:4.1} {height:06.2} [{height:^7}]
    page footing
      > {{{page.list(height where high, " ")}}}
    `
  with_tool(() => {
    expect run_layout(bands, month_end_tides) == page_of([
      "[HH]   6  4.0 004.00 [   4   ]      ",
      "[ -]   6  0.5 000.50 [  0.5  ]      ",
      "[HH] -11  4.1 004.10 [  4.1  ]      ",
      "[HH]   6  4.3 004.25 [ 4.25  ]      ",
      "[ -]  -5  0.0 -00.04 [ -0.04 ]      ",
      "[HH]   6  4.9 004.90 [  4.9  ]      ",
      "[ -]  -6 -0.3 -00.25 [ -0.25 ]      ",
      "[HH]      5.0 005.00 [   5   ]      ",
      `{4 4.1 4.25 4.9 5}                  `,
    ])
  })
}

test "numbers in an extra column compare as text, and an empty harbor changes nothing"
    with scenarios {
  bands = `
    width 24
    height 4
    month heading
      |max {month.max(tide.coef)}, {month.count(tide.coef > "100")} over "100"
    tide
      |{time} {kind:4} {height:4} {tide.coef}
    `
  tides = """
    height,coef,kind,time,date,
    4.9,109,HW,05:00,2027-01-31,x
    4.2,99,h,04:05,2027-01-30,
    0.3,,LW,11:20,2027-01-31,
    """
  with_tool(() => {
    expect run_layout(bands, tides, harbor: "") == page_of([
      `max 99, 2 over "100"    `,
      "04:05 high  4.2 99      ",
      "05:00 high  4.9 109     ",
      "11:20 low   0.3         ",
    ])
  })
}

test "a total that chooses a tide answers for that tide, even with nothing" with scenarios {
  bands = `
    width 30
    height 7
    let rise = height - previous(height)
    column heading
      |Before: {column.first(previous(time)) otherwise "none"}
    tide
      |{day} {time} {height:.1}
    day footing
      |Top {day.highest(time)} rose [{day.highest(rise)}]
      |Bottom {day.lowest(time)} until [{day.lowest(next(time))}]
      |[{day.first(if low then time)}] [{day.first(time where low)}] [{day.max(rise)}]
    column footing
      |Next: {column.last(next(time)) otherwise "none"}
    `
  tides = """
    date,time,kind,height
    2027-01-30,04:05,high,6.2
    2027-01-30,10:30,low,0.1
    2027-01-31,05:00,high,5.9
    2027-01-31,11:20,low,0.3
    """
  with_tool(() => {
    expect run_layout(bands, tides) == page_of([
      "Before: none                  ",
      "30 04:05 6.2                  ",
      "30 10:30 0.1                  ",
      "Top 04:05 rose []             ",
      "Bottom 10:30 until [05:00]    ",
      "[] [10:30] [-6.1]             ",
      "Next: 05:00                   ",
      "\u{c}Before: 10:30                 ",
      "31 05:00 5.9                  ",
      "31 11:20 0.3                  ",
      "Top 05:00 rose [5.8]          ",
      "Bottom 11:20 until []         ",
      "[] [11:20] [5.8]              ",
      "Next: none                    ",
    ])
  })
}

test "`every` leaves out a test that's nothing, but not a comparison with nothing" with scenarios {
  bands = `
    width 20
    height 8
    let rise = height - previous(height)
    let a = if day.every(if high then height > 3) then "yes" else "no"
    let b = if day.every(previous(height > -1)) then "yes" else "no"
    let c = if day.every(rise > -9) then "yes" else "no"
    tide
      |{day} {time} {height:.1}
    day footing
      |{a} {b} {c}
    `
  tides = """
    date,time,kind,height
    2027-01-29,04:05,high,4.2
    2027-01-29,10:30,low,0.1
    2027-01-30,05:00,high,2.9
    2027-01-30,11:20,low,0.3
    2027-01-31,12:05,low,0.4
    """
  with_tool(() => {
    expect run_layout(bands, tides) == page_of([
      "29 04:05 4.2        ",
      "29 10:30 0.1        ",
      "yes yes no          ",
      "30 05:00 2.9        ",
      "30 11:20 0.3        ",
      "no yes yes          ",
      "31 12:05 0.4        ",
      "yes yes yes         ",
    ])
  })
}

// Each row, and its line: the tide, the past week's highest, and the height's square root.
const ten_days: [(Str, Str); 40] = [
  ("2027-01-01,02:14,high,5.90", " 1 02:14 5.90 5.90 2.43 "),
  ("2027-01-01,08:26,low,0.23", " 1 08:26 0.23 5.90 0.48 "),
  ("2027-01-01,14:38,high,5.80", " 1 14:38 5.80 5.90 2.41 "),
  ("2027-01-01,20:50,low,0.29", " 1 20:50 0.29 5.90 0.54 "),
  ("2027-01-02,03:02,high,5.70", " 2 03:02 5.70 5.90 2.39 "),
  ("2027-01-02,09:14,low,0.35", " 2 09:14 0.35 5.90 0.59 "),
  ("2027-01-02,15:26,high,5.60", " 2 15:26 5.60 5.90 2.37 "),
  ("2027-01-02,21:38,low,0.41", " 2 21:38 0.41 5.90 0.64 "),
  ("2027-01-03,03:50,high,5.50", " 3 03:50 5.50 5.90 2.35 "),
  ("2027-01-03,10:02,low,0.47", " 3 10:02 0.47 5.90 0.69 "),
  ("2027-01-03,16:14,high,5.40", " 3 16:14 5.40 5.90 2.32 "),
  ("2027-01-03,22:26,low,0.53", " 3 22:26 0.53 5.90 0.73 "),
  ("2027-01-04,04:38,high,5.30", " 4 04:38 5.30 5.90 2.30 "),
  ("2027-01-04,10:50,low,0.59", " 4 10:50 0.59 5.90 0.77 "),
  ("2027-01-04,17:02,high,5.20", " 4 17:02 5.20 5.90 2.28 "),
  ("2027-01-04,23:14,low,0.65", " 4 23:14 0.65 5.90 0.81 "),
  ("2027-01-05,05:26,high,5.10", " 5 05:26 5.10 5.90 2.26 "),
  ("2027-01-05,11:38,low,0.71", " 5 11:38 0.71 5.90 0.84 "),
  ("2027-01-05,17:50,high,5.00", " 5 17:50 5.00 5.90 2.24 "),
  ("2027-01-06,00:02,low,0.77", " 6 00:02 0.77 5.90 0.88 "),
  ("2027-01-06,06:14,high,4.90", " 6 06:14 4.90 5.90 2.21 "),
  ("2027-01-06,12:26,low,0.83", " 6 12:26 0.83 5.90 0.91 "),
  ("2027-01-06,18:38,high,4.80", " 6 18:38 4.80 5.90 2.19 "),
  ("2027-01-07,00:50,low,0.89", " 7 00:50 0.89 5.90 0.94 "),
  ("2027-01-07,07:02,high,4.70", " 7 07:02 4.70 5.90 2.17 "),
  ("2027-01-07,13:14,low,0.95", " 7 13:14 0.95 5.90 0.97 "),
  ("2027-01-07,19:26,high,4.60", " 7 19:26 4.60 5.90 2.14 "),
  ("2027-01-08,01:38,low,1.01", " 8 01:38 1.01 5.90 1.00 "),
  ("2027-01-08,07:50,high,4.50", " 8 07:50 4.50 5.90 2.12 "),
  ("2027-01-08,14:02,low,1.07", " 8 14:02 1.07 5.80 1.03 "),
  ("2027-01-08,20:14,high,4.40", " 8 20:14 4.40 5.80 2.10 "),
  ("2027-01-09,02:26,low,1.13", " 9 02:26 1.13 5.70 1.06 "),
  ("2027-01-09,08:38,high,4.30", " 9 08:38 4.30 5.70 2.07 "),
  ("2027-01-09,14:50,low,1.19", " 9 14:50 1.19 5.60 1.09 "),
  ("2027-01-09,21:02,high,4.20", " 9 21:02 4.20 5.60 2.05 "),
  ("2027-01-10,03:14,low,1.25", "10 03:14 1.25 5.50 1.12 "),
  ("2027-01-10,09:26,high,4.10", "10 09:26 4.10 5.50 2.02 "),
  ("2027-01-10,15:38,low,1.31", "10 15:38 1.31 5.40 1.14 "),
  ("2027-01-10,21:50,high,4.00", "10 21:50 4.00 5.40 2.00 "),
  ("2027-01-11,04:02,low,1.37", "11 04:02 1.37 5.30 1.17 "),
]

test "long chains of `let`s that each use the one before twice" with scenarios {
  var bands = "width 24\nheight 40\nlet top0 = height\n"
  for n in 1..=28 {
    before = "previous(top{n - 1})"
    bands += "let top{n} = if {before} > height then {before} else height\n"
  }

  bands += "let v = height\nlet s0 = v\n"
  for n in 1..=30 { bands += "let s{n} = (s{n - 1} + v / s{n - 1}) / 2\n" }
  bands += "tide\n" + `  |{day:2} {time} {height:.2} {top28:.2} {s30:.2}`
  tides = "date,time,kind,height\n" + ten_days.map(pair => pair.0).join("\n")
  with_tool(() => {
    expect run_layout(bands, tides) == page_of(ten_days.map(pair => pair.1))
  })
}
