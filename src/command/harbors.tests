// Runs the command with --harbor.
import server/scenarios { CommandResult, run_command }
import ../main { page_of, refused, run_layout, sample_tides, with_tool }

test "order, dates and footnotes go by the harbor's times and heights" with scenarios {
  bands = `
    width 44
    height 6
    tide
      |{date} {time} {kind:4} {height:9}{marks:1} {tide.moon}{clock}{offset}
    footnote "*" when height < 0
      |Dries on {page.list(date where height < 0)}
    `
  tides = """
    date,time,kind,height,moon
    2027-12-31,23:40,high,4.2,full
    2028-01-01,00:10,low,0.1,
    2028-01-01,06:00,high,1.00001,
    2028-01-01,12:15,low,-0.000001,
    """
  harbor = """
    high time +00:35
    high ratio 0.85
    high add +0.2
    low time -00:20
    low ratio 0.5
    low add -0.1
    """
  with_tool(() => {
    expect run_layout(bands, tides, harbor) == page_of([
      "2027-12-31 23:50 low      -0.05*            ",
      "2028-01-01 00:15 high      3.77  full       ",
      "2028-01-01 06:35 high  1.050009             ",
      "2028-01-01 11:55 low  -0.100001*            ",
      "                                            ",
      "* Dries on 2027-12-31, 2028-01-01           ",
    ])
  })
}

test "the clocks go forward, and a tide passes into the next month" with scenarios {
  bands = `
    width 32
    height 8
    page heading
      |Times are {page.list(clock, " and ")}
    month heading
      |{month}{fill}max {month.max(height):.1}
    day margin 7
      |{weekday:.3} {day}
    tide
      |{time} {clock:4} {height:4.1}
    `
  tides = """
    date,time,kind,height
    2027-03-28,00:59Z,high,4.2
    2027-03-28,07:10Z,low,0.6
    2027-03-31,17:05Z,low,1.4
    2027-03-31,23:20Z,high,4.9
    2027-04-01,05:45Z,low,1.3
    """
  harbor = "zone Europe/London\n"
  with_tool(() => {
    expect run_layout(bands, tides, harbor) == page_of([
      "Times are GMT and BST           ",
      "March                    max 4.2",
      "Sun 28 00:59 GMT   4.2          ",
      "       08:10 BST   0.6          ",
      "Wed 31 18:05 BST   1.4          ",
      "April                    max 4.9",
      "Thu 1  00:20 BST   4.9          ",
      "       06:45 BST   1.3          ",
    ])
  })
}

test "the clocks go back, and two tides show the same time" with scenarios {
  bands = `
    width 36
    height 5
    tide
      |{date} {time} {clock:4} {offset:4} {kind}
    `
  tides = """
    date,time,kind,height
    2027-10-31,01:50,low,1.0
    2027-10-31,00:40,high,4.1
    2027-10-31,00:50,low,1.1
    2027-10-30,22:45,high,4.0
    """
  harbor = "# A double tide\nsupplied Z\n\n  high time +00:30  # later here\nzone Europe/London\n"
  with_tool(() => {
    expect run_layout(bands, tides, harbor) == page_of([
      "2027-10-31 00:15 BST     1 high     ",
      "2027-10-31 01:50 BST     1 low      ",
      "2027-10-31 01:10 GMT     0 high     ",
      "2027-10-31 01:50 GMT     0 low      ",
      "                                    ",
    ])
  })
}

const dated_layout = "width 20\nheight 4\ntide\n|\{date} \{time}\n"

test "only the new dates can split a day" with scenarios {
  with_tool(() => {
    tides = "date,time,kind,height\n2027-01-02,00:10+01:00,H,4\n2027-01-01,23:50Z,L,1"
    expect run_layout(dated_layout, tides, "").exit_code == 1
    expect run_layout(dated_layout, tides, "zone UTC").stdout.words().list()
      == ["2027-01-01", "23:10", "2027-01-01", "23:50"]

    // Newfoundland's clocks used to go back from 00:01 to 23:01.
    autumn = "date,time,kind,height\n2010-11-07,02:30Z,H,4\n2010-11-07,03:00Z,L,1"
    expect run_layout(dated_layout, autumn, "zone America/St_Johns")
      == refused("t.csv:3: by its UTC offset this tide follows line 2, but its date is earlier")
  })
}

test "tides that are moved to one moment are refused, even outside the dates" with scenarios {
  tides = """
    date,time,kind,height
    2027-06-01,04:05,high,4.2
    2027-06-01,05:00,low,3.9
    2027-06-02,05:10,high,4.3
    """
  with_tool(() => {
    expect run_layout(
      dated_layout,
      tides,
      "high time +00:35\nlow time -00:20\n",
      "--from 2027-06-02",
    ) == refused("t.csv:3: line 2 has a tide at the same time, once the harbor's times are added")
  })
}

test "a zone is refused if it's unknown, or if the predictions' offset is" with scenarios {
  with_tool(() => {
    expect run_layout(
      dated_layout,
      "date,time,kind,height\n2027-06-01,04:05,high,4.2\n",
      "zone Europe/London\n",
    )
      == refused(
        "t.csv: the harbor has a `zone`, but these times have no UTC offset. Give one in the harbor's file, as in `supplied Z`"
      )

    expect run_layout(
      dated_layout,
      "date,time,kind,height\n2027-06-01,04:05Z,high,4.2\n",
      "high time +00:35\nzone Europe/Skerry\n",
    )
      == refused(
        "quay.harbor:2: `zone` is `Europe/Skerry`, but should be an IANA time zone such as Europe/London"
      )
  })
}

test "a wrong harbor exits with 1, and one that can't be read with 2" with scenarios {
  with_tool(() => {
    expect run_layout(dated_layout, sample_tides, "low add 1\n\nlow add 1")
      == refused("quay.harbor:3: `low add` is given twice")
    expect run_command("plain.bands tides.csv --harbor x")
      == CommandResult { exit_code: 2, stderr: "tidebands: \"x\": no such file or folder\n" }
  })
}
