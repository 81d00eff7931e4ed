// Runs the command with the names that a `let`, a --set or an extra column gives.
import server/scenarios { CommandResult, run_command }
import ../main { moon_layout, page_of, refused, run_layout, sample_tides, with_tool }

test "a layout can use texts from --set, and the predictions' extra columns" with scenarios {
  tides = "date,Moon,time,kind,height,\n2027-01-22,full,04:12,H,4,"
  with_tool(() => {
    expect run_layout(moon_layout, tides, options: "--set harbor=A=\{B}")
      == CommandResult { stdout: "A=\{B}           \n04:12 full      \n" }

    expect run_layout(moon_layout, tides) == refused("l.bands:4: nothing is named `harbor`")
    expect run_layout(moon_layout, sample_tides, options: "--set harbor=A")
      == refused("l.bands:6: the predictions have no extra column named `moon`")
    expect run_command("plain.bands tides.csv --set year=1")
      == refused("plain.bands: in --set, the name `year` is already taken")
    expect run_command("plain.bands tides.csv --set harbor").exit_code == 2
  })
}

test "a `let` or a --set hides `offset` or `clock`" with scenarios {
  bands = `
    width 24
    height 3
    let offset = height - 1
    page heading
      |{clock}: {page.count()} tides
    tide
      |{date} {time} {offset}
    `
  tides = """
    date,time,kind,height
    2027-01-30,04:05+01:00,high,4.2
    2027-01-30,23:59+01:00,low,0.5
    2027-01-31,00:00+01:00,high,4.4
    """
  with_tool(() => {
    expect run_layout(bands, tides, options: "--to 2027-01-30 --set 'clock=Harbor time'")
      == page_of([
        "Harbor time: 2 tides    ",
        "2027-01-30 04:05 3.2    ",
        "2027-01-30 23:59 -0.5   ",
      ])
  })
}

test "a `let` hides `offset` only from the lines below it" with scenarios {
  bands = `
    width 9
    height 2
    let hours = offset
    let offset = offset * 60
    tide
      |{hours} {offset}
    `
  with_tool(() => {
    expect run_layout(bands, sample_tides, "supplied -03:30") == page_of(["-3.5 -210", "-3.5 -210"])
  })
}

test "a `let` or a --set hides `next` or `previous`" with scenarios {
  bands = `
    width 30
    height 2
    let next = height + 1
    tide
      |{time} {next} {previous}
    `
  tides = """
    date,time,kind,height
    2027-01-30,04:05,high,4.2
    2027-01-30,10:30,low,-0.1
    """
  with_tool(() => {
    expect run_layout(bands, tides, options: "--set 'previous=2026 edition'")
      == page_of(["04:05 5.2 2026 edition        ", "10:30 0.9 2026 edition        "])
  })
}

test "a `let` hides `next` only from the lines below it" with scenarios {
  start = "width 5\nheight 2\nlet next = next(time)\ntide\n"
  with_tool(() => {
    expect run_layout(start + `|{next otherwise "end"}`, sample_tides)
      == page_of(["10:30", "end  "])
    expect run_layout(start + `|{next(time)}`, sample_tides)
      == refused("l.bands:5: expected `}`, but found `(time)}`")
  })
}
