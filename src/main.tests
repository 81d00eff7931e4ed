// These tests run the real main on a simulated machine.
import server/scenarios { CommandResult, run_command, start_command, write_file }

const sample_tides = """
  date,time,kind,height
  2027-01-31,04:12,high,4.25
  2027-01-31,10:30,low,-0.1
  """

const sample_layout = `
  width 11
  height 2
  tide
    |{time} {height:5.2}
  `

fn with_tool(scene: fn()) {
  scenarios.run(
    main,
    autostart: false,
    files: [("tides.csv", sample_tides), ("plain.bands", sample_layout)],
    scene,
  )
}

test "the pages are printed" with scenarios {
  with_tool(() => {
    expect run_command("plain.bands tides.csv")
      == CommandResult { stdout: "04:12  4.25\n10:30 -0.10\n" }
  })
}

fn refused(message: Str) -> CommandResult {
  CommandResult { exit_code: 1, stderr: "tidebands: {message}\n" }
}

test "a mistake names its file, exits with 1 and prints no pages" with scenarios {
  with_tool(() => {
    write_file("twice.csv", "{sample_tides}\n2027-01-31,04:12,high,4.25")
    expect run_command("plain.bands twice.csv")
      == refused("twice.csv:4: line 2 has a tide at the same time")

    write_file("typo.bands", "{sample_layout}\nhieght 3")
    expect run_command("typo.bands tides.csv") == refused(
      "typo.bands:5: expected a setting, a `let` or the name of a band, but found `hieght`"
    )

    // This one is only found on the second page.
    write_file("late.csv", "{sample_tides}\n2027-02-01,04:12,high,425")
    expect run_command("plain.bands late.csv") == refused(
      "plain.bands:4: for the tide at 2027-02-01 04:12, `425.00` is 6 wide, but its field has room for 5"
    )
  })
}

test "a file that can't be read, or a wrong command line, exits with 2" with scenarios {
  with_tool(() => {
    expect run_command("x tides.csv")
      == CommandResult { exit_code: 2, stderr: "tidebands: \"x\": no such file or folder\n" }
    expect run_command("").exit_code == 2
    expect run_command("--help").stdout.contains("usage")
  })
}

test "a reader that goes away ends the tool with 141" with scenarios {
  with_tool(() => {
    process = start_command("plain.bands tides.csv")
    process.close_output()
    expect process.wait_for_exit(1m) == 141
  })
}

const shared_layout = `
  width 16
  height 2
  page heading
    |{harbor}
  tide
    |{time} {tide.moon}
  `

test "a layout can use texts from --set, and the predictions' extra columns" with scenarios {
  with_tool(() => {
    write_file("shared.bands", shared_layout)
    write_file("moon.csv", "date,Moon,time,kind,height,\n2027-01-22,full,04:12,H,4,")
    expect run_command("shared.bands moon.csv --set harbor=A=\{B}")
      == CommandResult { stdout: "A=\{B}           \n04:12 full      \n" }

    expect run_command("shared.bands moon.csv")
      == refused("shared.bands:4: nothing is named `harbor`")
    expect run_command("shared.bands tides.csv --set harbor=A")
      == refused("shared.bands:6: the predictions have no extra column named `moon`")
    expect run_command("plain.bands tides.csv --set year=1")
      == refused("plain.bands: in --set, the name `year` is already taken")
    expect run_command("plain.bands tides.csv --set harbor").exit_code == 2
  })
}

test "a line break in a cell can't spoil a page" with scenarios {
  with_tool(() => {
    write_file("shared.bands", shared_layout)
    write_file("moon.csv", "date,time,kind,height,moon\n2027-01-22,04:12,H,4,\"a\nb\"")
    expect run_command("shared.bands moon.csv --set harbor=A") == refused(
      "shared.bands:6: for the tide at 2027-01-22 04:12, the control character U+000a can't be printed"
    )
  })
}
