// These tests run the real main on a simulated machine. Here are its exit codes, and the samples
// and helpers for the files in command/, each of which tests one subject in the same way.
import server/scenarios { CommandResult, run_command, start_command, write_file }

pub const sample_tides = """
  date,time,kind,height
  2027-01-31,04:12,high,4.25
  2027-01-31,10:30,low,-0.1
  """

pub const month_end_tides = """
  date,time,kind,height
  2027-01-29,03:10,high,4.0
  2027-01-29,09:25,low,0.5
  2027-01-29,15:40,high,4.1
  2027-01-30,04:05,high,4.25
  2027-01-30,10:30,low,-0.04
  2027-01-31,05:00,high,4.9
  2027-01-31,11:20,low,-0.25
  2027-02-01,05:50,high,5
  """

pub const gapped_tides = """
  date,time,kind,height
  2027-01-30,16:45,high,4.4
  2027-01-30,22:50,low,0.2
  2027-01-31,05:00,high,4.9
  2027-01-31,11:20,low,0.3
  2027-02-01,05:50,high,5
  2027-02-01,12:05,low,0.4
  2027-02-09,06:00,high,3.5
  """

const sample_layout = `
  width 11
  height 2
  tide
    |{time} {height:5.2}
  `

pub const moon_layout = `
  width 16
  height 2
  page heading
    |{harbor}
  tide
    |{time} {tide.moon}
  `

// The machine starts with `sample_tides` in tides.csv, and `sample_layout` in plain.bands.
pub fn with_tool(scene: fn()) {
  scenarios.run(
    main,
    autostart: false,
    files: [("tides.csv", sample_tides), ("plain.bands", sample_layout)],
    scene,
  )
}

// Writes the texts to l.bands, t.csv and quay.harbor, and runs the command on those files.
pub fn run_layout(bands: Str, tides: Str, harbor: Str? = none, options: Str = "") -> CommandResult {
  write_file("l.bands", bands)
  write_file("t.csv", tides)
  var files = "l.bands t.csv"
  if harbor is some(settings) {
    write_file("quay.harbor", settings)
    files += " --harbor quay.harbor"
  }

  run_command("{files} {options}")
}

pub fn page_of(lines: [Str]) -> CommandResult { CommandResult { stdout: "{lines.join("\n")}\n" } }

pub fn refused(message: Str) -> CommandResult {
  CommandResult { exit_code: 1, stderr: "tidebands: {message}\n" }
}

test "the pages are printed" with scenarios {
  with_tool(() => {
    expect run_command("plain.bands tides.csv")
      == CommandResult { stdout: "04:12  4.25\n10:30 -0.10\n" }
  })
}

test "a mistake names its file, exits with 1 and prints no pages" with scenarios {
  with_tool(() => {
    expect run_layout(sample_layout, "{sample_tides}\n2027-01-31,04:12,high,4.25")
      == refused("t.csv:4: line 2 has a tide at the same time")
    expect run_layout("{sample_layout}\nhieght 3", sample_tides)
      == refused("l.bands:5: expected a setting, a `let` or the name of a band, but found `hieght`")

    // This one is only found on the second page.
    expect run_layout(sample_layout, "{sample_tides}\n2027-02-01,04:12,high,425") == refused(
      "l.bands:4: for the tide at 2027-02-01 04:12, `425.00` is 6 wide, but its field has room for 5"
    )
  })
}

test "a file that can't be read, or a wrong command line, exits with 2" with scenarios {
  with_tool(() => {
    expect run_command("x tides.csv")
      == CommandResult { exit_code: 2, stderr: "tidebands: \"x\": no such file or folder\n" }
    expect run_command("").exit_code == 2
    expect run_command("--help").stdout.contains("usage")
  })
}

test "a reader that goes away ends the tool with 141" with scenarios {
  with_tool(() => {
    process = start_command("plain.bands tides.csv")
    process.close_output()
    expect process.wait_for_exit(1m) == 141
  })
}
