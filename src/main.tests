// These tests run the real main on a simulated machine.
import server/scenarios { CommandResult, run_command, start_command }

const sample_tides = """
  date,time,kind,height
  2027-01-31,04:12,high,4.25
  2027-01-31,10:30,low,-0.1
  """

fn with_tool(scene: fn()) {
  scenarios.run(main, autostart: false, files: [("tides.csv", sample_tides)], scene)
}

test "the tides are listed" with scenarios {
  with_tool(() => {
    expect run_command("tides.csv")
      == CommandResult { stdout: "2027-01-31 04:12 high\n2027-01-31 10:30 low\n" }
  })
}

test "a file that can't be read, or a wrong command line, exits with 2" with scenarios {
  with_tool(() => {
    expect run_command("x")
      == CommandResult { exit_code: 2, stderr: "tidebands: \"x\": no such file or folder\n" }
    expect run_command("").exit_code == 2
    expect run_command("--help").stdout.contains("usage")
  })
}

test "a reader that goes away ends the tool with 141" with scenarios {
  with_tool(() => {
    process = start_command("tides.csv")
    process.close_output()
    expect process.wait_for_exit(1m) == 141
  })
}
