// The command: it reads the files, and prints the result or says what's wrong.
import cli
import io
import system
import ./predictions
import ./timetable { Timetable }

// Lists tide predictions.
data Options {
  predictions: cli.File,  // a CSV file with date, time, kind and height columns
}

Options is cli.Cli { predictions as "PREDICTIONS" }

// Each case holds the message for the user.
type Failure = refused(Text) | read_failed(Text) | write_failed(Text)

fn read_file(file: cli.File) -> Text {
  io.read_text(file.path()) catch e { fail Failure.read_failed("{e}") }
}

fn run(options: Options) {
  text = read_file(options.predictions)
  timetable = Timetable(predictions.read(text)) catch e {
    fail Failure.refused(e.in_file(options.predictions.text()))
  }

  lines = timetable.tides.map(tide => "{tide.date} {tide.clock()} {tide.kind}\n")
  io.with_stdout(print => print(lines.join(""))) catch e {
    fail Failure.write_failed("the output is incomplete: {e}")
  }
}

fn report(exit_code: u8, message: Str) -> u8 {
  io.report(exit_code, "tidebands: {system.unquoted_line(message)}")
}

fn main() -> u8 {
  options = cli.read<Options>("tidebands") catch e { return cli.report(e) }
  run(options) catch failure {
    return match failure {
      :refused(message) => report(1, message)
      :read_failed(message) => report(2, message)
      :write_failed(message) => report(3, message)
    }
  }

  0
}
