// The command: it reads the files, and prints the result or says what's wrong.
import cli
import io
import system
import time
import ./booklet
import ./harbor { Harbor }
import ./harbor_file
import ./layout
import ./mistake { Mistake }
import ./predictions
import ./timetable { Dates, Timetable }

// Sets tide predictions into fixed-width pages, and prints them.
data Options {
  layout: cli.File,               // the page's size and its bands
  predictions: cli.File,          // a CSV file with date, time, kind and height columns
  assignments: List<Assignment>,  // give the layout a text, such as the harbor's name
  harbor: cli.File?,              // how a harbor's times and heights differ from the predictions'
  from: time.Date?,               // leave out the tides before this date
  to: time.Date?,                 // leave out the tides after this date
} where not (from is some(first) and to is some(last) and first > last), "--from is after --to"

type Assignment = Text where it.contains("="), "should be NAME=TEXT"

Options is cli.Cli {
  layout as "LAYOUT",
  predictions as "PREDICTIONS",
  assignments as "--set NAME=TEXT",
  harbor as "--harbor FILE",
  from as "--from DATE",
  to as "--to DATE"
}

// Each case holds the message for the user.
type Failure = refused(Text) | read_failed(Text) | write_failed(Text)

fn read_file(file: cli.File) -> Text {
  io.read_text(file.path()) catch e { fail Failure.read_failed("{e}") }
}

fn blaming<T>(file: cli.File, work: fn() -> T fails Mistake) -> T {
  work() catch mistake { fail Failure.refused(mistake.in_file(file.text())) }
}

fn read_harbor(file: cli.File) -> Harbor {
  text = read_file(file)
  blaming(file, () => harbor_file.read(text))
}

fn split(assignment: Assignment) -> (Text, Text) {
  (name, some(text)) = assignment.cut('=') else panic("an assignment has an equals sign")
  (name, text)
}

// Besides the booklet, only `--help` goes to standard output.
claim never uses Stdout except [run, cli.read, cli.report]

// The whole booklet is made before any of it is printed, so a mistake leaves no partial one.
fn run(options: Options) {
  claim before io.with_stdout(_) { booklet.typeset returned _ }
  claim never uses Stdout except [io.with_stdout]

  // What's printed is the booklet of the tides that were read, for the dates that were asked for.
  claim before Timetable.new(_, asked) { asked.from == options.from and asked.to == options.to }
  claim before Timetable.new(tides, _) {
    if options.harbor is none {
      any predictions.read(_) returned supplied { identical(tides, supplied.tides) }
    } else {
      any Harbor.tides(_, _) returned moved { identical(tides, moved) }
    }
  }

  claim before Harbor.tides(harbor, port) {
    any harbor_file.read(_) returned described { identical(harbor, described) }
      and any predictions.read(_) returned supplied { identical(port, supplied.tides) }
  }

  claim before booklet.typeset(_, tides) {
    any Timetable.new(_, _) returned sorted { identical(tides, sorted) }
  }

  claim if succeeds {
    any booklet.typeset(_, _) returned made { io.printed() == made.text.bytes }
  }

  layout_text = read_file(options.layout)
  predictions_text = read_file(options.predictions)
  harbor = options.harbor.map(file => read_harbor(file))
  supplied = blaming(options.predictions, () => predictions.read(predictions_text))
  dates = Dates { from: options.from, to: options.to }
  timetable = blaming(options.predictions, () => match harbor {
    some(nearby) => Timetable(nearby.tides(supplied.tides), dates)
    none => Timetable(supplied.tides, dates)
  })

  given = layout.Given {
    texts: options.assignments.map(split),
    extra_columns: supplied.extra_columns,
  }

  pages = blaming(options.layout, () => booklet.typeset(layout.read(layout_text, given), timetable))

  io.with_stdout(print => print(pages.text)) catch e {
    fail Failure.write_failed("the output is incomplete: {e}")
  }
}

fn report(exit_code: u8, message: Str) -> u8 {
  io.report(exit_code, "tidebands: {system.unquoted_line(message)}")
}

fn main() -> u8 {
  options = cli.read<Options>("tidebands") catch e { return cli.report(e) }
  run(options) catch failure {
    return match failure {
      :refused(message) => report(1, message)
      :read_failed(message) => report(2, message)
      :write_failed(message) => report(3, message)
    }
  }

  0
}
