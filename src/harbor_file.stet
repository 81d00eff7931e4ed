// Reads a harbor's file, which has one setting on each line.
import tzdata
import ./clock { parse_offset, parse_signed_clock }
import ./harbor { Harbor, Ratio }
import ./mistake { Problem }
import ./number { Number, digit_limits }
import ./text_file

const time_wanted = "a sign and HH:MM, under 24 hours, such as +00:35"
const ratio_wanted = "a number above zero, with {digit_limits}"
const add_wanted = "a number with {digit_limits}"

table Setting | title: Str   | wanted: Str {
  zone        | "zone"       | "an IANA time zone such as Europe/London"
  supplied    | "supplied"   | "a UTC offset such as Z or -05:00"
  high_time   | "high time"  | time_wanted
  high_ratio  | "high ratio" | ratio_wanted
  high_add    | "high add"   | add_wanted
  low_time    | "low time"   | time_wanted
  low_ratio   | "low ratio"  | ratio_wanted
  low_add     | "low add"    | add_wanted
}

pub fn read(text: Str) -> Harbor {
  var harbor = Harbor {}, given = List<Setting>()
  for at, line in text_file.lines(text) {
    words = line.cut('#').0.words().list()
    if words.is_empty() { continue }
    {
      (setting, value) = split(words)
      if given.has(setting) { fail Problem { message: "`{setting.title}` is given twice" } }
      given.push(setting)
      set(edit harbor, setting, value)
    } catch problem {
      fail problem.at(at + 1)
    }
  }

  harbor
}

// Returns the setting that a line's first words name, and the rest of its words.
fn split(words: [Str]) -> (Setting, Text) {
  for setting in Setting.all {
    title = setting.title.words().list()
    if words.first_items(title.size) == title { return (setting, words[title.size..].join(" ")) }
  }

  titles = Setting.all.map(known => known.title).join(", ")
  fail Problem { message: "`{words.join(" ")}` isn't a setting. There are {titles}" }
}

fn set(edit harbor: Harbor, setting: Setting, value: Str) {
  wrong = Problem { message: "`{setting.title}` is `{value}`, but should be {setting.wanted}" }
  match setting {
    // The zones are built into the program, so the machine's own have no say.
    :zone => harbor.zone = tzdata.load(value) else fail wrong
    :supplied => harbor.supplied = parse_offset(value) else fail wrong
    :high_time => harbor.high.minutes = parse_signed_clock(value) else fail wrong
    :high_ratio => harbor.high.ratio = parse_ratio(value) else fail wrong
    :high_add => harbor.high.add = Number.read(value) else fail wrong
    :low_time => harbor.low.minutes = parse_signed_clock(value) else fail wrong
    :low_ratio => harbor.low.ratio = parse_ratio(value) else fail wrong
    :low_add => harbor.low.add = Number.read(value) else fail wrong
  }
}

fn parse_ratio(text: Str) -> Ratio? { Ratio.of(try Number.read(text)) }
