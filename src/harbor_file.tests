import ./harbor { Difference }
import ./helpers { refusal }

const every_setting: [Str; 8] = [
  "low add -0.1", "high time +00:35", "supplied -05:00", "low ratio 1.000001", "high add +2",
  "low time -23:59", "high ratio 0.85", "zone Etc/GMT+5",
]

test "each setting is read into its own place" {
  harbor = read(every_setting.join("\n"))
  expect harbor.supplied == -300 and harbor.zone?.name() == "Etc/GMT+5"
  expect harbor.high == Difference { minutes: 35, ratio: 0.85, add: 2 }
  expect harbor.low == Difference { minutes: -1439, ratio: 1.000001, add: -0.1 }
}

test "a setting that's left out changes nothing" {
  harbor = read(each("", "# high time +00:35"))
  expect harbor.supplied is none and harbor.zone is none
  expect harbor.high == Difference { minutes: 0, ratio: 1, add: 0 } and harbor.low == harbor.high
}

test "blank lines, indenting and comments are allowed" {
  harbor = read("\u{feff}supplied Z#UTC\r\n\r\n  # Later here\r\n\thigh \t time  +00:30  # é\r\n")
  expect harbor.supplied == 0 and harbor.high.minutes == 30
}

test "a setting can't be repeated, even with the same value" {
  again = each(every_setting)
  expect refusal(read, "{every_setting.join("\n")}\n\n{again}")
    == "in:10: `{again.cut_last(' ').0}` is given twice"
}

test "an unknown setting is refused" {
  line = each("high", "High time +00:35", "high times +00:35", "time +00:35", "suppliedZ", "é")
  expect refusal(read, "# A quay\n{line}").starts_with("in:2: `{line}` isn't a setting. There are ")
}

test "a wrong time is refused" {
  kind = each("high", "low")
  bad = each(
    "",
    "Z",
    "00:35",
    "+0:35",
    "+24:00",
    "-00:60",
    "+00:35:00",
    "+ 00:35",
    "+00:35 x",
    "é0:35",
  )
  expect refusal(read, "{kind} time {bad}")
    == "in:1: `{kind} time` is `{bad}`, but should be {time_wanted}"
}

test "a wrong offset is refused" {
  bad = each("", "z", "UTC", "05:00", "+24:00", "-0500", "Z Z")
  expect refusal(read, "supplied {bad}")
    == "in:1: `supplied` is `{bad}`, but should be a UTC offset such as Z or -05:00"
}

test "an unknown zone is refused" {
  bad = each(
    "",
    "Europe/Skerry",
    "Europe",
    "europe/london",
    "BST",
    "JST-9",
    "+01:00",
    "../UTC",
    "localtime",
  )
  expect refusal(read, "zone {bad}")
    == "in:1: `zone` is `{bad}`, but should be an IANA time zone such as Europe/London"
}

test "a wrong number is refused" {
  setting = each("high ratio", "low ratio", "high add", "low add")
  bad = each("", "1m", "1 2", "0,85", "0.1234567", "99999999999999")
  expect refusal(read, "{setting} {bad}")
    .starts_with("in:1: `{setting}` is `{bad}`, but should be a number")
}

test "a ratio is above zero" {
  kind = each("high", "low")
  expect refusal(read, "{kind} ratio 0.000001") == "accepted"
  expect refusal(read, "{kind} ratio {each("0", "-0", "-0.85")}")
    .ends_with("should be {ratio_wanted}")
}
