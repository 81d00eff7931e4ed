import tzdata
import ./helpers { tides_from }

// Shows the harbor's tide for each row, with its offset in minutes: "2027-01-30 04:05 (60) 4.2".
fn shown(harbor: Harbor, rows: [Str]) -> Text {
  tides = harbor.tides(tides_from(rows)) catch e { return e.in_file("in") }
  tides.map(describe).join("; ")
}

fn describe(tide: Tide) -> Text {
  offset: Text = if tide.offset is some(minutes) { " ({minutes})" } else { "" }
  "{tide.date} {tide.time_text()}{offset} {tide.height.plain_text()}"
}

fn moving(high: OffsetMinutes, low: OffsetMinutes) -> Harbor {
  Harbor { high: Difference { minutes: high }, low: Difference { minutes: low } }
}

test "each kind is moved by its own time, into another day, month or year" {
  expect shown(moving(35, -20), ["2027-12-31 23:40 H 4", "2028-03-01 00:10 L 1"])
    == "2028-01-01 00:15 4; 2028-02-29 23:50 1"
  expect shown(moving(1439, -1439), ["1969-12-31 00:01 H 4", "1970-01-01 00:00 L 1"])
    == "1970-01-01 00:00 4; 1969-12-31 00:01 1"
}

test "a tide keeps its own offset, and takes the supplied one only if it has none" {
  harbor = Harbor { ..moving(35, 0), supplied: -300 }
  expect shown(harbor, ["2027-01-01 23:40 H 4"]) == "2027-01-02 00:15 (-300) 4"
  expect shown(harbor, ["2027-01-01 23:40Z H 4", "2027-01-03 06:00+05:45 H 4"])
    == "2027-01-02 00:15 (0) 4; 2027-01-03 06:35 (345) 4"
}

test "a height is multiplied, rounded with halves away from zero, and then added to" {
  harbor = Harbor {
    high: Difference { ratio: 0.85, add: 0.2 },
    low: Difference { ratio: 0.5, add: -0.1 },
  }

  for (tide, height) in [
    ("H 4.2", "3.77"),
    ("H 1.00001", "1.050009"),
    ("L 0.000001", "-0.099999"),
    ("L -0.000001", "-0.100001"),
  ] {
    expect shown(harbor, ["2027-01-01 04:00 {tide}"]) == "2027-01-01 04:00 {height}"
  }
}

test "two tides at one moment are refused, as supplied or as moved" {
  expect shown(moving(35, -20), ["2027-01-01 04:00Z H 4", "2027-01-01 05:00+01:00 L 1"])
    == "in:3: line 2 has a tide at the same time"
  expect shown(moving(35, -20), ["2027-01-01 04:05 H 4", "2027-01-01 05:00 L 1"])
    == "in:3: line 2 has a tide at the same time, once the harbor's times are added"

  // One may be moved to where the other was.
  expect shown(moving(35, -35), ["2027-01-01 04:00 H 4", "2027-01-01 04:35 L 1"])
    == "2027-01-01 04:35 4; 2027-01-01 04:00 1"
}

test "a tide may be moved to the calendar's first or last minute, and no further" {
  expect shown(moving(1, -1), ["9999-12-31 23:58-05:00 H 4", "0000-01-01 00:01+05:00 L 1"])
    == "9999-12-31 23:59 (-300) 4; 0000-01-01 00:00 (300) 1"
  expect shown(moving(1, -1), [each("9999-12-31 23:59 H 4", "0000-01-01 00:00 L 1")])
    == "in:2: at the harbor, this tide would have a year outside 0000 to 9999"
}

test "a height that grows too large is refused" {
  (high, height) = each(
    (Difference { ratio: 10 }, "999999999999"),
    (Difference { ratio: 10 }, "-999999999999"),
    (Difference { add: 0.000001 }, "9223372036854.775807"),
    (Difference { ratio: 9, add: -999999999999 }, "-999999999999"),
  )
  expect shown(Harbor { high }, ["2027-01-01 04:00 L {height}", "2027-01-01 10:00 H {height}"])
    == "in:3: at the harbor, this tide would have too large a height"
}

fn Harbor.in_zone(self, name: Str) -> Harbor {
  Harbor { ..self, zone: tzdata.load(name) else panic("that's a zone") }
}

test "the clocks change at their exact minute" {
  london = Harbor {}.in_zone("Europe/London")
  expect shown(london, ["2027-03-28 00:59Z H 4", "2027-03-28 01:00Z L 1"])
    == "2027-03-28 00:59 (0) 4; 2027-03-28 02:00 (60) 1"
  expect shown(london, ["2027-10-31 00:59Z H 4", "2027-10-31 01:00Z L 1"])
    == "2027-10-31 01:59 (60) 4; 2027-10-31 01:00 (0) 1"
}

test "a tide is moved by elapsed time, and then meets the zone's clocks" {
  london = moving(35, -20).in_zone("Europe/London")
  expect shown(london, ["2027-03-28 00:40Z H 4", "2027-03-28 02:10+01:00 L 1"])
    == "2027-03-28 02:15 (60) 4; 2027-03-28 00:50 (0) 1"
}

test "a zone needs the predictions' offset, from their rows or from `supplied`" {
  london = Harbor {}.in_zone("Europe/London")
  expect shown(london, ["2027-06-01 20:05 H 4"]).contains("`supplied Z`")
  expect shown(Harbor { ..london, supplied: -300 }, ["2027-06-01 20:05 H 4"])
    == "2027-06-02 02:05 (60) 4"
  expect shown(Harbor { ..london, supplied: -300 }, ["2027-06-01 20:05Z H 4"])
    == "2027-06-01 21:05 (60) 4"
}

test "a tide that a zone would give seconds is refused" {
  // Liberia was 44 minutes and 30 seconds behind UTC until 7 January 1972.
  monrovia = Harbor {}.in_zone("Africa/Monrovia")
  expect shown(monrovia, ["1972-01-07 00:45Z H 4"]) == "1972-01-07 00:45 (0) 4"
  expect shown(monrovia, ["1972-01-07 00:45Z H 4", "1972-01-07 00:44Z L 1"])
    == "in:3: at the harbor, this tide would have a time with seconds, by its zone's clocks"
}

test "only the year on the zone's clocks has to be in the calendar" {
  expect shown(moving(120, 0).in_zone("America/Santiago"), ["9999-12-31 23:59Z H 4"])
    == "9999-12-31 22:59 (-180) 4"
  expect shown(moving(-120, 0).in_zone("Etc/GMT-5"), ["0000-01-01 00:00Z H 4"])
    == "0000-01-01 03:00 (300) 4"

  (name, row) =
    each(("Asia/Tokyo", "9999-12-31 15:00Z H 4"), ("Etc/GMT+5", "0000-01-01 04:59Z H 4"))
  expect shown(Harbor {}.in_zone(name), [row]).ends_with("a year outside 0000 to 9999")
}

// The zones repeat themselves after 2100.
test "no zone is ever a whole day from UTC" {
  end = Moment.from_seconds(130 * 365 * 86_400)
  for name in tzdata.names() {
    clocks = tzdata.load(name) else panic("that's a zone")
    var at = Moment.from_seconds(-1971 * 366 * 86_400)
    while at < end {
      expect OffsetMinutes.of(clocks.offset_at(at).seconds / 60) is not none
      at = clocks.next_change(at) else end
    }
  }
}
