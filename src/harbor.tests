import ./predictions

// Each row is written as in "2027-01-30 04:05 H 4.2". A tide is shown in much the same way, with
// its offset in minutes.
fn shown(harbor: Harbor, rows: [Str]) -> Text {
  text = rows.map(row => "{row.replace(" ", ",")}\n").join("")
  tides = harbor.tides(predictions.read("date,time,kind,height\n{text}").tides) catch e {
    return e.in_file("in")
  }

  tides.map(describe).join("; ")
}

fn describe(tide: Tide) -> Text {
  offset: Text = if tide.offset is some(minutes) { " ({minutes})" } else { "" }
  "{tide.date} {tide.clock()}{offset} {tide.height.text().without_trailing_zeros()}"
}

fn moving(high: OffsetMinutes, low: OffsetMinutes) -> Harbor {
  Harbor { high: Difference { minutes: high }, low: Difference { minutes: low } }
}

test "each kind is moved by its own time, into another day, month or year" {
  expect shown(moving(35, -20), ["2027-12-31 23:40 H 4", "2028-03-01 00:10 L 1"])
    == "2028-01-01 00:15 4; 2028-02-29 23:50 1"
  expect shown(moving(1439, -1439), ["1969-12-31 00:01 H 4", "1970-01-01 00:00 L 1"])
    == "1970-01-01 00:00 4; 1969-12-31 00:01 1"
}

test "a tide keeps its own offset, and takes the supplied one only if it has none" {
  harbor = Harbor { ..moving(35, 0), supplied: -300 }
  expect shown(harbor, ["2027-01-01 23:40 H 4"]) == "2027-01-02 00:15 (-300) 4"
  expect shown(harbor, ["2027-01-01 23:40Z H 4", "2027-01-03 06:00+05:45 H 4"])
    == "2027-01-02 00:15 (0) 4; 2027-01-03 06:35 (345) 4"
}

test "a height is multiplied, rounded with halves away from zero, and then added to" {
  harbor = Harbor {
    high: Difference { ratio: 0.85, add: 0.2 },
    low: Difference { ratio: 0.5, add: -0.1 },
  }

  for (tide, height) in [
    ("H 4.2", "3.77"),
    ("H 1.00001", "1.050009"),
    ("L 0.000001", "-0.099999"),
    ("L -0.000001", "-0.100001"),
  ] {
    expect shown(harbor, ["2027-01-01 04:00 {tide}"]) == "2027-01-01 04:00 {height}"
  }
}

test "two tides at one moment are refused, as supplied or as moved" {
  expect shown(moving(35, -20), ["2027-01-01 04:00Z H 4", "2027-01-01 05:00+01:00 L 1"])
    == "in:3: line 2 has a tide at the same time"
  expect shown(moving(35, -20), ["2027-01-01 04:05 H 4", "2027-01-01 05:00 L 1"])
    == "in:3: line 2 has a tide at the same time, once the harbor's times are added"

  // One may be moved to where the other was.
  expect shown(moving(35, -35), ["2027-01-01 04:00 H 4", "2027-01-01 04:35 L 1"])
    == "2027-01-01 04:35 4; 2027-01-01 04:00 1"
}

test "a tide may be moved to the calendar's first or last minute, and no further" {
  expect shown(moving(1, -1), ["9999-12-31 23:58-05:00 H 4", "0000-01-01 00:01+05:00 L 1"])
    == "9999-12-31 23:59 (-300) 4; 0000-01-01 00:00 (300) 1"
  expect shown(moving(1, -1), [each("9999-12-31 23:59 H 4", "0000-01-01 00:00 L 1")])
    == "in:2: at the harbor, this tide would have a year outside 0000 to 9999"
}

test "a height that grows too large is refused" {
  (high, height) = each(
    (Difference { ratio: 10 }, "999999999999"),
    (Difference { ratio: 10 }, "-999999999999"),
    (Difference { add: 0.000001 }, "9223372036854.775807"),
    (Difference { ratio: 9, add: -999999999999 }, "-999999999999"),
  )
  expect shown(Harbor { high }, ["2027-01-01 04:00 L {height}", "2027-01-01 10:00 H {height}"])
    == "in:3: at the harbor, this tide would have too large a height"
}
