import ./helpers { refusal }

fn read_row(row: Str) -> Tide { read("date,time,kind,height\n{row}\n").tides[0] }

fn row_refusal(row: Str) -> Text { refusal(read, "date,time,kind,height\n{row}\n") }

test "a row gives a tide" {
  tide = read_row("2028-02-29,04:12,low,-0.25")
  expect "{tide.date} {tide.time_text()}" == "2028-02-29 04:12"
  expect tide.kind == :low and tide.height == -0.25 and tide.offset is none and tide.line == 2
}

test "a spreadsheet's export is read, with its columns in any order" {
  found = read("\u{feff}Height, Note,KIND,Time,Date\r\n 4.5 ,\"a, b\",HW,23:59,2027-01-01\r\n\r\n")
  expect found.extra_columns == ["note"] and found.tides[0].extras == ["a, b"]
  expect found.tides.map(tide => (tide.time_text(), tide.kind, tide.height))
    == [("23:59", :high, 4.5)]
}

test "each word for a kind" {
  expect read_row("2027-01-01,00:00,{each("H", "hw", "High")},1").kind == :high
  expect read_row("2027-01-01,00:00,{each("l", "LW", "low")},1").kind == :low
}

test "a time may have a UTC offset" {
  expect read_row("2027-01-01,04:12Z,H,1").offset == 0
  expect read_row("2027-01-01,04:12+05:45,H,1").offset == 345
  expect read_row("2027-01-01,04:12-03:30,H,1").offset == -210
  expect row_refusal("2027-01-01,04:12Z,H,1\n2027-01-01,10:12,L,1")
    == "in:3: give a UTC offset with every time, or with none"
}

test "a bad time is refused" {
  bad = each("", "4:12", "24:00", "04:60", "04:12:30", "0412", "04:12+1", "04:12 01:00", "04:1é")
  expect row_refusal("2027-01-01,{bad},H,1")
    == "in:2: the time is `{bad}`, but should be a time such as 04:12 or 04:12+01:00"
}

test "a bad height is refused" {
  bad = each("", "4m", "NaN", "0.1234567", "99999999999999")
  expect row_refusal("2027-01-01,04:12,H,{bad}").starts_with("in:2: the height is `{bad}`, but")
}

test "other mistakes are refused with their line" {
  expect row_refusal("2027-02-29,04:12,H,1")
    == "in:2: the date is `2027-02-29`, but should be a real date such as 2027-01-31"
  expect row_refusal("2027-01-01,04:12,slack,1")
    == "in:2: the kind is `slack`, but should be high or low"
  expect row_refusal("2027-01-01,04:12,H,1\n2027-01-01,10:12,L").starts_with("in:3: ")
  expect refusal(read, "date,time,height\n") == "in: the first row doesn't name a `kind` column"
  expect refusal(read, "") == "in: the first row doesn't name a `date` column"
}

// README.md gives these two as limits.
test "a height that a decimal comma or the file's end cuts short is accepted" {
  spilled = read("date,time,kind,height,{each("moon", "")}\n2027-01-30,04:05,high,4,2\n")
  expect spilled.tides[0].height == 4
  expect read("date,time,kind,height\n2027-01-30,04:05,high,{each("4.", "4")}").tides[0].height == 4
}

test "two unnamed columns are refused just if their names are the same run of spaces" {
  expect refusal(read, "date,time,kind,height, , \n") == "in:1: two columns have the same name"
  expect refusal(read, "date,time,kind,height{each(",,", ",, ", ", ,  ")}\n") == "accepted"
}

// A cell as it's written, and as it's read. One that doesn't end on its own line isn't read.
table Note | written: Str        | meaning: Str? {
  empty    | ""                  | ""
  plain    | "full"              | "full"
  comma    | `"full, near"`      | "full, near"
  quotes   | `"a ""blue"" moon"` | `a "blue" moon`
  ditto    | `"`                 | none
  lf       | "\"a\nb\""          | none
  cr_lf    | "\"\r\n\""          | none
  cr       | "\"a\r\""           | none
}

data NotedRow { note: Note, follows_blank_line: Bool, ends_in_cr_lf: Bool }

// The first row's note is the name of the notes' column, which may be the first or the last.
test "each line is a tide, or the first row that isn't one line is refused" (
  heading: NotedRow,
  others: List<NotedRow>,
  notes_come_first: Bool,
) {
  var text = "", line = 0, expected = List<(Int, Text)>(), broken: Int? = none
  for at, row in [heading] + others {
    ending = if row.ends_in_cr_lf { "\r\n" } else { "\n" }
    cells = if at == 0 { "date,time,kind,height" } else { "2027-01-01,04:12,H,1" }
    note = row.note.written
    if row.follows_blank_line { text += ending }
    text += if notes_come_first { "{note},{cells}{ending}" } else { "{cells},{note}{ending}" }
    line += if row.follows_blank_line { 2 } else { 1 }

    if row.note.meaning is some(meaning) {
      if at > 0 {
        expected.push((line, if heading.note == :empty { "" } else { meaning }))
      }
    } else if broken is none {
      broken = line
    }
  }

  if broken is some(first) {
    expect refusal(read, text).starts_with("in:{first}: ")
  } else {
    expect read(text).tides.map(tide => (tide.line, tide.extras.join(""))) == expected
  }
}
