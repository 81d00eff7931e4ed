// Runs the command on files with each kind of line ending, and with line breaks in cells.
import server/scenarios
import ../main { moon_layout, page_of, refused, run_layout, with_tool }

const card_layout = "width 20\nheight 5\ntide\n  |\{time} \{height:5.2}\n"
const broken_row = "a quoted cell holds a line break, but a row has to be one line"

test "a line break or a form feed in a cell can't spoil a page" with scenarios {
  start = "date,time,kind,height,moon\n2027-01-22,04:12,H,4,"
  with_tool(() => {
    expect run_layout(moon_layout, start + "\"a\nb\"", options: "--set harbor=A")
      == refused("t.csv:2: {broken_row}")
    expect run_layout(moon_layout, start + "\"a\u{c}b\"", options: "--set harbor=A") == refused(
      "l.bands:6: for the tide at 2027-01-22 04:12, the control character U+000c can't be printed"
    )
  })
}

test "two ditto marks are refused, and don't hide the tide between them" with scenarios {
  tides = `
    date,time,kind,height,moon
    2027-07-17,04:35,low,0.9,full
    2027-07-17,10:47,high,4.5,"
    2027-07-17,17:00,low,0.8,"
    2027-07-17,23:12,high,4.6,
    `
  with_tool(() => {
    expect run_layout(card_layout, tides) == refused("t.csv:3: {broken_row}")
  })
}

test "a line break is refused even in an unnamed column, outside the dates" with scenarios {
  tides = `
    date,time,kind,height,
    2027-07-17,23:12,high,4.6,"spare day,
    not checked"
    2027-07-18,05:25,low,0.6,
    `
  with_tool(() => {
    expect run_layout(card_layout, tides, options: "--from 2027-07-18")
      == refused("t.csv:2: {broken_row}")
  })
}

const july_tides = "date,time,kind,height\n2027-07-17,04:35,low,0.9\n2027-07-17,10:47,high,4.5\n"

const quay = """
  # The quay.
  zone Europe/London
  supplied Z
  high time +00:35
  high ratio 0.85
  low time -00:20
  low add -0.1

  """

test "a CR alone is refused, and doesn't hide settings in a comment" with scenarios {
  bands = "width 30\nheight 5\n# Side by side.\rcolumns 2\ntide\n  |\{time} \{height:5.2}\n"
  with_tool(() => {
    expect run_layout(card_layout, july_tides, quay.replace("\n", "\r"))
      == refused("quay.harbor:1: a CR isn't followed by an LF")
    expect run_layout(bands, july_tides) == refused("l.bands:3: a CR isn't followed by an LF")
  })
}

test "CR LF, quoted commas and doubled quotes work" with scenarios {
  bands = `
    # A card.
    width 30
    height 3
    tide
      |{time} {height:5.2} {tide.moon}

    `
  tides = `
    date,time,kind,height,moon
    2027-07-17,04:35,low,0.9,"full, near"
    2027-07-17,10:47,high,4.5,""""
    2027-07-17,17:00,low,0.8,""""

    `
  files = [bands, tides, quay].map(text => text.replace("\n", "\r\n"))
  with_tool(() => {
    expect run_layout(files[0], files[1], files[2]) == page_of([
      `05:15  0.80 full, near        `,
      `12:22  3.83 "                 `,
      `17:40  0.70 "                 `,
    ])
  })
}
