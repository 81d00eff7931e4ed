// Runs the command on layouts that use `previous` and `next`.
import server/scenarios
import ../main { gapped_tides, month_end_tides, page_of, refused, run_layout, with_tool }

const shuffled_tides = """
  date,time,kind,height
  2027-01-31,05:00,high,4.9
  2027-01-30,10:30,low,-0.1
  2027-01-30,04:05,high,4.2
  2027-01-30,22:50,low,0.25
  2027-01-30,16:45,high,4.4
  """

test "a tide's neighbors go by time, and not by the order of the rows" with scenarios {
  bands = `
    width 30
    height 6
    let rise = height - previous(height)
    tide
      |{time} {height:5.2} {rise:5.2} until {next(time)}
    month footing
      |Greatest rise {month.max(rise):.2}
    `
  with_tool(() => {
    expect run_layout(bands, shuffled_tides) == page_of([
      "04:05  4.20       until 10:30 ",
      "10:30 -0.10 -4.30 until 16:45 ",
      "16:45  4.40  4.50 until 22:50 ",
      "22:50  0.25 -4.15 until 05:00 ",
      "05:00  4.90  4.65 until       ",
      "Greatest rise 4.65            ",
    ])
  })
}

test "a neighbor may be in another column, month or page, or beyond a gap" with scenarios {
  bands = `
    width 45
    height 3
    columns 2
    gutter " | "
    tide
      |{day:2} {time} {height - previous(height):4.1} {next("{day} {month:.3}") otherwise "end"}
    page footing
      |{fill}Page {page}
    `
  with_tool(() => {
    expect run_layout(bands, gapped_tides) == page_of([
      "30 16:45      30 Jan  | 31 05:00  4.7 31 Jan ",
      "30 22:50 -4.2 31 Jan  | 31 11:20 -4.6 1 Feb  ",
      "                                       Page 1",
      "\u{c} 1 05:50  4.7 1 Feb   |  9 06:00  3.1 end    ",
      " 1 12:05 -4.6 9 Feb   |                      ",
      "                                       Page 2",
    ])
  })
}

test "a total can hold a neighbor, and a neighbor a total" with scenarios {
  bands = `
    width 30
    height 16
    let rise = height - previous(height)
    day heading
      |{date} rise {day.max(rise)}
    tide
      |{time} {previous(day.max(height))}/{next(month.count())}
    month footing
      |{month.count(rise < 0)} falls, mean rise {month.mean(rise where high)}
    `
  with_tool(() => {
    expect run_layout(bands, gapped_tides) == page_of([
      "2027-01-30 rise -4.2          ",
      "16:45 /4                      ",
      "22:50 4.4/4                   ",
      "2027-01-31 rise 4.7           ",
      "05:00 4.4/4                   ",
      "11:20 4.9/3                   ",
      "2 falls, mean rise 4.7        ",
      "2027-02-01 rise 4.7           ",
      "05:50 4.9/3                   ",
      "12:05 5/3                     ",
      "2027-02-09 rise 3.1           ",
      "06:00 5/                      ",
      "1 falls, mean rise 3.9        ",
      "                              ",
      "                              ",
      "                              ",
    ])
  })
}

test "neighbors can be nested, and can choose a tide's lines" with scenarios {
  bands = `
    width 32
    height 6
    tide
      |{time} [{previous(previous(height))}] [{previous(next(time))}] [{next(tide.moon)}] [{previous(7)}]
      if high and previous(high)
        |  double high water
      end
    `
  tides = """
    date,time,kind,height,moon
    2027-03-22,04:00,low,0.5,
    2027-03-22,10:10,high,4.4,full
    2027-03-22,12:05,high,4.3,
    2027-03-22,16:30,low,0.6,
    """
  with_tool(() => {
    expect run_layout(bands, tides) == page_of([
      "04:00 [] [] [full] []           ",
      "10:10 [] [10:10] [] [7]         ",
      "12:05 [0.5] [12:05] [] [7]      ",
      "  double high water             ",
      "16:30 [4.4] [16:30] [] [7]      ",
      "                                ",
    ])
  })
}

test "neighbors go by the harbor's times and heights" with scenarios {
  bands = `
    width 34
    height 3
    tide
      |{time} {clock} {kind:4} {height - previous(height):5.2} {next("{time} {clock}")}
    `
  tides = """
    date,time,kind,height
    2027-10-31,00:35,high,4
    2027-10-31,01:10,low,1
    2027-10-31,07:00,low,0.5
    """
  harbor = """
    zone Europe/London
    supplied Z
    high time +00:35
    high ratio 0.85
    low time -00:20
    low add -0.1
    """
  with_tool(() => {
    expect run_layout(bands, tides, harbor) == page_of([
      "01:50 BST low        01:10 GMT    ",
      "01:10 GMT high  2.50 06:40 GMT    ",
      "06:40 GMT low  -3.00              ",
    ])
  })
}

test "a wrong `previous` or `next` names the layout's line" with scenarios {
  start = "width 30\nheight 9\ntide\n"
  with_tool(() => {
    expect run_layout(start + "  |\{time}\nday heading\n  |\{previous(height)}\n", shuffled_tides)
      == refused("l.bands:6: `previous` depends on a single tide, so it can't be in `day heading`")
    expect run_layout(start + "  |\{time} \{next(page)}\n", shuffled_tides)
      == refused("l.bands:4: `page` depends on the page, so it can't be inside `next`")
    expect run_layout(start + "  |\{next()}\n", shuffled_tides)
      == refused("l.bands:4: expected a value, but found `)}`")
  })
}

test "a page's footing can't print a value that a neighbor went into" with scenarios {
  bands = `
    width 20
    height 9
    let rise = height - previous(height)
    tide
      |{time}
    page footing
      |{page.max(rise)}
    `
  with_tool(() => {
    expect run_layout(bands, month_end_tides) == refused(
      "l.bands:7: `page.max` depends on tides that may be on other pages, so it can't be in `page footing`"
    )
  })
}
