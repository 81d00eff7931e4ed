// Runs the command with --from and --to.
import server/scenarios { run_command }
import ../main { gapped_tides, month_end_tides, page_of, refused, run_layout, with_tool }

const trimmed_layout = `
  width 22
  height 3
  month heading
    |{month.count()} of {booklet.count()}, max {month.max(height)}{if continued then " again"}
  tide
    |{date} {height:3}{marks}
  column footing
    |{if continues then "more"}
  footnote "*" when height < month.max(height)
    |Not the highest
  `

test "tides outside --from and --to count for nothing" with scenarios {
  tides = """
    date,time,kind,height
    2027-01-14,23:59,high,99999
    2027-01-15,00:00,high,4
    2027-01-16,00:00,high,99999
    """
  with_tool(() => {
    expect run_layout(trimmed_layout, tides, options: "--from 2027-01-15 --to 2027-01-15")
      == page_of(["1 of 1, max 4         ", "2027-01-15   4        ", "                      "])
  })
}

test "a tide outside --from and --to is no tide's neighbor" with scenarios {
  bands = "width 15\nheight 2\ntide\n|[\{previous(time):5}] [\{next(time):5}]"
  with_tool(() => {
    expect run_layout(bands, gapped_tides, options: "--from 2027-01-31 --to 2027-01-31")
      == page_of(["[     ] [11:20]", "[05:00] [     ]"])
  })
}

test "--from and --to go by the harbor's dates" with scenarios {
  bands = `
    width 34
    height 6
    month heading
      |{month}{if continued then " (cont.)"}: {month.count()} of {booklet.count()}, max {month.max(height)}
    tide
      |{date} {time} {clock} {offset}
    column footing
      if continues
        |More overleaf
      end
    `
  tides = """
    date,time,kind,height
    2027-01-15,03:29Z,high,9
    2027-01-15,03:30Z,low,0.4
    2027-01-16,00:10+09:00,high,1.5
    2027-01-15,20:00Z,low,0.5
    2027-01-17,03:29Z,high,1.6
    2027-01-17,03:30Z,low,8
    """
  harbor = "zone America/St_Johns\nsupplied +02:00\n"
  with_tool(() => {
    expect run_layout(bands, tides, harbor, "--from 2027-01-15 --to 2027-01-16") == page_of([
      "January: 4 of 4, max 1.6          ",
      "2027-01-15 00:00 NST -3.5         ",
      "2027-01-15 11:40 NST -3.5         ",
      "2027-01-15 16:30 NST -3.5         ",
      "2027-01-16 23:59 NST -3.5         ",
      "                                  ",
    ])
  })
}

test "dates with no tides exit with 1, and wrong dates with 2" with scenarios {
  with_tool(() => {
    expect run_command("plain.bands tides.csv --from 2027-02-01") == refused(
      "tides.csv: there are no tides on the dates that were asked for. The tides run from 2027-01-31 to 2027-01-31"
    )

    for (dates, complaint) in [
      ("--from 2027-02-29", "--from"),
      ("--to 2027-1-31", "--to"),
      ("--to 2027-01-31T00:00", "--to"),
      ("--from 2027-02-01 --to 2027-01-31", "--from is after --to"),
    ] {
      result = run_command("plain.bands tides.csv {dates}")
      expect result.exit_code == 2 and result.stdout == "" and result.stderr.contains(complaint)
    }
  })
}

test "dates in the wrong order exit with 2, even if both have tides" with scenarios {
  bands = "width 20\nheight 9\ntide\n  |\{time}\n"
  with_tool(() => {
    result = run_layout(bands, month_end_tides, options: "--from 2027-01-31 --to 2027-01-30")
    expect result.exit_code == 2 and result.stdout == ""
    expect result.stderr.contains("--from is after --to")
  })
}
