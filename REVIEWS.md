# Reviews

## 2027-01-07, at 2adde6d

### Bugs, worst first
1. **A harbor's file whose lines end in a bare CR is ignored without a word, if it opens with a
   comment.** That's the old Mac line ending, so it's rare, but the tides come out wrong.

       tr '\n' '\r' < examples/quay.harbor > cr.harbor
       tmp/main examples/ranges.bands examples/port.csv --harbor cr.harbor

   - Right: the quay's tides, which begin `Sat 05:15   0.80`, or else a refusal (rules 7 and 8 in
     NOTES.md). Predictions and layouts with those line endings are refused, and so is this file
     without its comment.
   - Seen: exit 0, no message, and the standard port's own times and heights, which begin
     `Sat 04:35   0.90`. The output is the same as with no `--harbor`.

2. **The highest tide of the past week takes over six minutes for 228 tides.** No total covers a
   moving week, so this layout builds it from `previous`, one tide at a time:

       {
         printf 'width 30\nheight 60\nlet top0 = height\n'
         for n in $(seq 28); do
           before="previous(top$((n - 1)))"
           echo "let top$n = if $before > height then $before else height"
         done
         printf 'tide\n  |{date} {time} {height:5.2} {top28:5.2}\n'
       } > week.bands
       tmp/main week.bands examples/skerry.csv

   - Right: four pages in well under a second. It asks for 28 comparisons for each tide, and is far
     inside the only limit that's given, of 500 deep.
   - Seen: the pages came after 381 s. With 20 `let`s in place of 28 it took 2 s, and 14 s for a
     year of tides. With 14, a year took 0.3 s.

### For the owner to decide
README.md or NOTES.md names each of the first six. Each was tried, and gives no warning.
- **A footnote can still be about another page's tide.** With `let fall = next(height) - height`,
  `footnote "*" when height + fall > 5` is allowed, though it's the refused `next(height) > 5`. It
  was printed on a page whose highest tide was 4.2, and not on the next page, which had the 5.9. A
  column's heading may also print `page.last(next(date))`, and with one column it looks just like a
  page's heading.
- **Without a spare day, a harbor's first day can lack a tide.** With 17 July taken out of
  examples/port.csv, the quay's Sunday has no 00:47 high water, even with `--from 2027-07-18`.
- **A gap in the predictions gives a false range.** Two highs that were 19 days apart, with no rows
  between, printed a range of 0.30, and the later one's time as "Next".
- **Without UTC offsets, the hour that clocks repeat is ordered by the clock.** 01:10 winter time is
  printed before 01:50 summer time.
- **A `tide` band can hide tides.** `|{if high then time}{fill "."}` prints each low as a row of dots.
- **The zones' rules are taken on trust.** Of 19 zones compared with Python's older data for 2024 to
  2039, 16 agreed. Vancouver and Casablanca differ by an hour from late 2026, and Havana does from
  November 2026 to March 2027. Those may be newer rules, which couldn't be confirmed here.
- **`%` keeps the sign of its left side,** which README.md doesn't say. So from 22:30 to 05:00,
  `(next(hour) - hour) % 24` is -17, where a spreadsheet's MOD gives 7.
- **Predictions that are cut short inside the last height are accepted.** A 4.9 that's cut to `4.`
  or `4` is printed as 4.

### What else was tried, with no bug found
- The 16 given cases.
- 4,000 random layouts that nest `previous`, `next`, totals, `where` and shared `let`s, on shuffled
  tides with ties, a harbor, dates, a change of month and a change of the clocks. The 3,969 that
  printed matched a separate model byte for byte, with their headings, marks and footnotes. The rest
  had no tides within the dates, or were refused for a day that was too tall.
- 33 ways to bring a neighbor or a month's total into a page's heading or footnotes.
- Files with a byte-order mark, CR LF, UTF-16, blank rows, repeated columns, decimal commas, stray
  quotes, and odd dates and times. A file given twice over, through a link or a pipe, and the
  program's own output. A full disk.
- Formats, the largest numbers, the deepest nesting, emoji, CJK text, and pages 1 to 4 wide.
- The pocket layout on a century of tides, on pages of up to 10,000 lines and 400 columns: under 1 s.
  A wrapped column heading that lists all its dates took 20 s for ten years on pages of 10,000 lines,
  and under 0.1 s on pages of 66.

## 2027-01-07, again, at c873841
This looks where the review above didn't. No code has changed since, so its two bugs are still open.

### Bugs, worst first
1. **`every` counts nothing as a failure, though README.md says that nothing "is left out of totals".**

       printf '%s\n' 'width 20' 'height 60' tide '|{time}' 'month heading' \
         '|{month.min(if high then height)}' \
         '|{if month.every(if high then height > 3) then "yes" else "no"}' > every.bands
       tmp/main every.bands examples/skerry.csv

   - Right: `3.44` and `yes`. The lows are left out, and January's lowest high is above 3.
   - Seen: `3.44` and `no`, with exit 0. Likewise `day.every(previous(height > -1))` fails on the
     booklet's first day, though every height is above -1.
   - A test in src/evaluate.tests expects this, so it may be README.md that's wrong. Neither it nor
     NOTES.md gives the exception.

2. **A year's tides take 100 s if the predictions have thousands of named columns that aren't used.**
   That's rare, but a spreadsheet's table that's stretched over whole rows names all 16,384.

       awk 'NR == 1 { for (n = 1; n <= 16380; n++) { names = names ",Column" n; cells = cells "," } }
            { print $0 (NR == 1 ? names : cells) }' examples/skerry.csv > wide.csv
       tmp/main examples/ranges.bands wide.csv

   - Right: a few seconds at most. With the same cells and no names over them, a year takes 0.05 s.
   - Seen: the right pages, after 17 s for these 228 tides, and 101 s for a year's 1,411.

3. **Two columns that have no name are refused if a space follows each comma.**

       sed 's/$/,,/; s/,/, /g' examples/skerry.csv > spaced.csv
       tmp/main examples/ranges.bands spaced.csv

   - Right: the booklet. NOTES.md says that a column with no name is ignored, and it is if there's
     only one, or if there are no spaces.
   - Seen: exit 1, and `spaced.csv:1: two columns have the same name`.

### For the owner to decide
Each was tried, exits with 0 and gives no warning.
- **At either end of the booklet, a total can answer for the wrong tide,** since nothing is left out.
  With examples/skerry.csv, the last column's `column.last(next("{date} {time}")) otherwise "none"`
  names its own last tide, 2027-02-28 20:04, as the next. If the booklet opens on its highest tide,
  `month.highest(rise)` is another tide's rise, and `month.highest(time)` is still the highest's time.
- **Two ditto marks in an extra column lose a tide.** After `sed '3,4s/$/"/' examples/port.csv`,
  Saturday has no 17:00 low water. That's valid CSV, in which the row is part of a quoted cell.
- **A decimal comma can cut a height short.** Under `date,time,kind,height,moon`, the row
  `2027-01-30,04:05,high,4,2` has a height of 4. So it has if the last column has no name.
- **Numbers in an extra column are compared as text.** With tidal coefficients, `month.max(tide.coef)`
  was 99 in a month that had 109, and 118 of its 120 tides passed `tide.coef > "100"`.
- **`if high then "H" otherwise "-"` prints a blank for a low.** It needs parentheses around the `if`,
  though README.md calls `otherwise` the loosest operator.
- **An empty harbor's file prints the standard port's tides.** And of two `--harbor`s, one with the
  differences and then one with the zone, the first is dropped, as NOTES.md says.

### More on the review above
- Its second bug doesn't need `previous`. A square root from 20 `let`s such as
  `let s2 = (s1 + v / s1) / 2` took 86 s for a year of tides, and 5 s with 16.
- All 598 zone names were compared with Python's, in seven years from 1995 to 9998, and 583 agreed.
  Besides its three, Winnipeg, Edmonton, Inuvik and El Aaiun differ by an hour in 2027, as do their
  other names, and Chisinau in the hour that its clocks change. The program's rules are 2026f and the
  machine's are 2025b, so these too may be newer rules.

### What else was tried, with no bug found
- 3,000 random booklets with `tide across`, tall margins, each `month starts`, carried headings, gaps of
  a year, and headings, footings and footnotes whose heights depend on what lands beside them. A separate
  model matched the 2,758 that printed byte for byte, and refused the other 242 for the same day.
- 30,000 randomly damaged copies of three example layouts. None panicked, and each refusal named the
  layout and printed no pages.
- Empty, shortened, repeated and misplaced options, and `--set` texts with commas, braces or bad UTF-8.
- Thai, Devanagari, Arabic and decomposed Korean text, no-break spaces, and `#`, quotes and braces in
  printed text.
- A released build, with its options before and between the files.
