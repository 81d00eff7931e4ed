# Reviews

## 2027-01-07, at 2adde6d

### Bugs, worst first
1. **A harbor's file whose lines end in a bare CR is ignored without a word, if it opens with a
   comment.** That's the old Mac line ending, so it's rare, but the tides come out wrong.

       tr '\n' '\r' < examples/quay.harbor > cr.harbor
       tmp/main examples/ranges.bands examples/port.csv --harbor cr.harbor

   - Right: the quay's tides, which begin `Sat 05:15   0.80`, or else a refusal (rules 7 and 8 in
     NOTES.md). Predictions and layouts with those line endings are refused, and so is this file
     without its comment.
   - Seen: exit 0, no message, and the standard port's own times and heights, which begin
     `Sat 04:35   0.90`. The output is the same as with no `--harbor`.

2. **The highest tide of the past week takes over six minutes for 228 tides.** No total covers a
   moving week, so this layout builds it from `previous`, one tide at a time:

       {
         printf 'width 30\nheight 60\nlet top0 = height\n'
         for n in $(seq 28); do
           before="previous(top$((n - 1)))"
           echo "let top$n = if $before > height then $before else height"
         done
         printf 'tide\n  |{date} {time} {height:5.2} {top28:5.2}\n'
       } > week.bands
       tmp/main week.bands examples/skerry.csv

   - Right: four pages in well under a second. It asks for 28 comparisons for each tide, and is far
     inside the only limit that's given, of 500 deep.
   - Seen: the pages came after 381 s. With 20 `let`s in place of 28 it took 2 s, and 14 s for a
     year of tides. With 14, a year took 0.3 s.

### For the owner to decide
README.md or NOTES.md names each of the first six. Each was tried, and gives no warning.
- **A footnote can still be about another page's tide.** With `let fall = next(height) - height`,
  `footnote "*" when height + fall > 5` is allowed, though it's the refused `next(height) > 5`. It
  was printed on a page whose highest tide was 4.2, and not on the next page, which had the 5.9. A
  column's heading may also print `page.last(next(date))`, and with one column it looks just like a
  page's heading.
- **Without a spare day, a harbor's first day can lack a tide.** With 17 July taken out of
  examples/port.csv, the quay's Sunday has no 00:47 high water, even with `--from 2027-07-18`.
- **A gap in the predictions gives a false range.** Two highs that were 19 days apart, with no rows
  between, printed a range of 0.30, and the later one's time as "Next".
- **Without UTC offsets, the hour that clocks repeat is ordered by the clock.** 01:10 winter time is
  printed before 01:50 summer time.
- **A `tide` band can hide tides.** `|{if high then time}{fill "."}` prints each low as a row of dots.
- **The zones' rules are taken on trust.** Of 19 zones compared with Python's older data for 2024 to
  2039, 16 agreed. Vancouver and Casablanca differ by an hour from late 2026, and Havana does from
  November 2026 to March 2027. Those may be newer rules, which couldn't be confirmed here.
- **`%` keeps the sign of its left side,** which README.md doesn't say. So from 22:30 to 05:00,
  `(next(hour) - hour) % 24` is -17, where a spreadsheet's MOD gives 7.
- **Predictions that are cut short inside the last height are accepted.** A 4.9 that's cut to `4.`
  or `4` is printed as 4.

### What else was tried, with no bug found
- The 16 given cases.
- 4,000 random layouts that nest `previous`, `next`, totals, `where` and shared `let`s, on shuffled
  tides with ties, a harbor, dates, a change of month and a change of the clocks. The 3,969 that
  printed matched a separate model byte for byte, with their headings, marks and footnotes. The rest
  had no tides within the dates, or were refused for a day that was too tall.
- 33 ways to bring a neighbor or a month's total into a page's heading or footnotes.
- Files with a byte-order mark, CR LF, UTF-16, blank rows, repeated columns, decimal commas, stray
  quotes, and odd dates and times. A file given twice over, through a link or a pipe, and the
  program's own output. A full disk.
- Formats, the largest numbers, the deepest nesting, emoji, CJK text, and pages 1 to 4 wide.
- The pocket layout on a century of tides, on pages of up to 10,000 lines and 400 columns: under 1 s.
  A wrapped column heading that lists all its dates took 20 s for ten years on pages of 10,000 lines,
  and under 0.1 s on pages of 66.
