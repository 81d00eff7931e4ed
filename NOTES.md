# Notes

## Rules that must always hold
1. Every tide that I supplied, and whose new date is within my dates, is printed exactly once, under
   that date, however many fall on its day. No other tide is printed.
2. Tides are printed in time order, whatever order I supplied them in, and a tide's `previous` and
   `next` are its neighbors in that order.
3. A day is never split between columns or pages.
4. A page's heading and footnotes describe only the tides on that page, and every mark on a page has
   its footnote there.
5. A total covers its whole group, even the part that's printed later or on another page.
6. A tide outside my dates is in no group and is no tide's neighbor, but its row is moved and checked
   like any other.
7. Every page has exactly the width and height that I asked for, and nothing is cut off to fit.
8. If anything is wrong, I'm told where, and get no pages at all.
9. A printed tide's moment is exactly its supplied moment plus its kind's time difference, if it has
   one, whatever the zone.
10. No line of my files is lost without a word inside another line's cell or comment.
11. Which tide `first`, `last`, `highest` or `lowest` is about never depends on what I ask of it.
12. A `let` gives the same answer as its formula written out in its place.

## Other rules
### The files and the command line
- A date with no tides isn't printed, and a gap in the predictions isn't reported. Highs and lows
  needn't alternate. A file with no tides at all is refused.
- The refusal of two tides at one moment gives both line numbers, and comes even if their rows agree.
- A supplied time that has seconds is refused.
- A layout can read only the extra columns whose names are ASCII letters, digits and underscores.
- A CR alone in a quoted cell counts as a line break, so it's refused. Apart from LF and CR, nothing
  counts as one in any file, not even U+2028 or a form feed.
- Only a tide's new date has to be in the years 0000 to 9999, and not its date in UTC.
- A harbor's ratios and additions are written as heights are. A height is too large if it's so either
  after the ratio or after the addition.
- A harbor's settings are in lower case, and a zone's name has IANA's own capitals.
- If `--harbor`, `--from` or `--to` is given twice, the last one counts.

### Pages
- Each page takes as many days as fit beside the heading and footnotes that those days bring, and
  fills its columns from left to right. The last page's columns aren't balanced.
- A day that's too tall for a column of the page that it would open refuses the whole booklet, with
  its date. No earlier page is left short to make it fit.
- A month's heading stays in the column of its first day, and its footing in that of its last.
- The `tide` band only has to print something, which needn't show which tide it is.
- Footnotes, and a tide's marks, come in the layout's order. No two footnotes may have the same mark.
- Every line is padded with spaces to the page's width. Width that the columns can't share equally
  is left at the right. Widths count a terminal's cells, so an accent is free and a CJK character
  takes two. A line is refused if its width would change because the parts of an emoji meet, or are
  parted, at the edge of a fill, a margin, a tide or a column.
- A tab, a line break or another control character is refused wherever it would be printed.
- A wrapped line has one space between its words, whatever the layout or a field put there. A word
  that's wider than the line is refused.
- The names of months and weekdays are in English.

### Formulas
- Numbers are exact to 6 decimals. Products, quotients, means and printed numbers are rounded to the
  nearest, with halves away from zero. A number beyond about 9 trillion is refused.
- A total's X is worked out for every tide that passes its `where`. So a number that's too large, or a
  value that's too wide, is refused even for a tide that `first` or `highest` doesn't choose.
- A `let` named `clock`, `offset`, `previous` or `next` hides that word only from the lines below it,
  so `let offset = offset * 60` and `let next = next(time)` work.
- One more `let` adds about one line's work for each tide, however often and wherever it's used. It's
  worked out only where it's needed, so it can't be refused for a tide that never asks for it.
- A layout's formulas and `if` lines can be nested at most 500 deep.
