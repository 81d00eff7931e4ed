# Notes

## Open questions
- **What should happen to a day that's taller than a column?** The spec wants every tide printed,
  however many fall on its day, and no day split. Both can't hold for such a day, so the whole
  booklet is refused, with the date, and the editor makes the page taller or the bands shorter.
- **Is a repeated row one tide or a mistake?** Two rows for the same moment are refused, with both
  line numbers, even if they agree. Nothing is merged or dropped.
- **May a page's heading or footnotes compare its tides with those of other pages?** "The highest
  tide of the month" describes a tide on the page, but depends on the rest, so such comparisons are
  allowed. A test of the month or the booklet alone is refused. An editor can still word a
  comparison so that it tells of other pages, and only banning them all would stop that.
- **Should an earlier page be left short to make a tall day fit?** Pages are filled in turn. So a
  day is refused if it's too tall for the page that it would open, even where the next page has a
  shorter heading or footing. The alternative is to go back and end the earlier pages sooner.
- **Must the `tide` band show which tide it is?** It only has to print something. So
  `|{if high then time}{fill "."}` gives a row of dots for each low water, and isn't refused. The
  alternative is to insist on the tide's time.
- **Should an empty cell in an extra column be nothing?** It's a text with no characters, so
  `page.list(tide.moon)` can print ", full" unless it has `where tide.moon != ""`. As nothing, it
  would be left out of totals, but `tide.moon == ""` would never hold.

## Rules that must always hold
1. Every tide that I supplied is printed exactly once, however many fall on its day.
2. Tides are printed in time order, whatever order I supplied them in.
3. A day is never split between columns or pages.
4. A page's heading and footnotes describe only the tides on that page, and every mark on a page has
   its footnote there.
5. A total covers its whole group, even the part that's printed later or on another page.
6. Every page has exactly the width and height that I asked for, and nothing is cut off to fit.
7. If anything is wrong, I'm told where, and get no pages at all.

## Other rules
- Each page takes as many days as fit beside the heading and footnotes that those days bring, and
  fills its columns from left to right. The last page's columns aren't balanced.
- A month's heading stays in the column of its first day, and its footing in that of its last.
- A date with no tides isn't printed, and a gap in the predictions isn't reported. Highs and lows
  needn't alternate. A file with no tides at all is refused.
- If UTC offsets put a tide after one that has a later date, the predictions are refused, since a day
  would have to be split. So is a time that has seconds.
- Numbers are exact to 6 decimals. Products, quotients, means and printed numbers are rounded to the
  nearest, with halves away from zero. A number beyond about 9 trillion is refused.
- Every line is padded with spaces to the page's width. Width that the columns can't share equally
  is left at the right. Widths count a terminal's cells, so an accent is free and a CJK character
  takes two. A line is refused if its width would change because the parts of an emoji meet, or are
  parted, at the edge of a fill, a margin, a tide or a column.
- A tab, a line break or another control character is refused wherever it would be printed.
- A wrapped line has one space between its words, whatever the layout or a field put there. A word
  that's wider than the line is refused.
- A column of the predictions that has no name is ignored. A layout can read only those whose names
  are ASCII letters, digits and underscores.
- Footnotes, and a tide's marks, come in the layout's order. No two footnotes may have the same mark.
- The names of months and weekdays are in English.
- A layout's formulas and `if` lines can be nested at most 500 deep.
