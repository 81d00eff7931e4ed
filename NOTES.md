# Notes

## Open questions
- **What should happen to a day that's taller than a column?** The spec wants every tide printed,
  however many fall on its day, and no day split. Both can't hold for such a day, so the whole
  booklet is refused, with the date, and the editor makes the page taller or the bands shorter.
- **Is a repeated row one tide or a mistake?** Two rows for the same moment are refused, with both
  line numbers, even if they agree. Nothing is merged or dropped.

## Rules that must always hold
1. Every tide that I supplied is printed exactly once, however many fall on its day.
2. Tides are printed in time order, whatever order I supplied them in.
3. A day is never split between columns or pages.
4. A page's heading and footnotes describe only the tides on that page, and every mark on a page has
   its footnote there.
5. A total covers its whole group, even the part that's printed later or on another page.
6. Every page has exactly the width and height that I asked for, and nothing is cut off to fit.
7. If anything is wrong, I'm told where, and get no pages at all.
