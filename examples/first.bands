width 41
height 7
columns 2
gutter " | "

page heading
  |Tides{fill "."}{page.first(day)} to {page.last("{day} {month}")}
month heading
  |{month:.3}{if continued then " (cont.)"}{fill}max {month.max(height):.1}
day margin 7
  |{weekday:.3} {day}
tide
  |{time} {height:4.1}{marks}
footnote "*" when height < 0
  > Below chart datum.
page footing
  |{fill}Page {page}
