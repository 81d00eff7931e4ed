# A card for a day or two, with a column for each.
width 47
height 6
columns 2
gutter " | "

page heading
  |Times are {page.list(clock, " and ")}{fill}Moon: {page.list(tide.moon where tide.moon != "") otherwise "-"}
day heading
  |{weekday} {day} {month}
tide
  |{time} {kind:4} {height:5.2}
