# Each tide with its range, and when the next one comes.
width 34
height 11

let rise = height - previous(height)

page heading
  |Day Time  Height  Range  Next
day margin 4
  |{weekday:.3}
tide
  |{time} {height:6.2} {rise:6.2}  {next(time) otherwise "-"}
month footing
  |{fill "-"}
  |Greatest rise {month.max(rise):.2}
