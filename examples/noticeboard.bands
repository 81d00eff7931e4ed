# A sheet for each month, in feet, with a row for each day. A day with more than four tides, as at
# a harbor with double high waters, takes another row.
width 70
height 52
month starts page

let feet = height * 3.28084
let range = day.max(feet) - day.min(feet)

page heading
  |{fill}WITHY QUAY{fill}
  |

month heading
  |{month} {year}{if continued then " (continued)"}{fill}Highest: {month.highest("{feet:.1} ft on {weekday} {day}, at {time}")}
  |{fill "="}

between days
  if weekday == "Monday"
    |
  end

day margin 10
  |{weekday:.3} {day:2}{if range > 5 then " S"}

tide across 4
  |{if high then "H" else "L"} {hour:02}{minute:02} {feet:4.1}

column footing
  if continues
    |{fill}This month continues overleaf.
  end

footnote when range > 5
  > S marks a range of over 5 ft. The greatest on this sheet is {page.max(range):.1} ft.
