# A pocket booklet: three columns, with each day's tides beside its date.
# It needs the harbor's name: --set "harbor=Skerry Haven"
width 72
height 40
columns 3
gutter " │ "

let dries = height < 0
let top_of_month = height == month.max(height)

page heading
  |{harbor}{fill}{page.first("{day} {month}")} to {page.last("{day} {month} {year}")}
  |{fill "═"}

month heading
  |{if continued then "{month:.3} (cont.)" else month}{fill}max {month.max(height):.2}
  |{fill "─"}

day margin 5
  |{day:2}
  |{weekday:.3}

tide
  |{if high then "HW" else "LW"} {time} {height:5.2}{marks}

between days
  |

between months
  |

month footing
  |
  |Mean high water {month.mean(height where high):5.2}

footnote "*" when dries
  > Below chart datum on {page.list("{day} {month:.3}" where dries)}.

footnote "†" when top_of_month
  > The highest tide of {page.list(month where top_of_month, " and of ")}.

page footing
  |{fill "═"}
  if page % 2 == 1
    |Heights in meters. Not for navigation.{fill}{page}
  else
    |{page}{fill}Heights in meters. Not for navigation.
  end
