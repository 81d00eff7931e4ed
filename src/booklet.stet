// Makes a booklet in three passes: it measures each day, shares the days out, and prints the pages.
import ./layout { Layout }
import ./mistake { Mistake }
import ./paging { Day, Grid, Page, TooTall }
import ./press { Press }
import ./timetable { Timetable }

const form_feed = "\u{c}"

pub fn typeset(layout: Layout, timetable: Timetable) -> Text {
  var printer = Press(layout, timetable, :printing), output = ""
  for at, page in plan(layout, timetable) {
    if at > 0 { output.add(form_feed) }
    for line in printer.page(at + 1, page).lines { output.add("{line}\n") }
  }

  output
}

fn plan(layout: Layout, timetable: Timetable) -> List<Page> {
  var ruler = Press(layout, timetable, :measuring), days = List<Day>()
  for day in 0..timetable.days.size {
    first_tide = timetable.days[day].start
    opens_month = first_tide == timetable.month_of(first_tide).start
    days.push(Day {
      opening: ruler.day(day, opens_column: true).height(),
      following: ruler.day(day, opens_column: false).height(),
      starts: if opens_month { layout.month_starts } else { :anywhere },
    })
  }

  grid = Grid { height: layout.height, columns: layout.columns }
  paging.paginate(days, grid, frame => ruler.frame(frame).height()) catch TooTall(e) {
    date = timetable.tides[timetable.days[e.day].start].date
    fail Mistake {
      line: none,
      message: "{date} takes {days[e.day].opening} lines, and doesn't fit in a column even on a "
        + "page of its own. A day is never split, so the page needs a greater `height`",
    }
  }
}
