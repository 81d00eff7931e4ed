// Makes a booklet in three passes: it measures each day, shares the days out, and prints the pages.
import ./block { Block }
import ./layout { Layout }
import ./mistake { Mistake }
import ./paging { Day, Grid, Page, TooTall, days_in }
import ./press { Press }
import ./timetable { Timetable, days_follow_on }
import ./typeset { is_line_of }

const form_feed = "\u{c}"

// The text is all that's kept. The pages that it was made of are only for the proofs.
pub type Booklet { pub readonly text: Text, pub readonly pages: ProofOnly<List<Block>> }
  claim @text.bytes == @pages.map(page => text_of(page.lines)).join(form_feed.bytes)

spec fn text_of(lines: [Text]) -> [u8] { lines.flat_map(line => line.bytes + ['\n']) }

pub fn typeset(layout: Layout, timetable: Timetable) -> Booklet {
  // Whoever reads the pages in order meets every tide once, in order.
  claim if succeeds {
    result.pages.flat_map(page => page.tides) == range_list(0, timetable.tides.size)
  }

  claim if succeeds {
    every page in result.pages { has_size(page, layout) }
  }

  // The pages are numbered from 1, in the order that they're printed.
  claim before Press.page(_, number, _) { number == Press.page.calls.size + 1 }

  planned = plan(layout, timetable)
  var printer = Press(layout, timetable, :printing), text = ""
  spec var pages: [Block] = []
  for at, page in planned {
    invariant pages.size == at and every done in pages { has_size(done, layout) }
    invariant text.bytes == pages.map(done => text_of(done.lines)).join(form_feed.bytes)
    invariant pages.flat_map(done => done.tides)
      == timetable.tides_on(planned[..at].flat_map(done => days_in(done.columns)))

    block = printer.page(at + 1, page)
    if at > 0 { text.add(form_feed) }
    add_lines(edit text, block.lines)
    spec pages = pages + [block]
  }

  proof days_follow_on(timetable, 0, timetable.days.size)
  Booklet { text, pages: proof_only(pages) }
}

spec fn has_size(page: Block, layout: Layout) -> Bool {
  page.lines.size == layout.height and every line in page.lines { is_line_of(line, layout.width) }
}

fn add_lines(edit text: Text, lines: [Text]) {
  claim text.bytes == old text.bytes + text_of(lines)

  for line in lines { text.add("{line}\n") }
}

fn plan(layout: Layout, timetable: Timetable) -> List<Page> {
  var ruler = Press(layout, timetable, :measuring), days = List<Day>()
  for day in 0..timetable.days.size {
    first_tide = timetable.days[day].start
    opens_month = first_tide == timetable.month_of(first_tide).start
    days.push(Day {
      opening: ruler.day(day, opens_column: true).height(),
      following: ruler.day(day, opens_column: false).height(),
      starts: if opens_month { layout.month_starts } else { :anywhere },
    })
  }

  grid = Grid { height: layout.height, columns: layout.columns }
  paging.paginate(days, grid, frame => ruler.frame(frame).height()) catch TooTall(e) {
    date = timetable.tides[timetable.days[e.day].start].date
    fail Mistake {
      line: none,
      message: "{date} takes {days[e.day].opening} lines, and doesn't fit in a column even on a "
        + "page of its own. A day is never split, so the page needs a greater `height`",
    }
  }
}
