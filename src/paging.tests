fn plain_days(heights: [Size]) -> List<Day> {
  heights.map(height => Day { opening: height, following: height })
}

// Returns how many days are in each column, as in "2 1 / 3" for two pages.
fn shape(pages: [Page]) -> Text {
  pages.map(page => page.columns.map(c => "{c.days.end - c.days.start}").join(" ")).join(" / ")
}

test "columns are filled in turn, and an exact fit is taken" {
  pages = paginate(plain_days([4, 4, 4, 5, 3, 1]), Grid { height: 8, columns: 2 }, _ => 0)
  expect shape(pages) == "2 1 / 2 1"
}

test "a footnote that a late day brings can push that day off the page" {
  // Day 3 would fit, but its footnote would shorten both columns.
  pages = paginate(plain_days([2, 2, 2, 2]), Grid { height: 4, columns: 2 }, frame => {
    if frame is :of_page(page) and page.days.has(3) { 1 } else { 0 }
  })

  expect shape(pages) == "2 1 / 1"
  expect pages.map(page => page.frame_height) == [0, 1]
}

test "a day that's too tall is named" {
  expect paginate(plain_days([4, 9, 4]), Grid { height: 8, columns: 2 }, _ => 0) fails TooTall {
    day: 1,
  }
}

type Few = Int where 0 <= it <= 4
type Height = Int where 1 <= it <= 14
type Columns = Int where 1 <= it <= 3

data Sample { opening: Few, following: Few, starts: Start, page_frame: Few, column_frame: Few }

// A frame's height jumps about with its last day and its number, so more days may need less room.
fn frame_height(samples: [Sample], frame: Frame) -> Size {
  match frame {
    :of_page(page) => samples[page.days.end - 1].page_frame + page.number % 2
    :of_column(page, column) =>
      samples[column.days.end - 1].column_frame / 2 + (column.number + page.days.end) % 2
  }
}

// Returns the end of the longest column that fits, or `start` if none does.
fn model_column(samples: [Sample], page: Place, number: Int, start: Size, room: Int) -> Size {
  var best = start, used = 0
  for last in start..page.days.end {
    if last > start and samples[last].starts != :anywhere { break }
    used += if last == start { samples[last].opening } else { samples[last].following }
    column = Place { number, days: Span { start, end: last + 1 } }
    if used + frame_height(samples, :of_column(page, column)) <= room { best = last + 1 }
  }

  best
}

// Tries every possible end for each page, and keeps the last that fits.
fn model(samples: [Sample], grid: Grid) -> Text {
  var pages = List<Text>(), start = 0
  while start < samples.size {
    var best = start, best_shape = ""
    for last in start..samples.size {
      if last > start and samples[last].starts == :page { break }
      page = Place { number: pages.size + 1, days: Span { start, end: last + 1 } }
      room = grid.height - frame_height(samples, :of_page(page))
      var at = start, counts = List<Text>()
      for number in 1..=grid.columns {
        end = model_column(samples, page, number, at, room)
        if end == at { break }
        counts.push("{end - at}")
        at = end
      }

      if at == last + 1 {
        best = at
        best_shape = counts.join(" ")
      }
    }

    if best == start { return "day {start} is too tall" }
    pages.push(best_shape)
    start = best
  }

  pages.join(" / ")
}

test "each page takes as many days as a search of every choice finds" (
  samples: List<Sample>,
  height: Height,
  columns: Columns,
  has_breaks: Bool,
) {
  chosen = samples.map(s => Sample { ..s, starts: if has_breaks { s.starts } else { :anywhere } })
  days = chosen.map(s => Day { opening: s.opening, following: s.following, starts: s.starts })
  grid = Grid { height, columns }
  found = shape(paginate(days, grid, frame => frame_height(chosen, frame))) catch TooTall(e) {
    "day {e.day} is too tall"
  }

  expect found == model(chosen, grid)
}

type Rows = Int where 1 <= it <= 4

// `heading` is carried to the top of a column, and `gap` goes between two days.
data Spacing { rows: Rows, heading: Few, gap: Few }

// A day has a line at least. So a column that's tried with more than a day, a heading and a gap too
// many is wasted work, and the waste would grow with the page.
test "however tall the page, it's tried with only a few more days than fit" (
  first: Spacing,
  others: List<Spacing>,
  columns: Columns,
) {
  pattern = [first] + others
  days = List.filled_by(600, at => {
    spacing = pattern[at % pattern.size]
    Day { opening: spacing.heading + spacing.rows, following: spacing.gap + spacing.rows }
  })

  var page_tries = 0, column_tries = 0
  pages = paginate(days, Grid { height: 200, columns }, frame => {
    if frame is :of_page(_) { page_tries += 1 } else { column_tries += 1 }
    0
  })

  expect page_tries <= pages.size * columns * 12
  expect column_tries <= page_tries * columns * 12
}
