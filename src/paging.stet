// Decides which days go in which column of which page. It deals only in whole days and their
// heights, so it has no way to split one.
//
// A page's heading and footnotes depend on the days that land on it, and they take room from those
// same days. So each page is tried with the most days that it could hold, then with one fewer, and
// so on. Every try is measured with the frame that exactly those days would get. A column and its
// own frame are settled in the same way.
import ./span { Span }

pub data Grid { height: Size, columns: Size }

// Where a day is allowed to begin.
pub type Start = anywhere | column | page

// A day's height in lines. It includes the month's heading or footing, if that goes with the day.
pub data Day {
  opening: Size,    // at the top of a column
  following: Size,  // below the day before it
  starts: Start = :anywhere,
}

// A page or a column that's being tried or printed. Numbers start from 1.
pub data Place { number: Int, days: Span }

// A frame is the lines of a page or a column that belong to no day, such as its heading.
pub type Frame = of_page(page: Place) | of_column(page: Place, column: Place)

pub data Column { days: Span, frame_height: Size }
pub data Page { days: Span, frame_height: Size, columns: List<Column> }

// This day doesn't fit, even at the top of a new page.
pub data TooTall { day: Size }

pub fn paginate<E>(days: [Day], grid: Grid, measure: fn(Frame) -> Size fails E) -> List<Page> {
  // Whoever reads the columns in order meets every day once, in order.
  claim if succeeds {
    result.flat_map(page => days_in(page.columns)) == range_list(0, days.size)
  }

  claim if succeeds {
    every page in result { is_sound(page, days, grid) }
  }

  // Each frame's height is the one that was measured for that very page or column.
  claim if succeeds {
    every at, page in result { is_measured(page, at + 1) }
  }

  var pages = List<Page>(), start = 0
  while start < days.size {
    // The pages so far hold exactly the days before `start`.
    invariant pages.flat_map(page => days_in(page.columns)) == range_list(0, start)

    page = fill_page(days, grid, pages.size + 1, start, measure) else fail TooTall { day: start }
    start = page.days.end
    pages.push(page)
  }

  pages
}

pub spec fn days_in(columns: [Column]) -> [Int] {
  columns.flat_map(column => range_list(column.days.start, column.days.end))
}

// Says that the days that a page describes are the ones in its columns, and that they fit there.
spec fn is_sound(page: Page, days: [Day], grid: Grid) -> Bool {
  days_in(page.columns) == range_list(page.days.start, page.days.end)
    and page.columns.size <= grid.columns
    and page.days.end <= days.size
    and (every day in page.days.start + 1..page.days.end { days[day].starts != :page })
    and every column in page.columns { fits(column, days, grid.height - page.frame_height) }
}

spec fn fits(column: Column, days: [Day], room: Int) -> Bool {
  column.days.end <= days.size
    and (every day in column.days.start + 1..column.days.end { days[day].starts == :anywhere })
    and column.frame_height
        + days[column.days.start].opening
        + days[column.days.start + 1..column.days.end].sum(day => day.following)
      <= room
}

// Every frame is measured through this, so that the claims can speak of what was measured.
fn measured<E>(frame: Frame, measure: fn(Frame) -> Size fails E) -> Size { measure(frame) }

spec fn is_measured(page: Page, number: Int) -> Bool {
  (any measured(frame, _) returned height {
    frame is :of_page(place)
      and place.number == number
      and place.days == page.days
      and height == page.frame_height
  }) and every at, column in page.columns { is_column_measured(column, at + 1, number, page.days) }
}

spec fn is_column_measured(column: Column, number: Int, page_number: Int, page_days: Span) -> Bool {
  any measured(frame, _) returned height {
    frame is :of_column(page, place)
      and page.number == page_number
      and page.days == page_days
      and place.number == number
      and place.days == column.days
      and height == column.frame_height
  }
}

fn fill_page<E>(
  days: [Day],
  grid: Grid,
  number: Int,
  start: Size,
  measure: fn(Frame) -> Size fails E,
) -> Page? {
  require start < days.size
  claim if succeeds and result is some(filled) {
    filled.days.start == start and is_sound(filled, days, grid) and is_measured(filled, number)
  }

  for end in reverse start + 1..page_reach(days, grid, start) + 1 {
    page = Place { number, days: Span { start, end } }
    frame_height = measured(:of_page(page), measure)
    room = grid.height - frame_height
    if fill_columns(days, page, grid.columns, room, measure) is some(columns) {
      return Page { days: page.days, frame_height, columns }
    }
  }

  none
}

// Returns none unless all of the page's days fit.
fn fill_columns<E>(
  days: [Day],
  page: Place,
  column_count: Size,
  room: Int,
  measure: fn(Frame) -> Size fails E,
) -> List<Column>? {
  require page.days.end <= days.size
  claim if succeeds and result is some(filled) {
    days_in(filled) == range_list(page.days.start, page.days.end)
      and filled.size <= column_count
      and every at, column in filled {
        fits(column, days, room) and is_column_measured(column, at + 1, page.number, page.days)
      }
  }

  var columns = List<Column>(), start = page.days.start
  while start < page.days.end {
    if columns.size == column_count { return none }
    column = try fill_column(days, page, columns.size + 1, start, room, measure)
    start = column.days.end
    columns.push(column)
  }

  columns
}

fn fill_column<E>(
  days: [Day],
  page: Place,
  number: Int,
  start: Size,
  room: Int,
  measure: fn(Frame) -> Size fails E,
) -> Column? {
  require start < page.days.end <= days.size
  claim if succeeds and result is some(filled) {
    filled.days.start == start
      and filled.days.end <= page.days.end
      and fits(filled, days, room)
      and is_column_measured(filled, number, page.number, page.days)
  }

  for end in reverse start + 1..column_reach(days, start, page.days.end, room) + 1 {
    column = Place { number, days: Span { start, end } }
    frame_height = measured(:of_column(page, column), measure)
    if frame_height + height_of(days, column.days) <= room {
      return Column { days: column.days, frame_height }
    }
  }

  none
}

fn height_of(days: [Day], column: Span) -> Int {
  days[column.start].opening + days[column.start + 1..column.end].sum(day => day.following)
}

// Returns a day that the page can't go beyond, however small its frames turn out to be.
fn page_reach(days: [Day], grid: Grid, start: Size) -> Size {
  require start < days.size
  claim result <= days.size and every day in start + 1..result { days[day].starts != :page }

  var end = start
  for _ in 0..grid.columns {
    if end == days.size or (end > start and days[end].starts == :page) { break }
    end = column_reach(days, end, days.size, grid.height)
  }

  end
}

// The same for a column. Its first day counts at its smaller height, so that a later start never
// gives an earlier end, which `page_reach` relies on.
fn column_reach(days: [Day], start: Size, limit: Size, room: Int) -> Size {
  require start <= limit <= days.size
  claim start <= result <= limit
    and every day in start + 1..result { days[day].starts == :anywhere }

  var used = 0
  for at in start..limit {
    day = days[at]
    used += if at == start { min(day.opening, day.following) } else { day.following }
    if used > room or (at > start and days[at].starts != :anywhere) { return at }
  }

  limit
}
