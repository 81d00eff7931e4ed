// A spot in the booklet where a formula is worked out, and the tides that can be found from it.
import ./formula { Group, Side }
import ./paging { Place }
import ./predictions { Tide }
import ./span { Span }
import ./timetable { Timetable }

// A band that has no single tide is given the first of its group, which it can't see.
pub data Spot { tide: Size, page: Place? = none, column: Place? = none, is_carried: Bool = false }

pub fn Spot.its_page(self) -> Place { @page else panic("the layout's check lets no page in here") }

pub fn Spot.its_column(self) -> Place {
  @column else panic("the layout's check lets no column in here")
}

// Takes and returns a tide's position. It's none beyond either end of the booklet.
pub fn neighbor_of(side: Side, tide: Size, timetable: Timetable) -> Size? {
  require tide < timetable.tides.size
  claim is_neighbor(result, side, timetable.tides[tide], timetable.tides)

  other = if side == :previous { tide - 1 } else { tide + 1 }
  if 0 <= other < timetable.tides.size { other } else { none }
}

// Says that what's found is the nearest in time of the tides on that side, or that there are none.
spec fn is_neighbor(found: Size?, side: Side, tide: Tide, tides: [Tide]) -> Bool {
  at = found else return every other in tides { gap(side, tide, other) <= 0 }
  at < tides.size and gap(side, tide, tides[at]) > 0 and every other in tides {
    not (0 < gap(side, tide, other) < gap(side, tide, tides[at]))
  }
}

// Returns how far the other tide lies to that side, in time.
spec fn gap(side: Side, tide: Tide, other: Tide) -> Int {
  match side {
    :previous => tide.instant() - other.instant()
    :next => other.instant() - tide.instant()
  }
}

pub fn tides_of(group: Group, spot: Spot, timetable: Timetable) -> Span {
  claim is_group(result, group, spot, timetable)

  match group {
    :day => timetable.day_of(spot.tide)
    :month => timetable.month_of(spot.tide)
    :column => timetable.tides_in(spot.its_column().days)
    :page => timetable.tides_in(spot.its_page().days)
    :booklet => Span { start: 0, end: timetable.tides.size }
  }
}

// Says that the tides are all of this spot's day, month, column, page or booklet, and no others.
spec fn is_group(tides: Span, group: Group, spot: Spot, timetable: Timetable) -> Bool {
  match group {
    :day => timetable.is_day_of(tides, spot.tide)
    :month => timetable.is_month_of(tides, spot.tide)
    :column => spot.column is some(column) and timetable.is_tides_in(tides, column.days)
    :page => spot.page is some(page) and timetable.is_tides_in(tides, page.days)
    :booklet => tides.start == 0 and tides.end == timetable.tides.size
  }
}
