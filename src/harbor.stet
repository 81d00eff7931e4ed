// Turns a standard port's predictions into a nearby harbor's own tides.
import time
import zone { Zone }
import ./clock { OffsetMinutes, minutes_per_day }
import ./mistake { Mistake }
import ./number { Number }
import ./predictions { Tide }

pub type Ratio = Number where it > 0

// How the harbor's tides of one kind differ from the port's.
pub data Difference { minutes: OffsetMinutes = 0, ratio: Ratio = 1, add: Number = 0 }

pub data Harbor {
  zone: Zone? = none,
  supplied: OffsetMinutes? = none,  // the UTC offset of rows that have none
  high: Difference = Difference {},
  low: Difference = Difference {},
}

// Returns the harbor's tide for each of the port's, in the same order.
pub fn Harbor.tides(self, port: [Tide]) -> List<Tide> {
  claim if succeeds {
    result.size == port.size and every at in 0..port.size { @turns(port[at], result[at]) }
  }

  // A repeated moment isn't hidden by moving its tides apart, and no offset is ever guessed.
  claim if succeeds { has_distinct_moments(port) }
  claim if succeeds and @zone is not none and @supplied is none {
    every tide in port { tide.offset is not none }
  }

  if @zone is not none and @supplied is none and port.any(tide => tide.offset is none) {
    fail Mistake {
      line: none,
      message: "the harbor has a `zone`, but these times have no UTC offset. Give one in the "
        + "harbor's file, as in `supplied Z`",
    }
  }

  check_moments(port, "has a tide at the same time")
  tides = port.map(tide => @tide(tide))
  check_moments(tides, "has a tide at the same time, once the harbor's times are added")
  tides
}

spec fn Harbor.turns(self, port: Tide, tide: Tide) -> Bool {
  difference = match port.kind {
    :high => @high
    :low => @low
  }

  moment_of(tide, none) == moment_of(port, @supplied) + difference.minutes
    and @has_clocks_of(port, tide)
    and is_rounded(
      tide.height.units - difference.add.units,
      port.height.units * difference.ratio.units,
    )
    and tide.kind == port.kind
    and tide.extras == port.extras
    and tide.line == port.line
}

// Returns the minutes since 1970 that a tide's date, time and offset stand for.
spec fn moment_of(tide: Tide, assumed: OffsetMinutes?) -> Int {
  Int(tide.date.day_number()) * 24 * 60 + tide.minute - ((tide.offset else assumed) else 0)
}

// Says that the tide is told by the zone's clocks at its own moment, or else by the port's.
spec fn Harbor.has_clocks_of(self, port: Tide, tide: Tide) -> Bool {
  clocks =
    @zone else return tide.offset == (port.offset else @supplied) and tide.abbreviation is none
  local = clocks.offset_at(Moment.from_seconds(tide.instant() * 60))
  tide.offset is some(minutes) and minutes * 60 == local.seconds and tide.abbreviation == local.name
}

// Says that a number of millionths is the nearest to a product of two, with halves away from zero.
spec fn is_rounded(millionths: Int, product: Int) -> Bool {
  error = millionths * 1_000_000 - product
  if product < 0 { -500_000 <= error < 500_000 } else { -500_000 < error <= 500_000 }
}

spec fn has_distinct_moments(tides: [Tide]) -> Bool {
  every later in 0..tides.size {
    every earlier in 0..later { tides[earlier].instant() != tides[later].instant() }
  }
}

fn check_moments(tides: [Tide], complaint: Str) {
  claim succeeds == has_distinct_moments(tides)

  var lines = Map<Int, Int>()
  for at, tide in tides {
    invariant every moment, _ in lines {
      any earlier in 0..at { tides[earlier].instant() == moment }
    }

    if lines.get(tide.instant()) is some(other) {
      fail Mistake { line: tide.line, message: "line {other} {complaint}" }
    }

    lines[tide.instant()] = tide.line
  }
}

fn Harbor.tide(self, port: Tide) -> Tide {
  claim if succeeds { @turns(port, result) }

  difference = if port.kind == :high { @high } else { @low }
  var offset = port.offset else @supplied, abbreviation: Text? = none
  instant = Tide { ..port, offset }.instant() + difference.minutes
  if @zone is some(clocks) {
    local = clocks.offset_at(Moment.from_seconds(instant * 60))
    if local.seconds % 60 != 0 {
      fail refusal(port, "a time with seconds, by its zone's clocks")
    }

    offset = OffsetMinutes.of(local.seconds / 60) else panic("no zone is a whole day from UTC")
    abbreviation = local.name
  }

  on_clock = instant + (offset else 0)
  day = time.DayNumber.of(on_clock.floor_div(minutes_per_day))
    else fail refusal(port, "a year outside 0000 to 9999")
  height = difference.height(port.height) else fail refusal(port, "too large a height")
  Tide {
    ..port,
    date: time.Date.from_day_number(day),
    minute: on_clock.floor_mod(minutes_per_day),
    offset,
    abbreviation,
    height,
  }
}

fn Difference.height(self, port: Number) -> Number? {
  (try port.mul(@ratio, :half_up)).checked_add(@add)
}

fn refusal(port: Tide, what: Str) -> Mistake {
  Mistake { line: port.line, message: "at the harbor, this tide would have {what}" }
}
