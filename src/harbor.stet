// Turns a standard port's predictions into a nearby harbor's own tides.
import time
import zone { Zone }
import ./mistake { Mistake }
import ./number { Number }
import ./predictions { OffsetMinutes, Tide, minutes_per_day }

pub type Ratio = Number where it > 0

// How the harbor's tides of one kind differ from the port's.
pub data Difference { minutes: OffsetMinutes = 0, ratio: Ratio = 1, add: Number = 0 }

pub data Harbor {
  zone: Zone? = none,
  supplied: OffsetMinutes? = none,  // the UTC offset of rows that have none
  high: Difference = Difference {},
  low: Difference = Difference {},
}

// Returns the harbor's tide for each of the port's, in the same order.
pub fn Harbor.tides(self, port: [Tide]) -> List<Tide> {
  if @zone is not none and @supplied is none and port.any(tide => tide.offset is none) {
    fail Mistake {
      line: none,
      message: "the harbor has a `zone`, but these times have no UTC offset. Give one in the "
        + "harbor's file, as in `supplied Z`",
    }
  }

  check_moments(port, "has a tide at the same time")
  tides = port.map(tide => @tide(tide))
  check_moments(tides, "has a tide at the same time, once the harbor's times are added")
  tides
}

fn check_moments(tides: [Tide], complaint: Str) {
  var lines = Map<Int, Int>()
  for tide in tides {
    if lines.get(tide.instant()) is some(other) {
      fail Mistake { line: tide.line, message: "line {other} {complaint}" }
    }

    lines[tide.instant()] = tide.line
  }
}

fn Harbor.tide(self, port: Tide) -> Tide {
  difference = if port.kind == :high { @high } else { @low }
  var offset = port.offset else @supplied, abbreviation: Text? = none
  instant = Tide { ..port, offset }.instant() + difference.minutes
  if @zone is some(clocks) {
    local = clocks.offset_at(Moment.from_seconds(instant * 60))
    if local.seconds % 60 != 0 {
      fail refusal(port, "a time with seconds, by its zone's clocks")
    }

    offset = OffsetMinutes.of(local.seconds / 60) else panic("no zone is a whole day from UTC")
    abbreviation = local.name
  }

  on_clock = instant + (offset else 0)
  day = time.DayNumber.of(on_clock.floor_div(minutes_per_day))
    else fail refusal(port, "a year outside 0000 to 9999")
  height = difference.height(port.height) else fail refusal(port, "too large a height")
  Tide {
    ..port,
    date: time.Date.from_day_number(day),
    minute: on_clock.floor_mod(minutes_per_day),
    offset,
    abbreviation,
    height,
  }
}

fn Difference.height(self, port: Number) -> Number? {
  (try port.mul(@ratio, :half_up)).checked_add(@add)
}

fn refusal(port: Tide, what: Str) -> Mistake {
  Mistake { line: port.line, message: "at the harbor, this tide would have {what}" }
}
