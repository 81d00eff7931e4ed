// Times of day and UTC offsets, in whole minutes, and how they're written.
import time

pub const minutes_per_day = 24 * 60

pub type MinuteOfDay = Int where 0 <= it < minutes_per_day
pub type OffsetMinutes = Int where -minutes_per_day < it < minutes_per_day

// Returns HH:MM.
pub fn clock_text(minute: MinuteOfDay) -> Text {
  "{(minute / 60).zero_pad(2)}:{(minute % 60).zero_pad(2)}"
}

// Reads HH:MM, and its UTC offset if one follows.
pub fn parse_time(text: [u8]) -> (MinuteOfDay, OffsetMinutes?)? {
  minute = try parse_clock(try text.slice(0, 5))
  suffix = text[5..]
  if suffix.is_empty() { return (minute, none) }
  (minute, try parse_offset(suffix))
}

// Reads Z, +HH:MM or -HH:MM.
pub fn parse_offset(text: [u8]) -> OffsetMinutes? {
  if text == "Z".bytes { 0 } else { parse_signed_clock(text) }
}

// Reads +HH:MM or -HH:MM.
pub fn parse_signed_clock(text: [u8]) -> OffsetMinutes? {
  sign = try text.first()
  distance = try parse_clock(text[1..])
  match sign {
    '+' => distance
    '-' => -distance
    else => none
  }
}

// Reads exactly HH:MM. A time with seconds is refused, since it would have to be rounded.
fn parse_clock(text: [u8]) -> MinuteOfDay? {
  if text.size != 5 { return none }
  clock = try time.TimeOfDay.parse(text)
  Int(clock.hour) * 60 + clock.minute
}
