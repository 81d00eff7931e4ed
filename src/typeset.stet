// Sets values in fields, and fields in lines, of an exact width. Nothing is ever cut off to fit:
// what's too wide is refused. A width counts the cells of a fixed-width font, and not bytes.
import unicode
import unicode/wrapping
import ./mistake { Problem }
import ./number { Number, too_large }

// No page or field may be larger than this, so a slip of the finger can't use up the memory.
pub const max_measure = 10_000
pub type Measure = Int where 1 <= it <= max_measure

pub type Align = left | center | right | zeros

// What follows the colon in a field such as `{height:>5.2}`.
pub data Format {
  align: Align = :left,
  width: Measure? = none,
  precision: Size? = none,  // a number's decimals, or how many of a text's characters are kept
}

pub fn Format.set_number(self, number: Number) -> Text {
  places = @precision else return @pad(number.plain_text())
  rounded = number.round(places, :half_up) else fail too_large()
  digits = rounded.text()
  @pad(digits[..digits.size - (Number.places - places)].trim_suffix("."))
}

pub fn Format.set_text(self, text: Str) -> Text {
  if @precision is some(count) { @pad(unicode.first_graphemes(text, count)) } else { @pad(text) }
}

pub fn Format.set_nothing(self) -> Text { blank(@width else 0) }

fn Format.pad(self, text: Str) -> Text {
  width = @width else return text
  spare = spare_room(text, width, "its field")
  match @align {
    :left => text + blank(spare)
    :center => blank(spare / 2) + text + blank(spare - spare / 2)
    :right => blank(spare) + text
    :zeros => {
      sign = if text.starts_with("-") { "-" } else { "" }
      "{sign}{"0".repeat(spare)}{text.trim_prefix("-")}"
    }
  }
}

pub fn blank(width: Size) -> Text {
  claim result.bytes == repeated_byte(' ', width)

  " ".repeat(width)
}

fn spare_room(text: Str, room: Size, holder: Str) -> Size {
  width = width_of(text)
  Size.of(room - width)
    else fail Problem { message: "`{text}` is {width} wide, but {holder} has room for {room}" }
}

// Says that the text is all printable ASCII, in which each byte takes one cell.
fn is_plain(text: Str) -> Bool { text.bytes.all(byte => byte is ' '..='~') }

// This is as much as can be said of a width that stays true when texts are joined. For text that
// isn't plain, there's `check_width`.
pub spec fn is_as_wide(text: [u8], width: Int) -> Bool {
  text.size == width or any byte in text { byte is not ' '..='~' }
}

// Says that the text takes exactly one line, of exactly this width.
pub spec fn is_line_of(text: Str, width: Int) -> Bool {
  is_all_plain = every byte in text.bytes { byte is ' '..='~' }
  not text.has('\n')
    and not text.has('\u{c}')
    and width == if is_all_plain { text.size } else { unicode.display_width(text) }
}

// A tab or a line break has no width that a page could rely on, so it's refused.
pub fn width_of(text: Str) -> Size {
  claim if succeeds { is_line_of(text, result) }

  if is_plain(text) { return text.size }

  for character in text.chars {
    if character.is_unsafe_to_print() {
      fail Problem { message: "the control character U+{Int(character).hex(4)} can't be printed" }
    }
  }

  unicode.display_width(text)
}

// Widths don't always add up. Two characters may join into one picture where their texts meet, as a
// heart and U+FE0F do, or be parted by a fill. So a finished line is measured again.
pub fn check_width(line: Str, width: Size) {
  proved require is_as_wide(line.bytes, width)
  claim if succeeds { is_line_of(line, width) }

  if is_plain(line) { return }

  found = width_of(line)
  if found != width {
    fail Problem {
      message: "`{line}` is {found} wide and not {width}, since an emoji is made from two texts",
    }
  }
}

// One character, one cell wide.
pub type Fill = Text where it.size == 1 or not is_plain(it)

// Returns a line of exactly `width`. Each of `fills` goes between two of `texts`. They share the
// spare room equally, and the later ones take any that's left over.
pub fn set_line(texts: [Text], fills: [Fill], width: Size) -> Text {
  require texts.size == fills.size + 1
  claim if succeeds { is_as_wide(result.bytes, width) }

  var spare = spare_room(texts.join(""), width, "the line")
  var line: Text = texts[0]
  proof join_adds_nothing(texts)
  for at, fill in fills {
    invariant is_as_wide(line.bytes + texts[at + 1..].flat_map(text => text.bytes), width - spare)

    share = spare / (fills.size - at)
    line += fill.repeat(share) + texts[at + 1]
    spare -= share
  }

  line + blank(spare)
}

proof fn join_adds_nothing(texts: [Text]) {
  claim texts.join("").bytes == texts.flat_map(text => text.bytes)

  if texts.size > 0 { join_adds_nothing(texts[..texts.size - 1]) }
}

// Breaks a text at its spaces, and returns lines of exactly `width`.
pub fn set_paragraph(text: Str, width: Size) -> List<Text> {
  claim if succeeds {
    every line in result { is_as_wide(line.bytes, width) }
  }

  _ = width_of(text)
  rows_of(text, width).map(row => set_line([row], [], width))
}

// A word that's too wide has a row to itself.
pub fn rows_of(text: Str, width: Size) -> List<Text> {
  wrapping.at_spaces(text, F64(width), word => F64(unicode.display_width(word)))
}
