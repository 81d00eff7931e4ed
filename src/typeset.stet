// Sets values in fields, and fields in lines, of an exact width. Nothing is ever cut off to fit:
// what's too wide is refused. A width counts the cells of a fixed-width font, and not bytes.
import unicode
import unicode/wrapping
import ./mistake { Problem }
import ./number { Number }

// No page or field may be larger than this, so a slip of the finger can't use up the memory.
pub const max_measure = 10_000
pub type Measure = Int where 1 <= it <= max_measure

pub type Align = left | center | right | zeros

// What follows the colon in a field such as `{height:>5.2}`.
pub data Format {
  align: Align = :left,
  width: Measure? = none,
  precision: Size? = none,  // a number's decimals, or how many of a text's characters are kept
}

pub fn Format.set_number(self, number: Number) -> Text {
  places = @precision else return @pad(number.text().without_trailing_zeros())
  rounded = number.round(places, :half_up) else fail Problem { message: "a number is too large" }
  digits = rounded.text()
  @pad(digits[..digits.size - (Number.places - places)].trim_suffix("."))
}

pub fn Format.set_text(self, text: Str) -> Text {
  if @precision is some(count) { @pad(unicode.first_graphemes(text, count)) } else { @pad(text) }
}

pub fn Format.set_nothing(self) -> Text { blank(@width else 0) }

fn Format.pad(self, text: Str) -> Text {
  width = @width else return text
  spare = spare_room(text, width, "its field")
  match @align {
    :left => text + blank(spare)
    :center => blank(spare / 2) + text + blank(spare - spare / 2)
    :right => blank(spare) + text
    :zeros => {
      sign = if text.starts_with("-") { "-" } else { "" }
      "{sign}{"0".repeat(spare)}{text.trim_prefix("-")}"
    }
  }
}

pub fn blank(width: Size) -> Text { " ".repeat(width) }

fn spare_room(text: Str, room: Size, holder: Str) -> Size {
  width = width_of(text)
  Size.of(room - width)
    else fail Problem { message: "`{text}` is {width} wide, but {holder} has room for {room}" }
}

// A tab or a line break has no width that a page could rely on, so it's refused.
pub fn width_of(text: Str) -> Size {
  if text.bytes.all(byte => byte is ' '..='~') { return text.size }

  for character in text.chars {
    if character.is_unsafe_to_print() {
      fail Problem { message: "the control character U+{Int(character).hex(4)} can't be printed" }
    }
  }

  unicode.display_width(text)
}

// Widths don't always add up. Two characters may join into one picture where their texts meet, as a
// heart and U+FE0F do, or be parted by a fill. So a finished line is measured again.
pub fn check_width(line: Str, width: Size) {
  found = width_of(line)
  if found != width {
    fail Problem {
      message: "`{line}` is {found} wide and not {width}, since an emoji is made from two texts",
    }
  }
}

// Returns a line of exactly `width`. Each of `fills` is one cell wide, and goes between two of
// `texts`. They share the spare room equally, and the later ones take any that's left over.
pub fn set_line(texts: [Text], fills: [Text], width: Size) -> Text {
  require texts.size == fills.size + 1

  var spare = spare_room(texts.join(""), width, "the line")
  var line: Text = texts[0]
  for at, fill in fills {
    share = spare / (fills.size - at)
    line += fill.repeat(share) + texts[at + 1]
    spare -= share
  }

  line + blank(spare)
}

// Breaks a text at its spaces, and returns lines of exactly `width`.
pub fn set_paragraph(text: Str, width: Size) -> List<Text> {
  _ = width_of(text)
  rows = wrapping.at_spaces(text, F64(width), word => F64(unicode.display_width(word)))
  rows.map(row => set_line([row], [], width))
}

// Joins blocks line by line, and pads each line to `width`. Short blocks end in blank lines.
pub fn side_by_side(
  blocks: [List<Text>],
  block_width: Size,
  gutter: Str,
  width: Size,
) -> List<Text> {
  var height = 0
  for block in blocks { height = max(height, block.size) }

  spare = width - blocks.size * block_width - (blocks.size - 1) * unicode.display_width(gutter)
  List.filled_by(height, row => {
    blocks.map(block => line_or_blank(block, row, block_width)).join(gutter) + blank(spare)
  })
}

fn line_or_blank(block: [Text], row: Size, width: Size) -> Text { block.get(row) else blank(width) }

// Sets a margin to the left of a body. The shorter of the two is made up with blank lines.
pub fn with_margin(
  margin: [Text],
  margin_width: Size,
  body: [Text],
  body_width: Size,
) -> List<Text> {
  List.filled_by(max(margin.size, body.size), row => {
    line_or_blank(margin, row, margin_width) + line_or_blank(body, row, body_width)
  })
}
