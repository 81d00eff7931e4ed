// A rectangle of text. A page is put together from blocks, and only by the methods here, none of
// which can drop a line or cut one short.
import ./typeset { blank, is_as_wide }

pub type Block { pub readonly lines: List<Text>, pub readonly width: Size }
  claim every line in @lines { is_as_wide(line, @width) }

// Returns a block with no lines yet.
pub fn Block.new(width: Size) -> Block { Block { lines: [], width } }

pub fn Block.repeating(line: Str, width: Size, height: Size) -> Block {
  proved require is_as_wide(line, width)

  Block { lines: List.filled(height, Text(line)), width }
}

pub fn Block.blank(width: Size, height: Size) -> Block {
  Block.repeating(blank(width), width, height)
}

pub fn Block.height(self) -> Size { @lines.size }

pub fn Block.add_line(edit self, take line: Text) {
  proved require is_as_wide(line, @width)
  claim @lines == old @lines + [old line] and @width == old @width

  @lines.push(line)
}

pub fn Block.add_below(edit self, take lower: Block) {
  proved require lower.width == @width
  claim @lines == old @lines + old lower.lines and @width == old @width

  @lines.append(take lower.lines)
}

// The shorter of the two is made up with blank lines.
pub fn Block.add_right(edit self, right: Block) {
  claim @width == old @width + right.width and @lines.size == max(old @lines.size, right.lines.size)
  claim every row, line in @lines { line.bytes == (old self).row(row) + right.row(row) }

  while @lines.size < right.lines.size { @lines.push(blank(@width)) }
  for row in 0..@lines.size {
    if row < right.lines.size {
      @lines[row].add(right.lines[row])
    } else {
      @lines[row].add(blank(right.width))
    }
  }

  @width += right.width
}

pub spec fn Block.row(self, row: Size) -> [u8] {
  if row < @lines.size { @lines[row].bytes } else { repeated_byte(' ', @width) }
}

// Pads each line on the right.
pub fn Block.widen_to(edit self, width: Size) {
  proved require @width <= width

  if @width < width { @add_right(Block(width - @width)) }
}
