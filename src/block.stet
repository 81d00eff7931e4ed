// A rectangle of text. A page is put together from blocks, and only by the methods here, none of
// which can drop a line or cut one short.
import ./typeset { blank, is_as_wide }

pub type Block {
  pub readonly lines: List<Text>,
  pub readonly width: Size,

  // The positions of the tides that are set in it, in reading order. This is only for the proofs.
  pub readonly tides: ProofOnly<List<Int>> = proof_only([]),
}
  claim every line in @lines { is_as_wide(line, @width) }

// Returns a block with no lines yet.
pub fn Block.new(width: Size) -> Block { Block { lines: [], width } }

pub fn Block.repeating(line: Str, width: Size, height: Size) -> Block {
  proved require is_as_wide(line, width)

  Block { lines: List.filled(height, Text(line)), width }
}

pub fn Block.blank(width: Size, height: Size) -> Block {
  Block.repeating(blank(width), width, height)
}

pub fn Block.height(self) -> Size { @lines.size }

// Records that these lines are what the `tide` band gave for this tide.
pub fn Block.record_tide(edit self, tide: Size) {
  proved require @tides.is_empty()
  claim @tides == [tide] and @lines == old @lines and @width == old @width

  @tides = proof_only([tide])
}

pub fn Block.add_line(edit self, take line: Text) {
  proved require is_as_wide(line, @width)
  claim @lines == old @lines + [old line] and @width == old @width and @tides == old @tides

  @lines.push(line)
}

pub fn Block.add_below(edit self, take lower: Block) {
  proved require lower.width == @width
  claim @lines == old @lines + old lower.lines and @width == old @width
  claim @tides == old @tides + old lower.tides

  @tides = proof_only(@tides + lower.tides)
  @lines.append(take lower.lines)
}

// The shorter of the two is made up with blank lines.
pub fn Block.add_right(edit self, right: Block) {
  claim @width == old @width + right.width and @lines.size == max(old @lines.size, right.lines.size)
  claim every row, line in @lines { line.bytes == (old self).row(row) + right.row(row) }
  claim @tides == old @tides + right.tides

  while @lines.size < right.lines.size { @lines.push(blank(@width)) }
  for row in 0..@lines.size {
    if row < right.lines.size {
      @lines[row].add(right.lines[row])
    } else {
      @lines[row].add(blank(right.width))
    }
  }

  @width += right.width
  @tides = proof_only(@tides + right.tides)
}

pub spec fn Block.row(self, row: Size) -> [u8] {
  if row < @lines.size { @lines[row].bytes } else { repeated_byte(' ', @width) }
}

// Pads each line on the right.
pub fn Block.widen_to(edit self, width: Size) {
  proved require @width <= width
  claim @width == width and @lines.size == old @lines.size and @tides == old @tides
  claim every row, line in @lines {
    line.bytes == (old self).row(row) + repeated_byte(' ', width - old @width)
  }

  if @width < width { @add_right(Block(width - @width)) }
}
