test "blocks of different heights are made up with blank lines" {
  var block = Block.repeating("ab", 2, 1)
  block.add_right(Block.repeating("潮", 2, 2))
  block.add_right(Block.repeating("c", 1, 1))
  block.add_below(Block.blank(5, 1))
  block.widen_to(6)
  expect block.lines == ["ab潮c ", "  潮  ", "      "] and block.width == 6
}
