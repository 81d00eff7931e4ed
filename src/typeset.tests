test "a number is rounded with halves away from zero, and never shows as minus zero" {
  numbers: List<Number> = [4.35, -4.35, 4.349, -0.04, 9.96, 100]
  expect numbers.map(number => Format { precision: 1 }.set_number(number))
    == ["4.4", "-4.4", "4.3", "0.0", "10.0", "100.0"]
  expect Format { precision: 0 }.set_number(99.5) == "100"
  expect Format { precision: 6 }.set_number(0.000001) == "0.000001"
  expect Format {}.set_number(100) == "100" and Format {}.set_number(4.50) == "4.5"
}

test "each alignment" {
  expect Align.all.map(align => Format { align, width: 5 }.set_number(-7))
    == ["-7   ", " -7  ", "   -7", "-0007"]
  expect Format { align: :zeros, width: 2 }.set_nothing() == "  "
}

test "widths count cells" {
  expect Format { width: 4, precision: 3 }.set_text("Fe\u{301}vrier") == "Fe\u{301}v "
  expect set_line(["横浜", "é"], ["·"], 7) == "横浜··é"
}

test "fills share the spare room" {
  expect set_line(["ab"], [], 4) == "ab  "
  expect set_line(["", "ab", ""], ["<", ">"], 7) == "<<ab>>>"
  expect set_line(["ab", "cd"], ["."], 4) == "abcd"
}

test "what doesn't fit is refused" {
  expect Format { width: 4, precision: 2 }.set_number(-0.1) fails Problem {
    message: "`-0.10` is 5 wide, but its field has room for 4",
  }

  expect set_line(["ab", "cde"], [" "], 4) fails Problem {
    message: "`abcde` is 5 wide, but the line has room for 4",
  }

  expect set_line(["a\tb"], [], 9) fails Problem {
    message: "the control character U+0009 can't be printed",
  }
}

test "a control character is refused in a wrapped line, even where it could be a break" {
  expect set_paragraph(each("a\nb", "a\tb", "a\u{c}b"), 9) fails Problem { .. }
}

table Word | text: Str  | cells: Int {
  short    | "a"        | 1
  long     | "harbor"   | 6
  accented | "e\u{301}" | 1
  wide     | "横浜"     | 4
}

type Narrow = Int where 1 <= it <= 16

test "a line keeps all of its texts, and is refused only if they're too wide" (
  first: Word,
  others: List<Word>,
  width: Narrow,
) {
  words = [first] + others.first_items(3)
  texts = words.map(word => Text(word.text))
  spare = width - words.sum(word => word.cells)
  line = set_line(texts, List.filled(words.size - 1, Fill("_")), width) catch _ {
    expect spare < 0
    return
  }

  expect line.replace("_", "").trim_end() == texts.join("")
  expect line.count("_") + line.count(" ") == spare
}

test "wrapping keeps every word in order, and is refused only if one is too wide" (
  words: List<Word>,
  width: Narrow,
) {
  text = words.map(word => Text(word.text)).join(" ")
  lines = set_paragraph(text, width) catch _ {
    expect words.any(word => word.cells > width)
    return
  }

  expect lines.map(line => Text(line.trim_end())).join(" ") == text
  expect lines.all(line => unicode.display_width(line) == width)
}
