test "a number is rounded with halves away from zero, and never shows as minus zero" {
  numbers: List<Number> = [4.35, -4.35, 4.349, -0.04, 9.96, 100]
  expect numbers.map(number => Format { precision: 1 }.set_number(number))
    == ["4.4", "-4.4", "4.3", "0.0", "10.0", "100.0"]
  expect Format { precision: 0 }.set_number(99.5) == "100"
  expect Format { precision: 6 }.set_number(0.000001) == "0.000001"
  expect Format {}.set_number(100) == "100" and Format {}.set_number(4.50) == "4.5"
}

test "each alignment" {
  expect Align.all.map(align => Format { align, width: 5 }.set_number(-7))
    == ["-7   ", " -7  ", "   -7", "-0007"]
  expect Format { align: :zeros, width: 2 }.set_nothing() == "  "
}

test "widths count cells" {
  expect Format { width: 4, precision: 3 }.set_text("Fe\u{301}vrier") == "Fe\u{301}v "
  expect set_line(["横浜", "é"], ["·"], 7) == "横浜··é"
}

test "fills share the spare room" {
  expect set_line(["ab"], [], 4) == "ab  "
  expect set_line(["", "ab", ""], ["<", ">"], 7) == "<<ab>>>"
  expect set_line(["ab", "cd"], ["."], 4) == "abcd"
}

test "what doesn't fit is refused" {
  expect Format { width: 4, precision: 2 }.set_number(-0.1) fails Problem {
    message: "`-0.10` is 5 wide, but its field has room for 4",
  }

  expect set_line(["ab", "cde"], [" "], 4) fails Problem {
    message: "`abcde` is 5 wide, but the line has room for 4",
  }

  expect set_line(["a\tb"], [], 9) fails Problem {
    message: "the control character U+0009 can't be printed",
  }
}
