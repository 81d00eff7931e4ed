fn template_of(line: Str) -> Template {
  var reader = Parser()
  reader.begin(line)
  reader.template()
}

test "a printed line is split at its fills" {
  template = template_of(`"a" # {time}{fill}b{ fill "─" }`)
  expect template.fills == [" ", "─"] and template.texts.size == 3
  expect template.texts.map(text => text.needs.keys()) == [[:tide], [], []]
}

test "a fill is one cell wide" {
  expect template_of("\{fill \"{each("", "ab", "横")}\"}") fails Problem {
    message: "`fill` takes one character of ordinary width",
  }
}

test "deep nesting in a printed line is refused" {
  expect template_of(`{"`.repeat(100_000)) fails Problem { message: "this is nested too deeply" }
}
