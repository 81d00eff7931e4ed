// Reads a layout: the page's size, named formulas and the bands.
import ./band { Arm, Band, Footnote, Step, check_footnote_condition }
import ./formula
import ./mistake { Mistake, Problem }
import ./paging { Start }
import ./parser { Parser }
import ./text_file
import ./typeset { Measure, is_as_wide }

pub type Layout {
  pub readonly width: Measure,
  pub readonly height: Measure,
  pub readonly columns: Measure,
  pub readonly gutter: Text,
  pub readonly gutter_width: Size,
  pub readonly column_width: Measure,
  pub readonly margin_width: Size,  // of `day margin`, or 0 if there is none
  pub readonly tides_across: Measure,
  pub readonly tide_width: Measure,
  pub readonly month_starts: Start,
  pub readonly bands: Map<Band, List<Step>>,  // all but the footnotes
  pub readonly footnotes: List<Footnote>,
}
  claim is_as_wide(@gutter.bytes, @gutter_width)

  // The columns fit across the page, and the tides across a column.
  claim @columns * @column_width + (@columns - 1) * @gutter_width <= @width
  claim @margin_width + @tides_across * @tide_width <= @column_width

// Returns how wide each of the band's lines is.
pub fn Layout.width_of(self, band: Band) -> Size {
  match band {
    :tide => @tide_width
    :day_margin => @margin_width
    else => if band.scope == :page { @width } else { @column_width }
  }
}

// What the layout has said so far.
data Draft {
  width: Measure? = none,
  height: Measure? = none,
  columns: Measure? = none,
  gutter: Text? = none,
  margin_width: Size = 0,
  tides_across: Measure = 1,
  month_starts: Start? = none,
  bands: Map<Band, List<Step>> = Map(),
  footnotes: List<Footnote> = [],
}

// The parser is on line number `line`, which is never blank or a comment.
type Reader { lines: List<Str>, line: Int = 0, parser: Parser, draft: Draft = Draft {} }

// What a layout can name besides its own formulas, so that several harbors can share it.
pub data Given {
  texts: List<(Text, Text)> = [],  // each name and its text, from the command line
  extra_columns: List<Text> = [],
}

pub fn read(text: Str, given: Given = Given {}) -> Layout {
  var reader = Reader { lines: text_file.lines(text), parser: Parser(given.extra_columns) }
  for (name, value) in given.texts {
    reader.parser.define(name, formula.of_text(value)) catch problem {
      fail Mistake { line: none, message: "in --set, {problem.message}" }
    }
  }

  reader.statements() catch e {
    match e {
      Problem(problem) => fail problem.at(reader.line)
      TooDeep(_) => fail formula.too_deep().at(reader.line)
      Mistake(mistake) => fail mistake
    }
  }

  reader.draft.finished()
}

fn Draft.finished(self) -> Layout {
  width = @width else fail missing("the page's `width`")
  height = @height else fail missing("the page's `height`")
  if not @bands.has(:tide) { fail missing("a `tide` band") }

  columns = @columns else 1
  gutter = @gutter else "  "
  gutter_width = typeset.width_of(gutter) catch _ { panic("the gutter was checked as it was read") }
  column_width = Measure.of((width - gutter_width * (columns - 1)) / columns) else fail Mistake {
    line: none,
    message: "a width of {width} has no room for {columns} columns and their gutters",
  }

  tide_width = Measure.of((column_width - @margin_width) / @tides_across) else fail Mistake {
    line: none,
    message: "a column that's {column_width} wide has no room for a margin of {@margin_width} "
      + "and {@tides_across.with_noun("tide", "tides")} across",
  }

  month_starts = @month_starts else :anywhere
  Layout {
    width,
    height,
    columns,
    gutter,
    gutter_width,
    column_width,
    margin_width: @margin_width,
    tides_across: @tides_across,
    tide_width,
    month_starts,
    bands: @bands,
    footnotes: @footnotes,
  }
}

fn missing(what: Str) -> Mistake {
  Mistake { line: none, message: "the layout doesn't give {what}" }
}

fn Reader.is_at_end(self) -> Bool { @line > @lines.size }

// Checks that nothing is left on this line, and moves to the next that says something.
fn Reader.advance(edit self) {
  @parser.finish()
  loop {
    @line += 1
    @parser.begin(if @is_at_end() { "" } else { @lines[@line - 1] })
    if @is_at_end() or not @parser.is_finished() { return }
  }
}

fn Reader.statements(edit self) {
  @advance()
  while not @is_at_end() {
    match @eat_band_title() {
      some(:footnote) => @footnote()
      some(band) => @band(band)
      none => {
        @setting()
        @advance()
      }
    }
  }
}

fn Reader.setting(edit self) {
  if @parser.eat("let") {
    @parser.definition()
  } else if @parser.eat("width") {
    set_once(edit @draft.width, @parser.measure(), "width")
  } else if @parser.eat("height") {
    set_once(edit @draft.height, @parser.measure(), "height")
  } else if @parser.eat("columns") {
    set_once(edit @draft.columns, @parser.measure(), "columns")
  } else if @parser.eat("gutter") {
    gutter = @parser.literal()
    _ = typeset.width_of(gutter)
    set_once(edit @draft.gutter, gutter, "gutter")
  } else if @parser.eat_phrase("month starts") {
    start = Start.all.first_where(choice => @parser.eat(choice.name))
      else fail @parser.expected("`anywhere`, `column` or `page`")
    set_once(edit @draft.month_starts, start, "month starts")
  } else {
    fail @parser.expected("a setting, a `let` or the name of a band")
  }
}

fn set_once<T>(edit setting: T?, take value: T, name: Str) {
  if setting is not none { fail given_twice(name) }
  setting = value
}

fn given_twice(name: Str) -> Problem { Problem { message: "`{name}` is given twice" } }

fn Reader.eat_band_title(edit self) -> Band? {
  for band in Band.all {
    if @parser.eat_phrase(band.title) { return band }
  }

  none
}

fn Reader.band(edit self, band: Band) {
  if @draft.bands.has(band) { fail given_twice(band.title) }
  if band == :day_margin { @draft.margin_width = @parser.measure() }
  if band == :tide and @parser.eat("across") { @draft.tides_across = @parser.measure() }
  @advance()
  steps = @steps(band)
  @draft.bands[band] = steps
}

// Reads what follows the word, as in `footnote "*" when height < 0`.
fn Reader.footnote(edit self) {
  line = @line
  mark: Text = if @parser.is_at_quote() { @parser.literal() } else { "" }
  _ = typeset.width_of(mark)
  if not mark.is_empty() and @draft.footnotes.any(other => other.mark == mark) {
    fail given_twice(mark)
  }

  @parser.demand("when")
  condition = @parser.formula()
  check_footnote_condition(condition)
  @advance()
  steps = @steps(:footnote)
  @draft.footnotes.push(Footnote { line, mark, condition, steps })
}

// Reads up to the first line that's neither printed nor an `if`.
fn Reader.steps(edit self, band: Band) -> List<Step> {
  max_depth formula.max_nesting

  var steps = List<Step>()
  loop {
    if @parser.eat("|") {
      template = @parser.template()
      for text in template.texts { band.check_printed(text) }
      steps.push(:print(@line, template))
    } else if @parser.eat(">") {
      text = @parser.paragraph()
      band.check_deciding(text)
      steps.push(:wrap(@line, text))
    } else if @parser.eat("if") {
      steps.push(:choose(@arms(band)))
    } else {
      return steps
    }

    @advance()
  }
}

// Reads from just after an `if` to just after its `end`.
fn Reader.arms(edit self, band: Band) -> List<Arm> {
  opening_line = @line
  var arms = List<Arm>(), has_condition = true
  loop {
    line = @line
    condition = if has_condition { @parser.formula() } else { formula.always() }
    condition.must_be(:truth, "if")
    band.check_deciding(condition)
    @advance()
    arms.push(Arm { line, condition, steps: @steps(band) })

    if @parser.eat("end") { return arms }
    if @is_at_end() {
      fail Mistake { line: opening_line, message: "this `if` has no `end`" }
    }

    if not (has_condition and @parser.eat("else")) {
      fail @parser.expected("an `end` for the `if` on line {opening_line}")
    }

    has_condition = @parser.eat("if")
  }
}
