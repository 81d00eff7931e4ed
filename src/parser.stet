// Reads the formulas on one line of a layout.
part template

import scan
import ./formula { Field, Formula, Group, Side, Total }
import ./mistake { Problem }
import ./number { Number, digit_limits }
import ./operator { Operator }
import ./summary { Summary }
import ./typeset { Align, Fill, Format, Measure, max_measure }

const name_bytes = ascii_set_where(c => c is 'a'..='z' | 'A'..='Z' | '0'..='9' | '_')
const number_bytes = ascii_set("0123456789.")

const keywords: [Str; 11] = [
  "if", "then", "else", "not", "and", "or", "otherwise", "where", "fill", "tide", "booklet",
]

// One Parser reads every line of a layout, and remembers the names that earlier lines defined.
pub type Parser {
  input: scan.Scanner = scan.new(""),
  names: Map<Text, Formula> = Map(),
  extra_columns: List<Text>,
  total_count: Int = 0,
}

pub fn Parser.new(extra_columns: [Text] = []) -> Parser { Parser { extra_columns } }

pub fn Parser.begin(edit self, line: Str) {
  from line

  @input = scan.new(line, scan.Comments { line: "#" })
}

// Consumes a word or a symbol if it comes next.
pub fn Parser.eat(edit self, token: Str) -> Bool {
  if token[0].is_letter() { @input.eat_keyword(token, name_bytes) } else { @input.eat_token(token) }
}

// Consumes all of the words, or none of them.
pub fn Parser.eat_phrase(edit self, phrase: Str) -> Bool {
  var ahead = copy @input
  for word in phrase.words() {
    if not ahead.eat_keyword(word, name_bytes) { return false }
  }

  @input = ahead
  true
}

pub fn Parser.demand(edit self, token: Str) {
  if not @eat(token) { fail @expected("`{token}`") }
}

pub fn Parser.is_finished(edit self) -> Bool { @input.skip_to_token() is none }

pub fn Parser.is_at_quote(edit self) -> Bool { @input.skip_to_token() is some('"') }

pub fn Parser.finish(edit self) {
  if not @is_finished() { fail @expected("the end of the line") }
}

pub fn Parser.expected(self, what: Str) -> Problem {
  found = if @input.rest.words().first() is some(word) { "`{word}`" } else { "the end of the line" }
  Problem { message: "expected {what}, but found {found}" }
}

// Reads `NAME = FORMULA`.
pub fn Parser.definition(edit self) {
  name: Text = @input.eat_word(name_bytes)
  if name.is_empty() { fail @expected("a name") }
  @demand("=")
  value = @formula()
  @define(name, value)
}

pub fn Parser.define(edit self, name: Str, value: Formula) {
  if not (name.get(0) is some(first)
      and first.is_letter()
      and name.bytes.all(b => name_bytes.has(b))) {
    fail Problem { message: "`{name}` should be a letter, and then letters, digits or underscores" }
  }

  is_reserved = Field.from_name(name) is some(field) and not field.may_be_hidden()
  if @names.has(name) or keywords.has(name) or is_reserved {
    fail Problem { message: "the name `{name}` is already taken" }
  }

  @names[name] = formula.of_definition(name, value, id: @names.size)
}

pub fn Parser.formula(edit self) -> Formula {
  @operation(1) catch TooDeep(_) { fail formula.too_deep() }
}

// Reads operands joined by operators of this level or higher, which group to the left.
fn Parser.operation(edit self, level: Int) -> Formula {
  max_depth formula.max_nesting

  var left = @operand()
  while @eat_operator(level) is some(operator) {
    left = formula.binary(operator, left, @operation(operator.level + 1))
  }

  left
}

fn Parser.eat_operator(edit self, level: Int) -> Operator? {
  for operator in Operator.all {
    if operator.level >= level and @eat(operator.symbol) { return operator }
  }

  none
}

fn Parser.operand(edit self) -> Formula {
  if @eat("if") { return @choice() }
  if @eat("not") { return formula.negation(@operation(Operator.equal.level)) }
  if @eat("-") {
    return formula.binary(:minus, formula.of_number(0), @operation(Operator.times.level + 1))
  }

  if @eat("(") {
    inner = @operation(1)
    @demand(")")
    return inner
  }

  if @eat("\"") { return @quoted() }
  if @input.skip_to_token() is some(next) and next.is_digit() { return @number() }
  @named()
}

fn Parser.choice(edit self) -> Formula {
  condition = @operation(1)
  @demand("then")
  when_true = @operation(1)
  when_false: Formula? = if @eat("else") { @operation(1) } else { none }
  formula.choice(condition, when_true, when_false)
}

fn Parser.number(edit self) -> Formula {
  digits = @input.eat_while(number_bytes)
  value = Number.read(digits)
    else fail Problem { message: "`{digits}` should be a number with {digit_limits}" }

  formula.of_number(value)
}

// Reads a quoted text that has no fields, exactly as it's written.
pub fn Parser.literal(edit self) -> Text {
  @demand("\"")
  text: Text = @input.eat_until('"')
  if not @input.eat("\"") { fail Problem { message: "a quote isn't closed" } }
  text
}

fn Parser.named(edit self) -> Formula {
  name = @input.eat_word(name_bytes)
  if name.is_empty() { fail @expected("a value") }
  if Group.from_name(name) is some(group) and @input.eat(".") { return @total(group) }

  if name == "tide" and @input.eat(".") { return @extra() }
  if @names.get(name) is some(defined) { return defined }
  if Side.from_name(name) is some(side) and @eat("(") { return @neighbor(side) }

  field = Field.from_name(name) else fail Problem { message: "nothing is named `{name}`" }
  formula.of_field(field)
}

fn Parser.extra(edit self) -> Formula {
  name = @input.eat_while(name_bytes).lower_ascii()
  column = @extra_columns.find(name)
    else fail Problem { message: "the predictions have no extra column named `{name}`" }
  formula.of_extra(column, name)
}

// Reads what follows the opening parenthesis.
fn Parser.neighbor(edit self, side: Side) -> Formula {
  subject = @operation(1)
  @demand(")")
  formula.of_neighbor(side, subject)
}

fn Parser.is_past_subject(self) -> Bool {
  var ahead = copy @input
  ahead.eat_token(")") or ahead.eat_keyword("where", name_bytes)
}

// Reads what follows the dot, as in `list(day where height < 0, " and ")`.
fn Parser.total(edit self, group: Group) -> Formula {
  name = @input.eat_while(name_bytes)
  summary = Summary.from_name(name) else {
    names = Summary.all.map(known => known.name).join(", ")
    fail Problem { message: "no total is named `{name}`. There are {names}" }
  }

  @demand("(")
  counts_all = summary == :count and @is_past_subject()
  subject = if counts_all { formula.always() } else { @operation(1) }
  filter = if @eat("where") { @operation(1) } else { formula.always() }
  separator: Text = if summary == :list and @eat(",") { @literal() } else { ", " }
  @demand(")")

  @total_count += 1
  formula.of_total(Total { id: @total_count, group, summary, subject, filter, separator })
}
