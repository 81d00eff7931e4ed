// Reads text that has fields in braces: a band's printed lines, and quoted text in a formula.
part of parser

const digit_bytes = ascii_set("0123456789")
const line_stops = ascii_set("\{}")
const quoted_stops = ascii_set("\{}\"")

// A printed line. Each fill stretches between two of the texts.
pub data Template { texts: List<Formula>, fills: List<Fill> }

// Reads the rest of the line, which follows its bar.
pub fn Parser.template(edit self) -> Template {
  var texts = List<Formula>(), fills = List<Fill>()
  loop {
    texts.push(@text_until(line_stops) catch TooDeep(_) { fail formula.too_deep() })
    if @input.is_at_end() { return Template { texts, fills } }
    fills.push(@fill())
  }
}

// Reads the rest of a line that's to be wrapped.
pub fn Parser.paragraph(edit self) -> Formula {
  template = @template()
  [text] = template.texts else fail Problem { message: "`fill` can't be in a line that's wrapped" }
  text
}

fn Parser.fill(edit self) -> Fill {
  @demand("\{")
  @demand("fill")
  character: Text = if @is_at_quote() { @literal() } else { " " }
  if character.char_count() != 1 or typeset.width_of(character) != 1 {
    fail Problem { message: "`fill` takes one character of ordinary width" }
  }

  @demand("}")

  // allow(slow-guard): it looks at one character, once, as the layout is read.
  character
}

// Reads what follows an opening quote.
fn Parser.quoted(edit self) -> Formula {
  text = @text_until(quoted_stops)
  if @is_at_fill() { fail Problem { message: "`fill` can't be inside quotes" } }
  if not @input.eat("\"") { fail Problem { message: "a quote isn't closed" } }
  text
}

// Stops at a fill, a closing quote or the end of the line. A doubled stop stands for itself.
fn Parser.text_until(edit self, stops: AsciiSet) -> Formula {
  var parts = List<Formula>()
  loop {
    words = @input.eat_until_one_of(stops)
    if not words.is_empty() { parts.push(formula.of_text(words)) }

    stop = @input.rest.first_bytes(1)
    if not stop.is_empty() and @input.eat(stop.repeat(2)) {
      parts.push(formula.of_text(stop))
    } else if stop == "}" {
      fail Problem { message: "this `}` closes no field. To print one, write `}}`" }
    } else if stop == "\{" and not @is_at_fill() {
      parts.push(@field())
    } else {
      return formula.joined(parts)
    }
  }
}

fn Parser.is_at_fill(self) -> Bool {
  var ahead = copy @input
  ahead.eat("\{") and ahead.eat_keyword("fill", name_bytes)
}

fn Parser.field(edit self) -> Formula {
  @demand("\{")
  value = @operation(1)
  format = if @eat(":") { @format(value.yields == :number) } else { Format {} }
  @demand("}")
  formula.formatted(value, format)
}

fn Parser.format(edit self, is_number: Bool) -> Format {
  align: Align = if @eat("<") {
    :left
  } else if @eat("^") {
    :center
  } else if @eat(">") {
    :right
  } else if @eat("0") {
    :zeros
  } else if is_number {
    :right
  } else {
    :left
  }

  has_width = @input.peek_byte() is some(next) and next.is_digit()
  width: Measure? = if has_width { @measure() } else { none }
  precision: Size? = if @eat(".") { @whole_number(0, max_measure) } else { none }
  Format { align, width, precision }
}

pub fn Parser.measure(edit self) -> Measure { @whole_number(1, max_measure) }

fn Parser.whole_number(edit self, low: Int, high: Int) -> Int {
  var ahead = copy @input
  if ahead.eat_word(digit_bytes).to_int() is some(number) and low <= number <= high {
    @input = ahead
    return number
  }

  fail @expected("a whole number from {low} to {high}")
}
