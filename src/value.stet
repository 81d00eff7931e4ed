// The values that a layout's formulas can have, and their types.
import ./number { Number }
import ./typeset { Format }

pub table Type | phrase: Str {
  number       | "a number"
  text         | "text"
  truth        | "a test"
}

// A value of any type may be nothing, as the lowest low water is on a day that has none.
pub type Value = number(Number) | text(Text) | truth(Bool) | nothing

pub fn whole(number: Int) -> Value { :number(Number(number)) }

pub fn Value.as_number(self) -> Number {
  :number(number) = self else panic("the formula's types were checked")
  number
}

// Returns the value as it's printed when no format is given.
pub fn Value.plain_text(take self) -> Text {
  match take self {
    :number(number) => number.plain_text()
    :text(text) => text
    :nothing => ""
    :truth(_) => panic("the formula's check lets no test be printed")
  }
}

pub fn Value.formatted(self, format: Format) -> Value {
  :text(match self {
    :number(number) => format.set_number(number)
    :text(text) => format.set_text(text)
    :nothing => format.set_nothing()
    :truth(_) => panic("the formula's check lets no test be printed")
  })
}

// Takes two numbers or two texts.
pub fn is_below(a: Value, b: Value) -> Bool {
  if a is :text(x) and b is :text(y) { x < y } else { a.as_number() < b.as_number() }
}
