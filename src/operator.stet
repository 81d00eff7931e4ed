// The operators that go between two formulas, and the comparisons and arithmetic that they do.
import ./number { Number, too_large }
import ./value { Value, is_below }

pub type Family = fallback | logic | equality | order | arithmetic

// A higher level binds more tightly. A symbol comes before any shorter one that it begins with.
pub table Operator | symbol: Str | level: Int | family: Family {
  otherwise        | "otherwise" | 1          | :fallback
  either           | "or"        | 2          | :logic
  both             | "and"       | 3          | :logic
  equal            | "=="        | 4          | :equality
  unequal          | "!="        | 4          | :equality
  at_most          | "<="        | 4          | :order
  at_least         | ">="        | 4          | :order
  below            | "<"         | 4          | :order
  above            | ">"         | 4          | :order
  plus             | "+"         | 5          | :arithmetic
  minus            | "-"         | 5          | :arithmetic
  times            | "*"         | 6          | :arithmetic
  over             | "/"         | 6          | :arithmetic
  remainder        | "%"         | 6          | :arithmetic
}

// A value that's nothing fails every comparison.
pub fn Operator.compare(self, a: Value, b: Value) -> Bool {
  if a is :nothing or b is :nothing { return false }
  match self {
    :equal => a == b
    :unequal => a != b
    :below => is_below(a, b)
    :above => is_below(b, a)
    :at_most => not is_below(b, a)
    :at_least => not is_below(a, b)
    else => panic("only a comparison comes here")
  }
}

// The answer is nothing if either side is, or for a division by zero.
pub fn Operator.calculate(self, left: Value, right: Value) -> Value {
  if left is :nothing or right is :nothing { return :nothing }
  a = left.as_number()
  b = right.as_number()
  if b == 0 and self is :over | :remainder { return :nothing }

  answer: Number? = match self {
    :plus => a.checked_add(b)
    :minus => a.checked_sub(b)
    :times => a.mul(b, :half_up)
    :over => Number.from_ratio(a.units, b.units, :half_up)
    :remainder => Number.units(Int(i128(a.units) % b.units))
    else => panic("only arithmetic comes here")
  }

  :number(answer else fail too_large())
}
