// The expressions of the layout language. A Formula can only be built by the functions here, which
// check its types, so that a wrong one is refused even if these predictions never reach it.
import ./mistake { Problem }
import ./number { Number }
import ./operator { Operator }
import ./reach { Reach }
import ./summary { Summary }
import ./typeset { Format }
import ./value { Type, Value }

// This keeps the code that walks a formula well inside the stack.
pub const max_nesting = 500

// The widest run of tides for which a formula has one value. One that depends on a page, a column
// or a carried heading has it for just one spot. These go from narrow to wide.
pub type Extent = spot | tide | day | month | booklet

// What a formula has to be given before it has a value. Each band gives only some of these.
pub table Need | extent: Extent | phrase: Str {
  tide         | :tide          | "a single tide"
  day          | :day           | "a single day"
  month        | :month         | "a single month"
  column       | :spot          | "the column"
  page         | :spot          | "the page"
  footnotes    | :tide          | "a single tide's footnotes"
  carrying     | :spot          | "whether a month's heading was carried"
}

pub table Field | yields: Type | need: Need {
  time          | :text        | :tide
  hour          | :number      | :tide
  minute        | :number      | :tide
  clock         | :text        | :tide
  offset        | :number      | :tide
  height        | :number      | :tide
  kind          | :text        | :tide
  high          | :truth       | :tide
  low           | :truth       | :tide
  date          | :text        | :day
  day           | :number      | :day
  weekday       | :text        | :day
  month         | :text        | :month
  month_number  | :number      | :month
  year          | :number      | :month
  column        | :number      | :column
  page          | :number      | :page
  marks         | :text        | :footnotes
  continued     | :truth       | :carrying
  continues     | :truth       | :column
}

// Layouts had these names for their own use before they were fields, and may still take them.
pub fn Field.may_be_hidden(self) -> Bool { self is :clock | :offset }

// The tides that a total covers.
pub table Group | need: Need? {
  day           | :day
  month         | :month
  column        | :column
  page          | :page
  booklet       | none
}

// A total such as `month.max(height where low)`. Its parts are worked out for each of the group's
// tides, and may depend on nothing else, so its value can be kept by `id` and the group's span.
pub data Total {
  id: Int,
  group: Group,
  summary: Summary,
  subject: Formula,
  filter: Formula,
  separator: Text,  // for `list`
}

pub fn Total.name(self) -> Text { "{@group.name}.{@summary.name}" }

// Which of a tide's two neighbors in the booklet is meant.
pub type Side = previous | next

// A `let`'s formula. Its values are kept by `id`, so that its uses don't each work it out again.
pub data Definition { id: Int, extent: Extent, formula: Formula }

pub type Node =
  | constant(Value)
  | field(Field)
  | extra(column: Size)
  | negation(Formula)
  | binary(Operator, Formula, Formula)
  | choice(condition: Formula, when_true: Formula, when_false: Formula)
  | total(Total)
  | neighbor(Side, Formula)
  | formatted(Formula, Format)
  | joined(List<Formula>)
  | defined(Definition)

// Each need is kept with the name that brought it in, for messages.
pub type Needs = Map<Need, Text>

// Formulas are copied into one another, and for each use of a `let`, so the copies share their
// parts.
pub type Formula {
  pub readonly node: Frozen<Node>,
  pub readonly yields: Type,
  pub readonly needs: Frozen<Needs>,
  pub readonly reach: Frozen<Reach>,
  depth: Int = 0,
}

fn leaf(take node: Node, yields: Type, take needs: Needs = Map()) -> Formula {
  reach = Frozen.of(Reach(node, yields, []))
  Formula { node: Frozen.of(node), yields, needs: Frozen.of(needs), reach }
}

// Builds a formula that needs all that its parts do.
fn branch(take node: Node, yields: Type, parts: [Formula]) -> Formula {
  var needs: Needs = Map(), depth = 0
  for part in parts {
    for need, name in part.needs { _ = needs.get_or_insert(need, name) }
    depth = max(depth, part.depth + 1)
  }

  if depth > max_nesting { fail too_deep() }
  reach = Frozen.of(Reach(node, yields, parts))
  Formula { node: Frozen.of(node), yields, needs: Frozen.of(needs), reach, depth }
}

pub fn too_deep() -> Problem { Problem { message: "this is nested too deeply" } }

pub fn Formula.must_be(self, wanted: Type, user: Str) {
  if @yields != wanted {
    fail Problem { message: "`{user}` takes {wanted.phrase}, and not {@yields.phrase}" }
  }
}

// Checks that the formula has a value for any tide, with no knowledge of the bands or the pages.
pub fn Formula.must_follow_from_tide(self, position: Str) {
  for need, cause in @needs {
    if need is not :tide | :day | :month {
      fail Problem { message: "`{cause}` depends on {need.phrase}, so it can't be {position}" }
    }
  }
}

fn Formula.must_match(self, other: Formula, user: Str) {
  if @yields != other.yields {
    fail Problem { message: "`{user}` can't mix {@yields.phrase} with {other.yields.phrase}" }
  }
}

pub fn of_number(value: Number) -> Formula { leaf(:constant(:number(value)), :number) }
pub fn always() -> Formula { leaf(:constant(:truth(true)), :truth) }
pub fn of_text(value: Str) -> Formula { leaf(:constant(:text(value)), :text) }

pub fn of_field(field: Field) -> Formula {
  var needs: Needs = Map()
  needs[field.need] = field.name
  leaf(:field(field), field.yields, needs)
}

// `column` is a position among the predictions' extra columns.
pub fn of_extra(column: Size, name: Str) -> Formula {
  var needs: Needs = Map()
  needs[:tide] = "tide.{name}"
  leaf(:extra(column), :text, needs)
}

pub fn negation(operand: Formula) -> Formula {
  operand.must_be(:truth, "not")
  branch(:negation(operand), :truth, [operand])
}

pub fn binary(operator: Operator, left: Formula, right: Formula) -> Formula {
  left.must_match(right, operator.symbol)
  match operator.family {
    :logic => left.must_be(:truth, operator.symbol)
    :arithmetic => left.must_be(:number, operator.symbol)
    :order => left.must_be_number_or_text(operator.symbol)
    :fallback | :equality => {}
  }

  yields: Type = if operator.family is :equality | :order { :truth } else { left.yields }
  branch(:binary(operator, left, right), yields, [left, right])
}

fn Formula.must_be_number_or_text(self, user: Str) {
  if @yields == :truth {
    fail Problem { message: "`{user}` takes a number or text, and not a test" }
  }
}

pub fn choice(condition: Formula, when_true: Formula, when_false: Formula?) -> Formula {
  condition.must_be(:truth, "if")
  other = when_false else leaf(:constant(:nothing), when_true.yields)
  when_true.must_match(other, "if")
  branch(:choice(condition, when_true, other), when_true.yields, [condition, when_true, other])
}

pub fn formatted(value: Formula, format: Format) -> Formula {
  if value.yields == :truth {
    fail Problem { message: "a test can't be printed. Choose what to print with `if … then …`" }
  }

  if value.yields == :text and format.align == :zeros {
    fail Problem { message: "only a number can be padded with zeros" }
  }

  if value.yields == :number and format.precision is some(places) and places > Number.places {
    fail Problem { message: "a number has at most {Number.places} decimals" }
  }

  branch(:formatted(value, format), :text, [value])
}

// Each part is a text constant or is formatted.
pub fn joined(parts: [Formula]) -> Formula { branch(:joined(parts), :text, parts) }

pub fn of_neighbor(side: Side, subject: Formula) -> Formula {
  subject.must_follow_from_tide("inside `{side.name}`")

  var needs: Needs = Map()
  needs[:tide] = side.name
  Formula { ..branch(:neighbor(side, subject), subject.yields, [subject]), needs: Frozen.of(needs) }
}

pub fn of_total(total: Total) -> Formula {
  name = total.name()
  total.filter.must_be(:truth, "where")
  match total.summary.takes {
    :truth => total.subject.must_be(:truth, name)
    :number => total.subject.must_be(:number, name)
    :number_or_text => total.subject.must_be_number_or_text(name)
    :anything => {}
  }

  yields = total.summary.gives else total.subject.yields
  inner = branch(:total(total), yields, [total.subject, total.filter])
  inner.must_follow_from_tide("inside `{name}`")

  var needs: Needs = Map()
  if total.group.need is some(need) { needs[need] = name }
  Formula { ..inner, needs: Frozen.of(needs) }
}

// Returns what a name from a `let` or a --set stands for. It has the body's value and depth, and
// its values are kept under `id` if that would save work.
pub fn of_definition(name: Str, body: Formula, id: Int) -> Formula {
  var named = body.known_as(name)
  if body.is_worth_keeping() {
    named.node = Frozen.of(:defined(Definition { id, extent: body.extent(), formula: body }))
  }

  named
}

// Returns the same formula, which messages will know by this name.
fn Formula.known_as(self, name: Str) -> Formula {
  needs = Map.of(@needs.keys(), need => (need, Text(name)))
  Formula { ..self, needs: Frozen.of(needs), reach: Frozen.of(@reach.known_as(name)) }
}

// A lone value has no work to save. Nor has another `let`'s name, and a chain of those has no limit
// that would keep it inside the stack.
fn Formula.is_worth_keeping(self) -> Bool { @depth > 0 and @node is not :defined(_) }

fn Formula.extent(self) -> Extent {
  @needs.keys().map(need => need.extent).min_by(extent => Int(extent)) else :booklet
}
