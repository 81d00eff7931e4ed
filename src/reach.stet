// The rule that keeps other pages' tides out of a page's heading, footing and footnotes.
//
// Those bands are given only their page, and its days are whole. But a total or a neighbor can
// still reach further, to a tide's month, to the booklet or to the tide beside it. Here such a
// value is called wider. A page's own tides may be compared with one, as in
// `page.any(height == month.max(height))`, and any other use of it is a leak.
import ./formula { Formula, Need, Node, Side, Total }
import ./mistake { Problem }
import ./value { Type }

// `page.last(next(time))` leaks a value, and `page.any(month.max(height) > 5)` leaks a test.
table LeakKind | phrase: Str {
  value        | "tides that may be on other pages"
  lone_test    | "a test of a month, the booklet or a neighboring tide alone"
}

data Leak {
  kind: LeakKind,
  cause: Text,               // the name that brought it in, for messages
  follows_other_need: Bool,  // something besides the page was needed before it
}

// What a formula's value is about. `height` and `height - month.mean(height)` are a tide's own, and
// `month.mean(height) + 1` and `next(height)` are wider. A test that's wider says nothing of the
// tide itself. A constant is neither, and nor is `year`, which is the same for all of a month's
// tides.
type Topic = neither | own | wider

// All that the rule knows of a formula. It has the first leak of each kind, in the order they came.
pub type Reach { topic: Topic, leaks: List<Leak> = [] }

pub spec fn Reach.has_leak(self) -> Bool { @leaks.size > 0 }

// Says that a leak comes before any need that a page's band can't meet.
pub fn Reach.leaks_first(self) -> Bool {
  claim if result { @has_leak() }

  @leaks.first() is some(leak) and not leak.follows_other_need
}

pub fn Reach.check_in_page_band(self, title: Str) {
  claim fails == @has_leak()

  if @leaks.first() is some(leak) {
    fail Problem {
      message: "`{leak.cause}` depends on {leak.kind.phrase}, so it can't be in `{title}`",
    }
  }
}

// A lone test would put the footnote on pages that have none of the tides that it's about.
pub fn Reach.check_after_when(self) {
  if @cause_of(:lone_test) is some(cause) {
    fail Problem {
      message: "`{cause}` has to be compared with a value of the tide or its day to be after `when`",
    }
  }
}

// `parts` are the formulas that are directly inside the node.
pub fn Reach.new(node: Node, yields: Type, parts: [Formula]) -> Reach {
  match node {
    :field(field) => Reach { topic: if field.need == :month { :neither } else { :own } }
    :extra(_) => Reach { topic: :own }
    :total(total) => of_total(total, yields)
    :neighbor(side, subject) => of_neighbor(side, subject)
    else => of_parts(topic_of_parts(node, parts), yields, parts)
  }
}

// Returns the same reach, with every leak put down to this name.
pub fn Reach.known_as(self, name: Str) -> Reach {
  Reach { topic: @topic, leaks: @leaks.map(leak => Leak { ..leak, cause: name }) }
}

fn of_total(total: Total, yields: Type) -> Reach {
  // A lone test inside one of these is fine, since it only makes a value to compare a tide with.
  if total.group is :month | :booklet {
    leaks = leaks_of(total.name(), total.group.need, value: true, lone_test: yields == :truth)
    return Reach { topic: :wider, leaks }
  }

  subject = total.subject
  value = subject.yields != :truth and subject.reach.has(:value)
  lone_test = subject.reach.has(:lone_test) or total.filter.reach.has(:lone_test)
  Reach {
    topic: if subject.reach.topic == :wider { :wider } else { :own },
    leaks: leaks_of(total.name(), total.group.need, value, lone_test),
  }
}

fn of_neighbor(side: Side, subject: Formula) -> Reach {
  lone_test = subject.yields == :truth or subject.reach.has(:lone_test)
  Reach { topic: :wider, leaks: leaks_of(side.name, :tide, value: true, lone_test) }
}

// Returns those two kinds of leak for a total or a neighbor, whose own need comes before them.
fn leaks_of(cause: Str, own_need: Need?, value: Bool, lone_test: Bool) -> List<Leak> {
  follows_other_need = own_need is some(need) and need != :page
  var leaks = List<Leak>()
  if value { leaks.push(Leak { kind: :value, cause, follows_other_need }) }
  if lone_test {
    leaks.push(Leak { kind: :lone_test, cause, follows_other_need })
  }

  leaks
}

// A formula leaks what its parts do, except that a test can add one leak and stop another.
fn of_parts(topic: Topic, yields: Type, parts: [Formula]) -> Reach {
  var reach = Reach { topic }, has_other_need = false
  for part in parts {
    for leak in part.reach.leaks {
      reach.add(Leak { ..leak, follows_other_need: leak.follows_other_need or has_other_need })
    }

    if part.needs.any((need, _) => need != :page) { has_other_need = true }
  }

  if yields != :truth { return reach }

  if topic == :wider and reach.cause_of(:value) is some(cause) {
    reach.add(Leak { kind: :lone_test, cause, follows_other_need: has_other_need })
  }

  // A test of a tide or a day hands on no wider value, only whether that tide or day passed.
  if parts.any(part => part.needs.has(:tide) or part.needs.has(:day)) {
    reach.leaks.retain(leak => leak.kind != :value)
  }

  reach
}

fn topic_of_parts(node: Node, parts: [Formula]) -> Topic {
  has_wider = parts.any(part => part.reach.topic == :wider)

  // These may hand on a wider value as it is, whatever their other parts are about.
  if has_wider and node is :choice(..) | :binary(:otherwise, _, _) { return :wider }
  if parts.any(part => part.reach.topic == :own) { return :own }
  if has_wider { :wider } else { :neither }
}

fn Reach.has(self, kind: LeakKind) -> Bool { @leaks.any(leak => leak.kind == kind) }

fn Reach.cause_of(self, kind: LeakKind) -> Text? {
  @leaks.first_where(leak => leak.kind == kind)?.cause
}

fn Reach.add(edit self, take leak: Leak) {
  if not @has(leak.kind) { @leaks.push(leak) }
}
