// The kinds of band, and which values each of them may use.
import ./formula { Formula, Need }
import ./mistake { Problem }
import ./parser { Template }

// What a band is printed for.
pub type Scope = tide | day | month | column | page

pub table Band   | title: Str       | scope: Scope {
  tide           | "tide"           | :tide
  day_heading    | "day heading"    | :day
  day_margin     | "day margin"     | :day
  day_footing    | "day footing"    | :day
  month_heading  | "month heading"  | :month
  month_footing  | "month footing"  | :month
  between_days   | "between days"   | :day
  between_months | "between months" | :month
  column_heading | "column heading" | :column
  column_footing | "column footing" | :column
  page_heading   | "page heading"   | :page
  page_footing   | "page footing"   | :page
  footnote       | "footnote"       | :page
}

// A band's body is a list of steps. Each `line` is a line of the layout, for messages.
pub type Step =
  | print(line: Int, template: Template)
  | wrap(line: Int, text: Formula)
  | choose(List<Arm>)

// One branch of an `if`. The first whose condition holds is taken.
pub data Arm { line: Int, condition: Formula, steps: List<Step> }

// It's printed on each page that has a tide that meets the condition, and those tides get the mark.
// The mark is empty if the footnote has none.
pub data Footnote { line: Int, mark: Text, condition: Formula, steps: List<Step> }

type Access = denied | printing | deciding

// Where a day lands depends on how many lines it has, so that can't depend on where it lands. Its
// bands may print values of the column and the page, but may not choose their lines by them.
table scope_access(scope: Scope, need: Need) -> Access {
  :page         | :page               => :deciding
  :page         | _                   => :denied
  :column       | :column or :page    => :deciding
  :column       | _                   => :denied
  :tide         | :tide or :footnotes => :deciding
  :tide or :day | :day                => :deciding
  _             | :month              => :deciding
  _             | :column or :page    => :printing
  _             | _                   => :denied
}

fn Band.access(self, need: Need) -> Access {
  // A page's own bands can't be given anything but that page.
  claim if @scope == :page and need != :page { result == :denied }

  if self == :month_heading and need == :carrying { :deciding } else { scope_access(@scope, need) }
}

pub fn Band.check_printed(self, text: Formula) {
  // A page's own bands can't use a formula that leaks, or that needs anything but that page.
  claim if succeeds and @scope == :page {
    not text.reach.has_leak() and every need, _ in text.needs { need == :page }
  }

  // A message names the formula's first fault.
  if not (@scope == :page and text.reach.leaks_first()) { @check_needs(text) }
  if @scope == :page { text.reach.check_in_page_band(@title) }
}

fn Band.check_needs(self, text: Formula) {
  for need, cause in text.needs {
    if @access(need) == :denied {
      fail Problem { message: "`{cause}` depends on {need.phrase}, so it can't be in `{@title}`" }
    }
  }
}

// Checks a condition, or a text that's wrapped. Either decides how many lines the band has.
pub fn Band.check_deciding(self, decider: Formula) {
  @check_printed(decider)
  for need, cause in decider.needs {
    if @access(need) != :deciding {
      fail Problem {
        message: "`{cause}` depends on {need.phrase}, so it can't choose the lines of `{@title}`",
      }
    }
  }
}

// Footnotes take room from a page, so whether a tide has one is settled before it lands anywhere.
pub fn check_footnote_condition(condition: Formula) {
  condition.must_be(:truth, "when")
  condition.must_follow_from_tide("after `when`")
  condition.reach.check_after_when()
}
