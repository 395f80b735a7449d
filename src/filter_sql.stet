// Writes a filter as SQL that reads nothing but the finding that it's testing.
//
// server/db_query would follow `license` by joining the dependencies to themselves, which takes
// quadratic time whenever Postgres thinks that an organization has few of them.
import filters { Comparison, Operand, Value }
import sql
import server/db
import ./filter_checks { ValidFilter }
import ./filter_fields { Field, meaning }
import ./filter_groups { Grouped }
import ./findings { Finding, Searchable }

pub fn passing(rows: sql.Rows<Searchable>, valid: ValidFilter) -> sql.Rows<Finding> {
  // `entered.id` is the license that the nearest `license.any(…)` is at, and `outer_id` is that of
  // the one around it.
  """
    select finding.* from {rows} finding
    cross join (select null::text as id, null::text as outer_id) entered
    where {holds(filter_groups.regroup(valid.filter), 0)}
    """
}

// It may be null where the filter is false, so SQL's `not` can't negate it.
type Test = sql.Fragment<Finding>

// `depth` is how many `license.any(…)` the filter is inside.
fn holds(filter: Grouped, depth: Int) -> Test {
  match filter {
    :constant(is_true) => "{is_true}"
    :all(parts) => {
      var joined: Test = "true"
      for part in parts { joined = "{joined} and {holds(part, depth)}" }
      joined
    }
    :negated(inner) => "({holds(inner, depth)}) is not true"
    :any_license(inner) => """
      exists (
        select 1 from (select unnest(finding.licenses) as id, entered.id as outer_id) entered
        where {holds(inner, depth + 1)})
      """
    :compare(left, comparison, right) => compare(left, comparison, right, depth)
    :one_of(operand, values) => match side(operand, depth) {
      :text(text) =>
        "{text} = any({values.map(value => text_of(value, is_license(operand, depth)))})"
      :number(number) => "{number} = any({values.map(digits_of)}::numeric[])"
    }
    :is_null(operand) => match side(operand, depth) {
      :text(text) => "{text} is null"
      :number(number) => "{number} is null"
    }
  }
}

fn compare(left: Operand, comparison: Comparison, right: Operand, depth: Int) -> Test {
  ignores_case = comparison is :contains | :starts_with | :like
    or is_license(left, depth)
    or is_license(right, depth)
  match (side(left, depth, ignores_case), side(right, depth, ignores_case)) {
    (:number(a), :number(b)) => match comparison {
      :equal => "{a} = {b}"
      :less => "{a} < {b}"
      :at_most => "{a} <= {b}"
      :greater => "{a} > {b}"
      :at_least => "{a} >= {b}"
      :contains | :starts_with | :like => panic("only texts are searched")
    }
    (:text(a), :text(b)) => match comparison {
      :equal => "{a} = {b}"
      :less => "{a} collate \"C\" < {b}"
      :at_most => "{a} collate \"C\" <= {b}"
      :greater => "{a} collate \"C\" > {b}"
      :at_least => "{a} collate \"C\" >= {b}"
      :contains => "strpos({a}, {b}) > 0"
      :starts_with => match right {
        // `like` takes a third of the time.
        :value(:text(start)) => "{a} like {pattern_for_start(start)}"
        else => "starts_with({a}, {b})"
      }
      :like => "{a} like {b} escape ''"
    }
    else => panic("both sides are of one kind")
  }
}

fn pattern_for_start(start: Str) -> Text { "{db.escape_like(start.lower_ascii())}%" }

fn folded(text: sql.Fragment<Texts>) -> sql.Fragment<Texts> { "lower({text} collate \"C\")" }

// A statement is checked with every fragment of a type, so each kind of operand has its own.
type Texts {}
type Numbers {}  // A Bool is 0 or 1.
type Side = text(sql.Fragment<Texts>) | number(sql.Fragment<Numbers>)

fn side(operand: Operand, depth: Int, ignores_case: Bool = false) -> Side {
  from constants

  match operand {
    :field(_) => match meaning(operand, depth) else panic("a valid filter has only known names") {
      :license(0) => :text("entered.id")
      :license(1) => :text("entered.outer_id")
      :license(_) => panic("`filter_checks.parse` refuses a filter that's nested any deeper")
      :field(field) => match take column(field) {
        :text(text) => :text(if ignores_case { folded(text) } else { text })
        :number(number) => :number(number)
      }
    }
    :value(:int(number)) => :number("{number}")
    :value(value) if value is :text(_) => :text("{text_of(value, ignores_case)}::text")
    :value(value) => :number("{digits_of(value)}::numeric")
  }
}

fn column(field: Field) -> Side {
  from constants
  claim (result is :text(_)) == (field.kind == :text)

  match field {
    :id => :number("finding.id")
    :project => :text("finding.project")
    :package => :text("finding.package")
    :version => :text("finding.version")
    :expression => :text("finding.expression")
    :concluded => :text("finding.concluded")
    :status => :text("finding.status")
    :override => :text("finding.override")
    :is_smallest => :number("finding.is_smallest::int")
    :is_stale => :number("finding.is_stale::int")
    :is_compliant => :number("finding.is_compliant::int")
  }
}

// Licenses are stored in lower case, so whatever is compared with one has to be folded.
fn is_license(operand: Operand, depth: Int) -> Bool { meaning(operand, depth) is some(:license(_)) }

fn text_of(value: Value, ignores_case: Bool) -> Text {
  :text(text) = value else panic("a text is only compared with a text")
  if ignores_case { text.lower_ascii() } else { copy text }
}

fn digits_of(value: Value) -> Text {
  match value {
    :int(number) => "{number}"
    :decimal(number) => "{number}"
    :bool(is_true) => if is_true { "1" } else { "0" }
    else => panic("no field can be compared with any other value")
  }
}
