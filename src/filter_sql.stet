// Checks a filter, and writes it as SQL that reads nothing but the finding that it's testing.
//
// server/db_query would follow `license` by joining the dependencies to themselves, which takes
// quadratic time whenever Postgres thinks that an organization has few of them.
import error
import filters { Comparison, Filter, Name, Operand, Value }
import sql
import system
import server/db
import server/db_query
import ./access { Dependencies, Reach }
import ./assessment { Status }
import ./findings { Finding, Searchable }
import ./overrides { Decision }
import ./parser

// What a filter may name. Its checks and its SQL both come from these, so they can't disagree.
pub type Field =
  | id
  | project
  | package
  | version
  | expression
  | concluded
  | status
  | override
  | is_smallest
  | is_stale
  | is_compliant

type Column = text(sql.Fragment<Texts>) | int(sql.Fragment<Numbers>) | bool(sql.Fragment<Numbers>)

fn column(field: Field) -> Column {
  from constants

  match field {
    :id => :int("finding.id")
    :project => :text("finding.project")
    :package => :text("finding.package")
    :version => :text("finding.version")
    :expression => :text("finding.expression")
    :concluded => :text("finding.concluded")
    :status => :text("finding.status")
    :override => :text("finding.override")
    :is_smallest => :bool("finding.is_smallest::int")
    :is_stale => :bool("finding.is_stale::int")
    :is_compliant => :bool("finding.is_compliant::int")
  }
}

fn Field.kind(self) -> db_query.Kind {
  match column(self) {
    :text(_) => :text
    :int(_) => :int
    :bool(_) => :bool
  }
}

// What it may name inside `license.any(…)`.
table LicenseField | kind: db_query.Kind {
  id               | :text
  finding_id       | :int
}

// These tables only check a filter, and are never read. So each field is given the same column.
fn table_for(reach: Reach, name: Str) -> db_query.Table {
  from constants

  match name {
    "findings" => db_query.table(
      reach.dependencies(),
      fields: Field.all.map(
        each => db_query.column<Dependencies>("id", each.kind(), named: each.name)
      ),
      rule: filters.everything(),
      relations: [db_query.relation("license", "id", "mentions", "finding_id")],
    )
    "mentions" => db_query.table(
      reach.dependencies(),
      fields: LicenseField.all.map(
        each => db_query.column<Dependencies>("id", each.kind, named: each.name)
      ),
      rule: filters.everything(),
      key: ["finding_id", "id"],
    )
    else => panic("each relation leads to one of these tables")
  }
}

// Each level multiplies the work by the number of a finding's licenses.
const max_nesting = 2

// Each one may be another pass over a finding's licenses.
const max_license_tests = 50

// Reads a filter that a caller wrote. Fails with 400 if it's malformed, or would be too much work.
pub fn parse(text: Str) -> Filter {
  filter = filters.parse(text)
  error.check(
    nesting(filter) <= max_nesting,
    "`license.any` may be nested at most {max_nesting} deep, and `license.id` counts as one.",
  )
  error.check(
    license_tests(filter) <= max_license_tests,
    "A filter may have at most {max_license_tests} `license.any`, and `license.id` counts as one.",
  )
  filter
}

// A request may join two filters and a license, so `parse` counts each filter's by themselves.
const limits = db_query.Limits { max_relations: system.no_limit }

// Fails with 400 if the filter names an unknown field, compares values of different kinds, asks for
// a value that can't exist or is too deep or too large. The rest of this file relies on those
// checks.
pub fn passing(reach: Reach, rows: sql.Rows<Searchable>, filter: Filter) -> sql.Rows<Finding> {
  _ = db_query.build("findings", filter, [], name => table_for(reach, name), limits)
  check_values(filter, 0)

  // `entered.id` is the license that the nearest `license.any(…)` is at, and `outer_id` is that of
  // the one around it.
  """
    select finding.* from {rows} finding
    cross join (select null::text as id, null::text as outer_id) entered
    where {holds(filter, 0)}
    """
}

// The parser reads `license.id = …` as `license.any(id = …)`.
fn nesting(filter: Filter) -> Int {
  match filter {
    :all_of(parts) | :any_of(parts) | :none_of(parts) => parts.map(nesting).max() else 0
    :exists(_, inner) => 1 + nesting(inner)
    :compare(_, _, _) | :one_of(_, _) | :is_null(_) => 0
  }
}

fn license_tests(filter: Filter) -> Int {
  match filter {
    :all_of(parts) | :any_of(parts) | :none_of(parts) => parts.sum(license_tests)
    :exists(_, inner) => 1 + license_tests(inner)
    :compare(_, _, _) | :one_of(_, _) | :is_null(_) => 0
  }
}

// `depth` is how many `license.any(…)` the filter is inside. The parser reads `!=` as `not =`.
fn check_values(filter: Filter, depth: Int) {
  match filter {
    :all_of(parts) | :any_of(parts) | :none_of(parts) => for part in parts {
      check_values(part, depth)
    }
    :exists(_, inner) => check_values(inner, depth + 1)
    :compare(left, :equal, right) => {
      if right is :value(value) { check_value(left, value, depth) }
      if left is :value(value) { check_value(right, value, depth) }
    }
    :one_of(operand, values) => for value in values { check_value(operand, value, depth) }
    :compare(_, _, _) | :is_null(_) => {}
  }
}

// Fails with 400 if the operand is a field that can never have that value.
fn check_value(operand: Operand, value: Value, depth: Int) {
  (:field(name), :text(text)) = (operand, value) else return
  if is_license(operand, depth) and not parser.is_identifier(text) {
    fail impossible(
      text,
      `A license's id is one identifier, with no exception, and never "{value}".`,
    )
  }

  if name.text == "status" and Status.from_name(text) is none {
    fail impossible(text, `A status is allowed, unsatisfiable or invalid, and never "{value}".`)
  }

  if name.text == "override" and Decision.from_name(text) is none {
    fail impossible(text, `An override is accepted or rejected, and never "{value}".`)
  }
}

// An error's own message is logged, so the caller's text goes beside it, for `show_error` in main.
fn impossible(text: Str, sentence: Literal) -> error.Error {
  error.with_sentence(error.bad_request(code: "impossible_value"), sentence, [("value", text)])
}

// It may be null where the filter is false, so it's negated by `is_false`.
type Test = sql.Fragment<Finding>

// `depth` is how many `license.any(…)` the filter is inside.
fn holds(filter: Filter, depth: Int) -> Test {
  // No field decides this one, as in `1 < 2`.
  if filter.matches(Map()) is some(is_true) { return "{is_true}" }

  match filter {
    // allow(may-not-terminate): each round only regroups what's inside the filter.
    :all_of(parts) => none_holds(parts.map(negated), depth)
    :none_of(parts) => none_holds(parts, depth)
    :any_of(parts) => is_false(none_holds(parts, depth))
    :exists(_, inner) => any_license(inner, depth)
    :compare(left, comparison, right) => compare(left, comparison, right, depth)
    :one_of(operand, values) => match side(operand, depth) {
      :text(text) =>
        "{text} = any({values.map(value => text_of(value, is_license(operand, depth)))})"
      :number(number) => "{number} = any({values.map(digits_of)}::numeric[])"
    }
    :is_null(operand) => match side(operand, depth) {
      :text(text) => "{text} is null"
      :number(number) => "{number} is null"
    }
  }
}

// A pass over a finding's licenses costs as much as 50 comparisons, so the parts share one.
fn none_holds(parts: [Filter], depth: Int) -> Test {
  var conditions = List<Test>(), of_licenses = List<Filter>()
  for part in parts.flat_map(alternatives) {
    match part {
      :exists(_, inner) => of_licenses.push(inner)
      :none_of(inner) if inner.size == 1 => conditions.push(holds(inner[0], depth))
      else => conditions.push(is_false(holds(part, depth)))
    }
  }

  if not of_licenses.is_empty() {
    conditions.push(is_false(any_license(:any_of(of_licenses), depth)))
  }

  all(conditions)
}

// The filter holds if any of these does. A statement can be only 130 brackets deep, and this also
// keeps a nested `or` or `not` from adding any.
fn alternatives(filter: Filter) -> List<Filter> {
  // allow(may-not-terminate): each round is on a part of the filter, or on that part's negation.
  match filter {
    :any_of(parts) | :none_of([:none_of(parts)]) => parts.flat_map(alternatives)
    :none_of([:all_of(parts)]) => parts.map(negated).flat_map(alternatives)
    else => [filter]
  }
}

fn negated(filter: Filter) -> Filter { :none_of([filter]) }

fn any_license(inner: Filter, depth: Int) -> Test {
  """
    exists (
      select 1 from (select unnest(finding.licenses) as id, entered.id as outer_id) entered
      where {holds(inner, depth + 1)})
    """
}

fn is_false(condition: Test) -> Test { "({condition}) is not true" }

fn all(conditions: [Test]) -> Test {
  var joined: Test = "true"
  for condition in conditions { joined = "{joined} and {condition}" }
  joined
}

fn compare(left: Operand, comparison: Comparison, right: Operand, depth: Int) -> Test {
  ignores_case = comparison is :contains | :starts_with | :like
    or is_license(left, depth)
    or is_license(right, depth)
  match (side(left, depth, ignores_case), side(right, depth, ignores_case)) {
    (:number(a), :number(b)) => match comparison {
      :equal => "{a} = {b}"
      :less => "{a} < {b}"
      :at_most => "{a} <= {b}"
      :greater => "{a} > {b}"
      :at_least => "{a} >= {b}"
      :contains | :starts_with | :like => panic("only texts are searched")
    }
    (:text(a), :text(b)) => match comparison {
      :equal => "{a} = {b}"
      :less => "{a} collate \"C\" < {b}"
      :at_most => "{a} collate \"C\" <= {b}"
      :greater => "{a} collate \"C\" > {b}"
      :at_least => "{a} collate \"C\" >= {b}"
      :contains => "strpos({a}, {b}) > 0"
      :starts_with => match right {
        // `like` takes a third of the time.
        :value(:text(start)) => "{a} like {pattern_for_start(start)}"
        else => "starts_with({a}, {b})"
      }
      :like => "{a} like {b} escape ''"
    }
    else => panic("both sides are of one kind")
  }
}

fn pattern_for_start(start: Str) -> Text { "{db.escape_like(start.lower_ascii())}%" }

fn folded(text: sql.Fragment<Texts>) -> sql.Fragment<Texts> { "lower({text} collate \"C\")" }

// A statement is checked with every fragment of a type, so each kind of operand has its own.
type Texts {}
type Numbers {}  // A Bool is 0 or 1.
type Side = text(sql.Fragment<Texts>) | number(sql.Fragment<Numbers>)

fn side(operand: Operand, depth: Int, ignores_case: Bool = false) -> Side {
  from constants

  match operand {
    :field(name) => match take field(name, depth) {
      :text(text) =>
        :text(if ignores_case and not is_license(operand, depth) { folded(text) } else { text })
      :number(number) => :number(number)
    }
    :value(:int(number)) => :number("{number}")
    :value(value) if value is :text(_) => :text("{text_of(value, ignores_case)}::text")
    :value(value) => :number("{digits_of(value)}::numeric")
  }
}

fn field(name: Name, depth: Int) -> Side {
  from constants

  if name.levels_up < depth {
    return match LicenseField.from_name(name.text) else unchecked_name() {
      :id => match name.levels_up {
        0 => :text("entered.id")
        1 => :text("entered.outer_id")
        else => panic("`parse` refuses a filter that's nested any deeper")
      }
      :finding_id => :number("finding.id")
    }
  }

  match take column(Field.from_name(name.text) else unchecked_name()) {
    :text(text) => :text(text)
    :int(number) | :bool(number) => :number(number)
  }
}

fn unchecked_name() -> never {
  panic("db_query.build passes only the names that it was given")
}

// Licenses are stored in lower case, so whatever is compared with one has to be folded.
fn is_license(operand: Operand, depth: Int) -> Bool {
  operand is :field(name) and name.text == "id" and name.levels_up < depth
}

fn text_of(value: Value, ignores_case: Bool) -> Text {
  :text(text) = value else panic("a text is only compared with a text")
  if ignores_case { text.lower_ascii() } else { copy text }
}

fn digits_of(value: Value) -> Text {
  match value {
    :int(number) => "{number}"
    :decimal(number) => "{number}"
    :bool(is_true) => if is_true { "1" } else { "0" }
    else => panic("no field can be compared with any other value")
  }
}
