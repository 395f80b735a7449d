// Refuses a filter that's mistaken, or would be too much work.
import error
import filters { Filter, Operand, Value }
import system
import server/db_query
import ./access { Dependencies, Reach }
import ./assessment { Status }
import ./filter_fields { Field, LicenseField }
import ./overrides { Decision }
import ./parser

// Each level multiplies the work by the number of a finding's licenses.
const max_nesting = 2

// Each one may be another pass over a finding's licenses.
const max_license_tests = 50

// Reads a filter that a caller wrote. Fails with 400 if it's malformed, or would be too much work.
pub fn parse(text: Str) -> Filter {
  filter = filters.parse(text)
  error.check(
    nesting(filter) <= max_nesting,
    "`license.any` may be nested at most {max_nesting} deep, and `license.id` counts as one.",
  )
  error.check(
    license_tests(filter) <= max_license_tests,
    "A filter may have at most {max_license_tests} `license.any`, and `license.id` counts as one.",
  )
  filter
}

// The parser reads `license.id = …` as `license.any(id = …)`.
fn nesting(filter: Filter) -> Int {
  match filter {
    :all_of(parts) | :any_of(parts) | :none_of(parts) => parts.map(nesting).max() else 0
    :exists(_, inner) => 1 + nesting(inner)
    :compare(_, _, _) | :one_of(_, _) | :is_null(_) => 0
  }
}

fn license_tests(filter: Filter) -> Int {
  match filter {
    :all_of(parts) | :any_of(parts) | :none_of(parts) => parts.sum(license_tests)
    :exists(_, inner) => 1 + license_tests(inner)
    :compare(_, _, _) | :one_of(_, _) | :is_null(_) => 0
  }
}

// A request may join two filters and a license, so `parse` counts each filter's by themselves.
const limits = db_query.Limits { max_relations: system.no_limit }

// A filter that has passed `validate`.
pub type ValidFilter { pub readonly filter: Filter }

// Fails with 400 if the filter names an unknown field, compares values of different kinds, asks for
// a value that can't exist or is too deep or too large.
pub fn validate(reach: Reach, take filter: Filter) -> ValidFilter {
  _ = db_query.build("findings", filter, [], name => table_for(reach, name), limits)
  check_values(filter, 0)
  ValidFilter { filter }
}

// These tables only check a filter, and are never read. So each field is given the same column.
fn table_for(reach: Reach, name: Str) -> db_query.Table {
  from constants

  match name {
    "findings" => db_query.table(
      reach.dependencies(),
      fields: Field.all.map(
        each => db_query.column<Dependencies>("id", each.kind, named: each.name)
      ),
      rule: filters.everything(),
      relations: [db_query.relation("license", "id", "mentions", "finding_id")],
    )
    "mentions" => db_query.table(
      reach.dependencies(),
      fields: LicenseField.all.map(
        each => db_query.column<Dependencies>("id", each.kind, named: each.name)
      ),
      rule: filters.everything(),
      key: ["finding_id", "id"],
    )
    else => panic("each relation leads to one of these tables")
  }
}

// `depth` is how many `license.any(…)` the filter is inside. The parser reads `!=` as `not =`.
fn check_values(filter: Filter, depth: Int) {
  match filter {
    :all_of(parts) | :any_of(parts) | :none_of(parts) => for part in parts {
      check_values(part, depth)
    }
    :exists(_, inner) => check_values(inner, depth + 1)
    :compare(left, :equal, right) => {
      if right is :value(value) { check_value(left, value, depth) }
      if left is :value(value) { check_value(right, value, depth) }
    }
    :one_of(operand, values) => for value in values { check_value(operand, value, depth) }
    :compare(_, _, _) | :is_null(_) => {}
  }
}

// Fails with 400 if the operand is a field that can never have that value.
fn check_value(operand: Operand, value: Value, depth: Int) {
  :text(text) = value else return
  named = filter_fields.meaning(operand, depth) else return
  match named {
    :license(_) if not parser.is_identifier(text) => fail impossible(
      text,
      `A license's id is one identifier, with no exception, and never "{value}".`,
    )
    :field(:status) if Status.from_name(text) is none =>
      fail impossible(text, `A status is allowed, unsatisfiable or invalid, and never "{value}".`)
    :field(:override) if Decision.from_name(text) is none =>
      fail impossible(text, `An override is accepted or rejected, and never "{value}".`)
    else => {}
  }
}

// An error's own message is logged, so the caller's text goes beside it, for `show_error` in main.
fn impossible(text: Str, sentence: Literal) -> error.Error {
  error.with_sentence(error.bad_request(code: "impossible_value"), sentence, [("value", text)])
}
