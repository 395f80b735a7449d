// src/selection.tests checks that a regrouped filter finds the right findings.

fn passes_in(grouped: Grouped) -> Int {
  match grouped {
    :all(parts) => parts.sum(passes_in)
    :negated(inner) => passes_in(inner)
    :any_license(inner) => 1 + passes_in(inner)
    :constant(_) | :compare(_, _, _) | :one_of(_, _) | :is_null(_) => 0
  }
}

// How many times a filter goes over a finding's licenses.
fn passes(text: Str) -> Int { passes_in(regroup(filters.parse(text))) }

test "a list of licenses takes one pass, whether it finds them or leaves them out" {
  expect passes("license.id = 'A' or (is_stale or license.id = 'B')") == 1
  expect passes("not license.id = 'A' and (is_stale and not license.id = 'B')") == 1
}

test "two licenses that are both needed take a pass each" {
  expect passes("license.id = 'A' and license.id = 'B'") == 2
}
