// Regroups a filter, without changing what it finds.
//
// A pass over a finding's licenses costs as much as 50 comparisons, so a list of licenses gets just
// one. And a statement can be only 130 brackets deep, so whatever needn't be nested is flattened.
import filters { Comparison, Filter, Operand, Value }

pub type Grouped =
  | constant(Bool)
  | all(List<Grouped>)
  | negated(Grouped)
  | any_license(Grouped)
  | compare(Operand, Comparison, Operand)
  | one_of(Operand, List<Value>)
  | is_null(Operand)

pub fn regroup(filter: Filter) -> Grouped {
  // No field decides this one, as in `1 < 2`.
  if filter.matches(Map()) is some(is_true) { return :constant(is_true) }

  match filter {
    // allow(may-not-terminate): each demand is on a part of the filter.
    :all_of(_) | :none_of(_) => meeting(demands(filter, true))

    // An `or` is written as "they aren't all false", since that's how its parts can share a pass.
    :any_of(_) => :negated(meeting(demands(filter, false)))
    :exists(_, inner) => :any_license(regroup(inner))
    :compare(left, comparison, right) => :compare(left, comparison, right)
    :one_of(operand, values) => :one_of(operand, values)
    :is_null(operand) => :is_null(operand)
  }
}

data Demand { part: Filter, is_true: Bool }

// What each of the filter's parts has to be, for the filter to be true, or to be false. If there's
// more than one way, the only demand is on the filter itself.
fn demands(filter: Filter, is_true: Bool) -> List<Demand> {
  match filter {
    :all_of(parts) if is_true => parts.flat_map(part => demands(part, true))
    :any_of(parts) if not is_true => parts.flat_map(part => demands(part, false))
    :none_of(parts) if is_true => parts.flat_map(part => demands(part, false))
    :none_of([only]) => demands(only, true)
    else => [Demand { part: filter, is_true }]
  }
}

// To say that no license is A and that none is B is to say that none is A or B, which takes one
// pass.
fn meeting(all: [Demand]) -> Grouped {
  var conditions = List<Grouped>(), unwanted = List<Filter>()
  for demand in all {
    if demand.is_true {
      conditions.push(regroup(demand.part))
    } else if demand.part is :exists(_, inner) {
      unwanted.push(inner)
    } else {
      conditions.push(:negated(regroup(demand.part)))
    }
  }

  if not unwanted.is_empty() {
    conditions.push(:negated(:any_license(regroup(:any_of(unwanted)))))
  }

  :all(conditions)
}
