// Says why a policy allows no way to satisfy an expression.
import ./expression { Expression, Term, holds, mentions }
import ./policy { Policy, is_unsatisfiable, satisfies }

// An expression is multiplied out only if its alternatives times its terms come to no more than
// this, since each pair of choices doubles the alternatives.
const max_expanded_terms = 1_024

// `ruled_out_by` has licenses that the policy lacks, and pairs that it lacks.
pub data RuledOut { alternative: Expression, ruled_out_by: List<Term> }

// Every way to satisfy the expression is among the alternatives, and nothing else is.
pub spec fn covers(reasons: [RuledOut], expression: Expression) -> Bool {
  every granted: List<Term> {
    holds(expression, granted) == any reason in reasons { holds(reason.alternative, granted) }
  }
}

// Only the alternative's own disallowed terms are blamed, and allowing them would be enough.
pub spec fn is_to_blame(blamed: [Term], alternative: Expression, policy: Policy) -> Bool {
  (every term in blamed { mentions(alternative, term) and not policy.allows(term) })
    and every granted: List<Term> {
      if grants_allowed(granted, alternative, policy)
          and every term in blamed { granted.has(term) } {
        holds(alternative, granted)
      }
    }
}

pub spec fn grants_allowed(granted: [Term], expression: Expression, policy: Policy) -> Bool {
  every term: Term {
    if mentions(expression, term) and policy.allows(term) { granted.has(term) }
  }
}

pub fn explain(expression: Expression, policy: Policy) -> List<RuledOut> {
  claim covers(result, expression)
  claim every reason in result { is_to_blame(reason.ruled_out_by, reason.alternative, policy) }
  claim if is_unsatisfiable(expression, policy) {
    every reason in result { not reason.ruled_out_by.is_empty() }
  }

  alternatives(expression).map(alternative => {
    RuledOut { alternative, ruled_out_by: blame(alternative, policy) }
  })
}

fn blame(alternative: Expression, policy: Policy) -> List<Term> {
  claim is_to_blame(result, alternative, policy)
  claim if is_unsatisfiable(alternative, policy) { not result.is_empty() }

  allowed = policy.allowed_terms(alternative)
  found = obstacles(alternative, allowed)
  blamed = Set.of(found).keys()
  prove if found.is_empty() { satisfies(allowed.keys(), alternative, policy) }
  blamed
}

fn alternatives(expression: Expression) -> List<Expression> {
  claim every granted: List<Term> { holds(expression, granted) == any_holds(result, granted) }

  most = max_expanded_terms / expression.terms().size
  multiplied_out(expression, most) else outer_branches(expression)
}

spec fn any_holds(expressions: [Expression], granted: [Term]) -> Bool {
  any each in expressions { holds(each, granted) }
}

// Returns alternatives that have no OR, or none if there would be more than `most`.
fn multiplied_out(expression: Expression, most: Int) -> List<Expression>? {
  claim if result is some(all) {
    every granted: List<Term> { holds(expression, granted) == any_holds(all, granted) }
  }

  match expression {
    :term(_) => [expression]
    :either(left, right) => {
      all = (try multiplied_out(left, most)) + (try multiplied_out(right, most))
      if all.size > most { none } else { all }
    }
    :both(left, right) => {
      (lefts, rights) = (try multiplied_out(left, most), try multiplied_out(right, most))
      if lefts.size * rights.size > most { none } else { each_with_each(lefts, rights) }
    }
  }
}

fn each_with_each(lefts: [Expression], rights: [Expression]) -> List<Expression> {
  claim every granted: List<Term> {
    any_holds(result, granted) == (any_holds(lefts, granted) and any_holds(rights, granted))
  }

  lefts.flat_map(left => rights.map(right => Expression.both(left, right)))
}

fn outer_branches(expression: Expression) -> List<Expression> {
  claim every granted: List<Term> { holds(expression, granted) == any_holds(result, granted) }

  :either(left, right) = expression else return [expression]
  outer_branches(left) + outer_branches(right)
}

// Returns the terms that aren't allowed, from the parts that can't be satisfied.
fn obstacles(expression: Expression, allowed: Set<Term>) -> List<Term> {
  claim every term in result { mentions(expression, term) and not allowed.has(term) }
  claim every granted: List<Term> {
    if (every term in allowed { granted.has(term) })
        and every term in result { granted.has(term) } {
      holds(expression, granted)
    }
  }

  match expression {
    :term(term) => if allowed.has(term) { [] } else { [term] }
    :both(left, right) => obstacles(left, allowed) + obstacles(right, allowed)
    :either(left, right) => {
      (on_left, on_right) = (obstacles(left, allowed), obstacles(right, allowed))
      if on_left.is_empty() or on_right.is_empty() { [] } else { on_left + on_right }
    }
  }
}
