// Says why a policy allows no way to satisfy an expression.
import ./expression { Expression, Term, holds, mentions, term_count }
import ./policy { Policy, is_unsatisfiable, satisfies }

// An expression is multiplied out only if its alternatives times its terms come to no more than
// this, since each pair of choices doubles the alternatives.
const max_expanded_terms = 1_024

// `ruled_out_by` has licenses that the policy lacks, and pairs that it lacks.
pub data RuledOut { alternative: Expression, ruled_out_by: List<Term> }

// Every way to satisfy the expression is among the alternatives, and nothing else is.
pub spec fn covers(reasons: [RuledOut], expression: Expression) -> Bool {
  every granted: List<Term> {
    holds(expression, granted) == any reason in reasons { holds(reason.alternative, granted) }
  }
}

// Whether `way` is what's left of the expression once one side of each OR has been picked.
pub spec fn is_way(way: Expression, expression: Expression) -> Bool {
  match expression {
    :term(_) => way == expression
    :both(left, right) => way is :both(a, b) and is_way(a, left) and is_way(b, right)
    :either(left, right) => is_way(way, left) or is_way(way, right)
  }
}

pub spec fn way_count(expression: Expression) -> Int {
  claim result >= 1

  match expression {
    :term(_) => 1
    :both(left, right) => way_count(left) * way_count(right)
    :either(left, right) => way_count(left) + way_count(right)
  }
}

// Whether `branch` is one of those that the outermost OR joins, or the whole if there's no such OR.
pub spec fn is_branch(branch: Expression, expression: Expression) -> Bool {
  :either(left, right) = expression else return branch == expression
  is_branch(branch, left) or is_branch(branch, right)
}

// The limit is the one in README.md. It's written out, so that the code's can't drift from it.
pub spec fn is_alternative(alternative: Expression, expression: Expression) -> Bool {
  if way_count(expression) * term_count(expression) <= 1_024 {
    is_way(alternative, expression)
  } else {
    is_branch(alternative, expression)
  }
}

// Each alternative is named by itself, and nothing else is named.
pub spec fn names_each(reasons: [RuledOut], expression: Expression) -> Bool {
  every alternative: Expression {
    is_alternative(alternative, expression)
      == any reason in reasons { reason.alternative == alternative }
  }
}

// Whether the expression is true when all that the policy allows is granted.
pub spec fn works(expression: Expression, policy: Policy) -> Bool {
  match expression {
    :term(term) => policy.allows(term)
    :both(left, right) => works(left, policy) and works(right, policy)
    :either(left, right) => works(left, policy) or works(right, policy)
  }
}

// Whether the term has a place in the expression where neither it nor any part around it works.
pub spec fn rules_out(term: Term, expression: Expression, policy: Policy) -> Bool {
  not works(expression, policy) and match expression {
    :term(own) => own == term
    :both(left, right) | :either(left, right) =>
      rules_out(term, left, policy) or rules_out(term, right, policy)
  }
}

// All that rules the alternative out is blamed, and nothing from a choice that already works.
pub spec fn blames_exactly(blamed: [Term], alternative: Expression, policy: Policy) -> Bool {
  every term: Term { blamed.has(term) == rules_out(term, alternative, policy) }
}

// Only the alternative's own disallowed terms are blamed, and allowing them would be enough.
pub spec fn is_to_blame(blamed: [Term], alternative: Expression, policy: Policy) -> Bool {
  (every term in blamed { mentions(alternative, term) and not policy.allows(term) })
    and every granted: List<Term> {
      if grants_allowed(granted, alternative, policy)
          and every term in blamed { granted.has(term) } {
        holds(alternative, granted)
      }
    }
}

pub spec fn grants_allowed(granted: [Term], expression: Expression, policy: Policy) -> Bool {
  every term: Term {
    if mentions(expression, term) and policy.allows(term) { granted.has(term) }
  }
}

pub fn explain(expression: Expression, policy: Policy) -> List<RuledOut> {
  claim covers(result, expression)
  claim names_each(result, expression)
  claim every reason in result { is_to_blame(reason.ruled_out_by, reason.alternative, policy) }
  claim every reason in result {
    blames_exactly(reason.ruled_out_by, reason.alternative, policy)
  }

  claim if is_unsatisfiable(expression, policy) {
    every reason in result { not reason.ruled_out_by.is_empty() }
  }

  alternatives(expression).map(alternative => {
    RuledOut { alternative, ruled_out_by: blame(alternative, policy) }
  })
}

fn blame(alternative: Expression, policy: Policy) -> List<Term> {
  claim is_to_blame(result, alternative, policy)
  claim blames_exactly(result, alternative, policy)
  claim if is_unsatisfiable(alternative, policy) { not result.is_empty() }

  allowed = policy.allowed_terms(alternative)
  found = obstacles(alternative, allowed)
  blamed = Set.of(found).keys()
  prove if found.is_empty() { satisfies(allowed.keys(), alternative, policy) }
  blamed
}

fn alternatives(expression: Expression) -> List<Expression> {
  claim every granted: List<Term> { holds(expression, granted) == any_holds(result, granted) }
  claim every each: Expression { result.has(each) == is_alternative(each, expression) }

  most = max_expanded_terms / expression.terms().size
  multiplied_out(expression, most) else outer_branches(expression)
}

spec fn any_holds(expressions: [Expression], granted: [Term]) -> Bool {
  any each in expressions { holds(each, granted) }
}

// Returns alternatives that have no OR, or none if there would be more than `most`.
fn multiplied_out(expression: Expression, most: Int) -> List<Expression>? {
  claim if result is some(all) {
    every granted: List<Term> { holds(expression, granted) == any_holds(all, granted) }
  }

  claim if result is some(all) {
    all.size == way_count(expression)
      and every way: Expression { all.has(way) == is_way(way, expression) }
  }

  claim (result is none) == (expression is not :term(_) and way_count(expression) > most)

  match expression {
    :term(_) => [expression]
    :either(left, right) => {
      all = (try multiplied_out(left, most)) + (try multiplied_out(right, most))
      if all.size > most { none } else { all }
    }
    :both(left, right) => {
      (lefts, rights) = (try multiplied_out(left, most), try multiplied_out(right, most))
      if lefts.size * rights.size > most { none } else { each_with_each(lefts, rights) }
    }
  }
}

fn each_with_each(lefts: [Expression], rights: [Expression]) -> List<Expression> {
  claim every granted: List<Term> {
    any_holds(result, granted) == (any_holds(lefts, granted) and any_holds(rights, granted))
  }

  claim result.size == lefts.size * rights.size
  claim every each: Expression {
    result.has(each) == (each is :both(left, right) and lefts.has(left) and rights.has(right))
  }

  lefts.flat_map(left => rights.map(right => Expression.both(left, right)))
}

fn outer_branches(expression: Expression) -> List<Expression> {
  claim every granted: List<Term> { holds(expression, granted) == any_holds(result, granted) }
  claim every branch: Expression { result.has(branch) == is_branch(branch, expression) }

  :either(left, right) = expression else return [expression]
  outer_branches(left) + outer_branches(right)
}

// Returns the terms that aren't allowed, from the parts that can't be satisfied.
fn obstacles(expression: Expression, allowed: Set<Term>) -> List<Term> {
  claim every term in result { mentions(expression, term) and not allowed.has(term) }
  claim every granted: List<Term> {
    if (every term in allowed { granted.has(term) })
        and every term in result { granted.has(term) } {
      holds(expression, granted)
    }
  }

  claim every policy: Policy {
    if every term: Term {
      if mentions(expression, term) { allowed.has(term) == policy.allows(term) }
    } {
      result.is_empty() == works(expression, policy) and blames_exactly(result, expression, policy)
    }
  }

  match expression {
    :term(term) => if allowed.has(term) { [] } else { [term] }
    :both(left, right) => obstacles(left, allowed) + obstacles(right, allowed)
    :either(left, right) => {
      (on_left, on_right) = (obstacles(left, allowed), obstacles(right, allowed))
      if on_left.is_empty() or on_right.is_empty() { [] } else { on_left + on_right }
    }
  }
}
