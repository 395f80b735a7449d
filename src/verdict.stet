// Decides one expression under one policy.
import ./explanation { RuledOut, blames_exactly, covers, is_to_blame, names_each }
import ./expression { Expression, Term, granting_more, holds }
import ./policy { Policy, avoided_count, is_unsatisfiable, satisfies }
import ./search

// `is_smallest` is false if the search ran out of steps, so that a smaller set may exist, or one
// with fewer avoided terms.
pub data Choice { terms: List<Term>, is_smallest: Bool }
pub type Verdict = allowed(Choice) | unsatisfiable(List<RuledOut>)

// The budget grows with the expression, so that the work on a list is bounded by its size.
const usual_steps_per_term = 1_000

pub fn decide(
  expression: Expression,
  policy: Policy,
  steps_per_term: u16 = usual_steps_per_term,
) -> Verdict {
  // What's chosen is enough and is allowed, and none of it can be dropped.
  claim if result is :allowed(choice) {
    satisfies(choice.terms, expression, policy) and needs_each(expression, choice.terms)
  }

  claim if result is :allowed(choice) and choice.is_smallest {
    every other: List<Term> {
      if satisfies(other, expression, policy) { choice.terms.size <= other.size }
    }
  }

  // No other set of that size would take on fewer avoided licenses.
  claim if result is :allowed(choice) and choice.is_smallest {
    every other: List<Term> {
      if satisfies(other, expression, policy) and other.size == choice.terms.size {
        avoided_count(choice.terms, policy) <= avoided_count(other, policy)
      }
    }
  }

  // A dependency that could be used is never turned away.
  claim (result is :unsatisfiable(_)) == is_unsatisfiable(expression, policy)

  claim if result is :unsatisfiable(reasons) {
    covers(reasons, expression) and every reason in reasons {
      not reason.ruled_out_by.is_empty()
        and is_to_blame(reason.ruled_out_by, reason.alternative, policy)
    }
  }

  // No alternatives are lumped together, and nothing is blamed from a choice that already works.
  claim if result is :unsatisfiable(reasons) {
    names_each(reasons, expression) and every reason in reasons {
      blames_exactly(reason.ruled_out_by, reason.alternative, policy)
    }
  }

  allowed = policy.allowed_terms(expression)
  if not is_met(expression, allowed) {
    prove every other: List<Term> { not satisfies(other, expression, policy) } by {
      if satisfies(other, expression, policy) { granting_more(expression, other, allowed.keys()) }
    }

    return :unsatisfiable(explanation.explain(expression, policy))
  }

  var budget = search.Budget { steps: expression.terms().size * steps_per_term }
  fewest = search.fewest_terms(expression, policy, edit budget) catch search.OutOfSteps(_) {
    return :allowed(Choice { terms: drop_spares(expression, allowed), is_smallest: false })
  }

  // The claims say nothing of a call that panics, so this shows that the next line doesn't.
  prove fewest is not none by { prove satisfies(allowed.keys(), expression, policy) }
  terms = fewest else panic("the search misses no set that satisfies the expression")
  proof fewest_has_no_spare(terms, expression, policy)
  :allowed(Choice { terms, is_smallest: true })
}

// The expression is false without any one of the terms.
pub spec fn needs_each(expression: Expression, terms: [Term]) -> Bool {
  every dropped in terms { not holds(expression, without(terms, dropped)) }
}

pub spec fn without(terms: [Term], dropped: Term) -> [Term] {
  terms.filter(term => term != dropped)
}

proof fn fewest_has_no_spare(terms: List<Term>, expression: Expression, policy: Policy) {
  require satisfies(terms, expression, policy)
  require every other: List<Term> {
    if satisfies(other, expression, policy) { terms.size <= other.size }
  }

  claim needs_each(expression, terms)

  // If a term could be dropped, what's left would be a smaller set that satisfies the expression.
  prove every dropped in terms { not holds(expression, without(terms, dropped)) }
}

fn is_met(expression: Expression, granted: Set<Term>) -> Bool {
  claim result == holds(expression, granted.keys())

  match expression {
    :term(term) => granted.has(term)
    :both(left, right) => is_met(left, granted) and is_met(right, granted)
    :either(left, right) => is_met(left, granted) or is_met(right, granted)
  }
}

// Drops each term in turn, unless the expression needs it.
fn drop_spares(expression: Expression, enough: Set<Term>) -> List<Term> {
  proved require holds(expression, enough.keys())
  claim holds(expression, result) and needs_each(expression, result)
  claim every term in result { enough.has(term) }

  var kept = copy enough
  candidates = enough.keys()
  for at, candidate in candidates {
    invariant holds(expression, kept.keys())
    invariant every term in kept.keys() { enough.has(term) }
    invariant every term in candidates[..at] {
      if kept.has(term) { not holds(expression, without(kept.keys(), term)) }
    }

    spec before = kept.keys()
    _ = kept.swap_remove(candidate)
    spec reduced = kept.keys()
    if not is_met(expression, kept) {
      _ = kept.add(candidate)
      proof granting_more(expression, before, kept.keys())
      proof still_needed(candidate, expression, kept.keys(), reduced)
    }

    prove every term in kept.keys() { before.has(term) }
    prove every term in before {
      if not holds(expression, without(before, term)) {
        not holds(expression, without(kept.keys(), term))
      }
    } by {
      still_needed(term, expression, kept.keys(), without(before, term))
    }
  }

  kept.keys()
}

proof fn still_needed(needed: Term, expression: Expression, terms: [Term], too_few: [Term]) {
  require not holds(expression, too_few)
  require every term in terms { term == needed or too_few.has(term) }
  claim not holds(expression, without(terms, needed))
}
