// Finds the fewest allowed terms that make an expression true. Of the sets of that size, it takes
// one with the fewest that the policy avoids.
//
// The best for an OR is the better of its sides, and for an AND it's both sides' best together, as
// long as they have no term in common. If they do, it's tried both granted and withheld. So only
// repeated terms cost much, but they can take exponential time, and the search has a budget.
import ./expression { Expression, Term, granting_more, holds, mentions }
import ./policy { Policy, avoided_count, satisfies }

// How many more terms the search may look at.
pub data Budget { steps: Int }
pub data OutOfSteps {}

fn Budget.spend(edit self, steps: Int) {
  if steps > @steps { fail OutOfSteps {} }
  @steps -= steps
}

// Returns none if no allowed terms will do.
pub fn fewest_terms(expression: Expression, policy: Policy, edit budget: Budget) -> List<Term>? {
  claim if succeeds and result is some(chosen) {
    satisfies(chosen, expression, policy) and every term in chosen { mentions(expression, term) }
  }

  claim if succeeds {
    every other: List<Term> {
      if satisfies(other, expression, policy) {
        result is some(chosen) and is_as_good(chosen, other, expression, policy)
      }
    }
  }

  match expression {
    :term(term) => if policy.allows(term) { [term] } else { none }
    :either(left, right) => {
      // allow(may-not-terminate): every recursive call has an expression with fewer terms.
      from_left = fewest_terms(left, policy, edit budget)
      better(from_left, fewest_terms(right, policy, edit budget), policy)
    }
    :both(left, right) => {
      if shared_term(left, right, edit budget) is some(shared) {
        granted = fewest_with(shared, expression, policy, edit budget)
        return better(granted, fewest_without(shared, expression, policy, edit budget), policy)
      }

      // The sides have no term in common, so any other set pays for each of them separately.
      prove every other: List<Term> {
        used(other, left) + used(other, right) == used(other, expression)
      }

      from_left = try fewest_terms(left, policy, edit budget)
      from_right = try fewest_terms(right, policy, edit budget)
      proof granting_more(right, from_right, from_left + from_right)
      from_left + from_right
    }
  }
}

// How many of `terms` the expression mentions.
pub spec fn used(terms: [Term], expression: Expression) -> Int {
  terms.count(term => mentions(expression, term))
}

// How many of those the policy avoids.
pub spec fn used_avoided(terms: [Term], expression: Expression, policy: Policy) -> Int {
  terms.count(term => mentions(expression, term) and policy.avoids(term))
}

// Whether `chosen` is smaller than what the expression uses of `other`, or else is the same size
// and has no more avoided terms.
pub spec fn is_as_good(
  chosen: [Term],
  other: [Term],
  expression: Expression,
  policy: Policy,
) -> Bool {
  chosen.size < used(other, expression)
    or chosen.size == used(other, expression)
      and avoided_count(chosen, policy) <= used_avoided(other, expression, policy)
}

// Like `fewest_terms`, among the sets that have `shared`.
fn fewest_with(
  shared: Term,
  expression: Expression,
  policy: Policy,
  edit budget: Budget,
) -> List<Term>? {
  proved require mentions(expression, shared)
  claim if succeeds and result is some(chosen) {
    satisfies(chosen, expression, policy) and every term in chosen { mentions(expression, term) }
  }

  claim if succeeds {
    every other: List<Term> {
      if satisfies(other, expression, policy) and other.has(shared) {
        result is some(chosen) and is_as_good(chosen, other, expression, policy)
      }
    }
  }

  if not policy.allows(shared) { return none }
  match settle(expression, shared, true) {
    :met => [shared]
    :impossible => none
    :needs(rest) => {
      // Any other set spends one of its terms on `shared`, which `rest` doesn't mention.
      prove every other: List<Term> {
        if other.has(shared) { used(other, rest) < used(other, expression) }
      }

      others = try fewest_terms(rest, policy, edit budget)
      proof granting_more(rest, others, others + [shared])
      others + [shared]
    }
  }
}

// Like `fewest_terms`, among the sets that lack `shared`.
fn fewest_without(
  shared: Term,
  expression: Expression,
  policy: Policy,
  edit budget: Budget,
) -> List<Term>? {
  claim if succeeds and result is some(chosen) {
    satisfies(chosen, expression, policy) and every term in chosen { mentions(expression, term) }
  }

  claim if succeeds {
    every other: List<Term> {
      if satisfies(other, expression, policy) and not other.has(shared) {
        result is some(chosen) and is_as_good(chosen, other, expression, policy)
      }
    }
  }

  match settle(expression, shared, false) {
    :met => List<Term>()
    :impossible => none
    :needs(rest) => fewest_terms(rest, policy, edit budget)
  }
}

// A tie goes to the first.
fn better(take first: List<Term>?, take second: List<Term>?, policy: Policy) -> List<Term>? {
  if second is some(b) and not (first is some(a) and not beats(b, a, policy)) {
    second
  } else {
    first
  }
}

fn beats(terms: [Term], others: [Term], policy: Policy) -> Bool {
  if terms.size != others.size { return terms.size < others.size }
  terms.count(term => policy.avoids(term)) < others.count(term => policy.avoids(term))
}

fn shared_term(left: Expression, right: Expression, edit budget: Budget) -> Term? {
  claim if succeeds {
    match result {
      some(term) => mentions(left, term)
      none => every term: Term { not (mentions(left, term) and mentions(right, term)) }
    }
  }

  (on_left, on_right) = (left.terms(), right.terms())
  budget.spend(on_left.size + on_right.size)
  candidates = Set.of(on_right)
  copy try on_left.first_where(term => candidates.has(term))
}

// What's left of an expression once one term has been granted or withheld.
type Rest = met | impossible | needs(Expression)

fn settle(expression: Expression, settled: Term, is_granted: Bool) -> Rest {
  claim every granted: List<Term> {
    if granted.has(settled) == is_granted {
      holds(expression, granted)
        == (result is :met or result is :needs(rest) and holds(rest, granted))
    }
  }

  claim if result is :needs(rest) {
    every term: Term {
      if mentions(rest, term) { term != settled and mentions(expression, term) }
    }
  }

  match expression {
    :term(term) => if term != settled {
      :needs(expression)
    } else if is_granted {
      :met
    } else {
      :impossible
    }
    :both(left, right) => match take (
      settle(left, settled, is_granted),
      settle(right, settled, is_granted),
    ) {
      (:impossible, _) | (_, :impossible) => :impossible
      (:met, rest) | (rest, :met) => rest
      (:needs(a), :needs(b)) => :needs(:both(a, b))
    }
    :either(left, right) => match take (
      settle(left, settled, is_granted),
      settle(right, settled, is_granted),
    ) {
      (:met, _) | (_, :met) => :met
      (:impossible, rest) | (rest, :impossible) => rest
      (:needs(a), :needs(b)) => :needs(:either(a, b))
    }
  }
}
