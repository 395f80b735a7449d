// License expressions, and what they mean.
import json { Json }

// What a dependency can be used under: a license alone, or a license with an exception. The two are
// different terms, and granting one never grants the other.
pub data Term { license: Text, exception: Text? = none }
pub Term is Json

pub fn Term.text(self) -> Text {
  exception = @exception else return copy @license
  "{@license} WITH {exception}"
}

pub type Expression = term(Term) | both(Expression, Expression) | either(Expression, Expression)

// Whether the expression is true when exactly these terms are granted.
pub spec fn holds(expression: Expression, granted: [Term]) -> Bool {
  match expression {
    :term(term) => granted.has(term)
    :both(left, right) => holds(left, granted) and holds(right, granted)
    :either(left, right) => holds(left, granted) or holds(right, granted)
  }
}

pub spec fn mentions(expression: Expression, wanted: Term) -> Bool {
  match expression {
    :term(term) => term == wanted
    :both(left, right) | :either(left, right) => mentions(left, wanted) or mentions(right, wanted)
  }
}

pub spec fn term_count(expression: Expression) -> Int {
  claim result >= 1

  match expression {
    :term(_) => 1
    :both(left, right) | :either(left, right) => term_count(left) + term_count(right)
  }
}

// An expression has no "not", so granting more never makes it false.
pub proof fn granting_more(expression: Expression, fewer: [Term], more: [Term]) {
  require holds(expression, fewer)
  require every term in fewer {
    if mentions(expression, term) { more.has(term) }
  }

  claim holds(expression, more)
}

// Returns the terms from left to right, with any repeats.
pub fn Expression.terms(self) -> List<Term> {
  claim every term: Term { result.has(term) == mentions(self, term) }
  claim result.size == term_count(self)

  match self {
    :term(term) => [term]
    :both(left, right) | :either(left, right) => left.terms() + right.terms()
  }
}

// Writes the expression with only the parentheses that it needs, and with "A AND A" as "A".
pub fn Expression.text(self) -> Text {
  match self {
    :term(term) => term.text()
    :both(_, _) => Set.of(@conjuncts()).keys().join(" AND ")
    :either(left, right) => "{left.text()} OR {right.text()}"
  }
}

fn Expression.conjuncts(self) -> List<Text> {
  claim terminates

  match self {
    :term(term) => [term.text()]
    :both(left, right) => left.conjuncts() + right.conjuncts()
    :either(left, right) => ["({left.text()} OR {right.text()})"]
  }
}
