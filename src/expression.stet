// License expressions, and what they mean.
import json { Json }

// What a dependency can be used under: a license alone, or a license with an exception. The two are
// different terms, and granting one never grants the other.
pub data Term { license: Text, exception: Text? = none }
pub Term is Json

pub fn Term.text(self) -> Text {
  exception = @exception else return copy @license
  "{@license} WITH {exception}"
}

pub type Expression = term(Term) | both(Expression, Expression) | either(Expression, Expression)

// Whether the expression is true when exactly these terms are granted.
pub spec fn holds(expression: Expression, granted: [Term]) -> Bool {
  match expression {
    :term(term) => granted.has(term)
    :both(left, right) => holds(left, granted) and holds(right, granted)
    :either(left, right) => holds(left, granted) or holds(right, granted)
  }
}

// Writes the expression with only the parentheses that it needs, and with "A AND A" as "A".
pub fn Expression.text(self) -> Text {
  match self {
    :term(term) => term.text()
    :both(_, _) => Set.of(@conjuncts()).keys().join(" AND ")
    :either(left, right) => "{left.text()} OR {right.text()}"
  }
}

fn Expression.conjuncts(self) -> List<Text> {
  match self {
    :term(term) => [term.text()]
    :both(left, right) => left.conjuncts() + right.conjuncts()
    :either(_, _) => ["({@text()})"]
  }
}
