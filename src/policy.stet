// Which terms an organization accepts, and which it would rather avoid.
import json { Json }
import ./expression { Expression, Term, holds, mentions }
import ./parser

pub type Identifier = Text
  where it.size <= 256 and parser.is_identifier(it), "must be one identifier, such as Apache-2.0"

pub data Pair { license: Identifier, exception: Identifier }
pub Pair is Json

// The identifiers are in lower case.
pub type Policy { licenses: Set<Text>, pairs: Set<(Text, Text)>, avoid: Set<Text> }

pub fn Policy.new(licenses: [Identifier], pairs: [Pair], avoid: [Identifier]) -> Policy {
  // A bare license is allowed exactly when it's listed, whatever the pairs are.
  claim every license: Text {
    result.allows(Term { license }) == licenses.any(listed => is_same(listed, license))
  }

  // A license with an exception is allowed exactly when that pair is listed, whatever the bare
  // licenses are.
  claim every license: Text, exception: Text {
    result.allows(Term { license, exception })
      == pairs.any(pair => is_same(pair.license, license) and is_same(pair.exception, exception))
  }

  // A license is avoided exactly when it's listed, with any exception or none.
  claim every term: Term {
    result.avoids(term) == avoid.any(listed => is_same(listed, term.license))
  }

  Policy {
    licenses: Set.of(licenses.map(license => license.lower_ascii())),
    pairs: Set.of(pairs.map(pair => (pair.license.lower_ascii(), pair.exception.lower_ascii()))),
    avoid: Set.of(avoid.map(license => license.lower_ascii())),
  }
}

spec fn is_same(a: Str, b: Str) -> Bool { a.lower_ascii() == b.lower_ascii() }

pub fn Policy.allows(self, term: Term) -> Bool {
  license = term.license.lower_ascii()
  exception = term.exception else return @licenses.has(license)
  @pairs.has((license, exception.lower_ascii()))
}

pub fn Policy.avoids(self, term: Term) -> Bool {
  not @avoid.is_empty() and @avoid.has(term.license.lower_ascii())
}

pub fn Policy.allowed_terms(self, expression: Expression) -> Set<Term> {
  claim every term: Term {
    result.has(term) == (mentions(expression, term) and @allows(term))
  }

  Set.of(expression.terms().filter(term => @allows(term)))
}

pub spec fn allows_all(policy: Policy, terms: [Term]) -> Bool {
  every term in terms { policy.allows(term) }
}

// Whether `terms` is a way to use a dependency: each is allowed, and together they're enough.
pub spec fn satisfies(terms: [Term], expression: Expression, policy: Policy) -> Bool {
  holds(expression, terms) and allows_all(policy, terms)
}

pub spec fn avoided_count(terms: [Term], policy: Policy) -> Int {
  terms.count(term => policy.avoids(term))
}

pub spec fn is_unsatisfiable(expression: Expression, policy: Policy) -> Bool {
  every terms: List<Term> { not satisfies(terms, expression, policy) }
}
