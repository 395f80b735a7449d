// What's stored and shown about an expression's text, under one policy.
import json { AsText, Json }
import sql { Row }
import ./expression { Term, mentions }
import ./parser
import ./policy { Policy, is_unsatisfiable, satisfies }
import ./verdict { Verdict }

pub type Status = allowed | unsatisfiable | invalid
pub Status is Json
pub Status is Row

pub data Alternative { alternative: Text, ruled_out_by: List<Term> }
pub Alternative is Json

pub data Assessment {
  status: Status,
  licenses: List<Text> = [],  // Each one that's mentioned, in lower case, for filters.
  chosen: AsText<List<Term>>? = none,  // if it's allowed
  is_smallest: Bool? = none,  // if it's allowed
  alternatives: AsText<List<Alternative>>? = none,  // if it's unsatisfiable
  problem: Text? = none,  // if it's invalid
}

pub Assessment is Row

// The assessment has the verdict's status, and its whole choice or explanation, and nothing else.
spec fn records(assessment: Assessment, decided: Verdict) -> Bool {
  match decided {
    :allowed(choice) => assessment.status == :allowed
      and assessment.chosen is some(chosen)
      and chosen.value == choice.terms
      and assessment.is_smallest == some(choice.is_smallest)
      and assessment.alternatives is none
    :unsatisfiable(reasons) => assessment.status == :unsatisfiable
      and assessment.chosen is none
      and assessment.is_smallest is none
      and assessment.alternatives is some(shown)
      and shown.value.size == reasons.size
      and every at, reason in reasons {
        shown.value[at].alternative == reason.alternative.text()
          and shown.value[at].ruled_out_by == reason.ruled_out_by
      }
  }
}

pub fn assess(text: Str, policy: Policy) -> Assessment {
  // Text that can't be read is never passed, and what can be read is never called invalid.
  claim (result.status == :invalid) == (parser.parse(text) fails _)
  claim (result.problem is not none) == (result.status == :invalid)
  claim if result.status == :invalid {
    result.licenses.is_empty() and result.chosen is none and result.alternatives is none
  }

  claim if parser.parse(text) returns parsed { records(result, verdict.decide(parsed, policy)) }

  // This says the worst directly, in case `records` is wrong.
  claim if parser.parse(text) returns parsed {
    (result.status == :unsatisfiable) == is_unsatisfiable(parsed, policy)
      and if result.status == :allowed {
        result.chosen is some(chosen) and satisfies(chosen.value, parsed, policy)
      }
  }

  claim if parser.parse(text) returns parsed {
    every license: Text {
      result.licenses.has(license) == any term: Term {
        mentions(parsed, term) and term.license.lower_ascii() == license
      }
    }
  }

  parsed = parser.parse(text) catch e {
    return Assessment { status: :invalid, problem: "line {e.line}, column {e.column}: {e.message}" }
  }

  licenses = Set.of(parsed.terms().map(term => term.license.lower_ascii())).keys()
  match take verdict.decide(parsed, policy) {
    :allowed(choice) => Assessment {
      status: :allowed,
      licenses,
      chosen: AsText(choice.terms),
      is_smallest: choice.is_smallest,
    }
    :unsatisfiable(reasons) => Assessment {
      status: :unsatisfiable,
      licenses,
      alternatives: AsText(reasons.map(reason => {
        Alternative { alternative: reason.alternative.text(), ruled_out_by: reason.ruled_out_by }
      })),
    }
  }
}
