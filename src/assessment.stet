// What's stored and shown about an expression's text, under one policy.
import json { AsText, Json }
import sql { Row }
import ./expression { Term }
import ./parser
import ./policy { Policy }
import ./verdict

pub type Status = allowed | unsatisfiable | invalid
pub Status is Json
pub Status is Row

pub data Alternative { alternative: Text, ruled_out_by: List<Term> }
pub Alternative is Json

pub data Assessment {
  status: Status,
  licenses: List<Text> = [],  // Each one that's mentioned, in lower case, for filters.
  chosen: AsText<List<Term>>? = none,  // if it's allowed
  is_smallest: Bool? = none,  // if it's allowed
  alternatives: AsText<List<Alternative>>? = none,  // if it's unsatisfiable
  problem: Text? = none,  // if it's invalid
}

pub Assessment is Row

pub fn assess(text: Str, policy: Policy) -> Assessment {
  parsed = parser.parse(text) catch e {
    return Assessment { status: :invalid, problem: "line {e.line}, column {e.column}: {e.message}" }
  }

  licenses = Set.of(parsed.terms().map(term => term.license.lower_ascii())).keys()
  match take verdict.decide(parsed, policy) {
    :allowed(choice) => Assessment {
      status: :allowed,
      licenses,
      chosen: AsText(choice.terms),
      is_smallest: choice.is_smallest,
    }
    :unsatisfiable(reasons) => Assessment {
      status: :unsatisfiable,
      licenses,
      alternatives: AsText(reasons.map(reason => {
        Alternative { alternative: reason.alternative.text(), ruled_out_by: reason.ruled_out_by }
      })),
    }
  }
}
