import ./parser
import ./policy { Identifier }

fn fewest(text: Str, allowed: [Identifier], avoid: [Identifier] = [], steps: Int = 10_000) -> Text {
  var budget = Budget { steps }
  policy = Policy(allowed, [], avoid)
  chosen = fewest_terms(parser.parse(text), policy, edit budget) else return "none"
  chosen.map(term => term.text()).sorted().join(", ")
}

test "an OR takes its smaller allowed side, or the left one in a tie" {
  expect fewest("A AND B OR C", ["A", "B", "C"]) == "C"
  expect fewest("A AND B OR C", ["A", "B"]) == "A, B"
  expect fewest("B OR A", ["A", "B"]) == "B"
  expect fewest("A AND B OR C", ["A"]) == "none"
}

test "a license that serves several parts is preferred to each part's own" {
  expect fewest("(A OR C) AND (B OR C)", ["A", "B", "C"]) == "C"
  expect fewest("(A OR C) AND (B OR C)", ["A", "B"]) == "A, B"
  expect fewest("A AND a AND A OR B AND C", ["A", "B", "C"]) == "A"
}

// Taking X first, since it's in the most parts, leads to four.
test "the commonest license isn't always in the best set" {
  text = "(X OR A) AND (X OR B) AND (X OR C) AND (A OR D) AND (B OR E) AND (C OR F)"
  expect fewest(text, ["X", "A", "B", "C", "D", "E", "F"]) == "A, B, C"
}

test "of the smallest sets, one with the fewest avoided licenses is taken" {
  all: List<Identifier> = ["A", "B", "C", "D"]
  expect fewest("A OR B", all, avoid: ["A"]) == "B"
  expect fewest("B OR A", all, avoid: ["A", "B"]) == "B"
  expect fewest("A AND B OR B AND C", all, avoid: ["A", "B"]) == "B, C"
  expect fewest("(A OR B) AND (B OR A)", all, avoid: ["A"]) == "B"

  // A serves both parts, so avoiding B alone changes nothing.
  expect fewest("(A OR B) AND (A OR C) AND (C OR D)", all, avoid: ["B"]) == "A, C"
  expect fewest("(A OR B) AND (A OR C) AND (C OR D)", all, avoid: ["A"]) == "B, C"
}

test "a larger set isn't taken in order to avoid a license" {
  expect fewest("A OR B AND C", ["A", "B", "C"], avoid: ["A"]) == "A"
  expect fewest("(B OR A) AND (C OR A)", ["A", "B", "C"], avoid: ["A"]) == "A"
}

test "the search stops when its budget is spent" {
  expect fewest("(A OR C) AND (B OR C)", ["A", "B", "C"], steps: 3) fails OutOfSteps {}
}
