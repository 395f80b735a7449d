import ./parser
import ./policy { Identifier }

fn fewest(text: Str, allowed: [Identifier], steps: Int = 10_000) -> Text {
  var budget = Budget { steps }
  chosen = fewest_terms(parser.parse(text), Policy(allowed, []), edit budget) else return "none"
  chosen.map(term => term.text()).sorted().join(", ")
}

test "an OR takes its smaller allowed side, or the left one in a tie" {
  expect fewest("A AND B OR C", ["A", "B", "C"]) == "C"
  expect fewest("A AND B OR C", ["A", "B"]) == "A, B"
  expect fewest("B OR A", ["A", "B"]) == "B"
  expect fewest("A AND B OR C", ["A"]) == "none"
}

test "a license that serves several parts is preferred to each part's own" {
  expect fewest("(A OR C) AND (B OR C)", ["A", "B", "C"]) == "C"
  expect fewest("(A OR C) AND (B OR C)", ["A", "B"]) == "A, B"
  expect fewest("A AND a AND A OR B AND C", ["A", "B", "C"]) == "A"
}

// Taking X first, since it's in the most parts, leads to four.
test "the commonest license isn't always in the best set" {
  text = "(X OR A) AND (X OR B) AND (X OR C) AND (A OR D) AND (B OR E) AND (C OR F)"
  expect fewest(text, ["X", "A", "B", "C", "D", "E", "F"]) == "A, B, C"
}

test "the search stops when its budget is spent" {
  expect fewest("(A OR C) AND (B OR C)", ["A", "B", "C"], steps: 3) fails OutOfSteps {}
}
