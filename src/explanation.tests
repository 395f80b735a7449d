import ./parser
import ./policy { Identifier }

fn explained(text: Str, allowed: [Identifier]) -> List<Text> {
  explain(parser.parse(text), Policy(allowed, [], [])).map(each => {
    "{each.alternative.text()}: {each.ruled_out_by.map(term => term.text()).join(", ")}"
  })
}

fn choices(count: Int) -> Text { List.filled_by(count, i => "(A{i} OR B{i})").join(" AND ") }

test "each alternative is named, with all that rules it out" {
  expect explained("(MIT OR GPL) AND (SSPL OR MIT WITH X)", ["MIT"]) == [
    "MIT AND SSPL: SSPL",
    "MIT AND MIT WITH X: MIT WITH X",
    "GPL AND SSPL: GPL, SSPL",
    "GPL AND MIT WITH X: GPL, MIT WITH X",
  ]
}

test "a repeated license is blamed once" {
  expect explained("A AND B AND A", []) == ["A AND B: A, B"]
}

test "six pairs of choices are multiplied out, and seven aren't" {
  expect explained(choices(6), []).size == 64
  expect explained(choices(7), []).size == 1
}

test "a large expression is explained by its outer branches, without the choices that work" {
  allowed = List.filled_by(99, i => Identifier("A{i}"))
  expect explained("GPL OR {choices(100)}", allowed) == ["GPL: GPL", "{choices(100)}: A99, B99"]
}
