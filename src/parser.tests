fn bare(license: Str) -> Expression { :term(Term { license }) }

fn problem(text: Str) -> Text {
  _ = parse(text) catch e { return "{e.column}: {e.message}" }
  "parsed"
}

test "WITH binds tighter than AND, and AND than OR" {
  pair: Expression = :term(Term { license: "C", exception: "X" })
  expect parse("A OR B AND C WITH X") == :either(bare("A"), :both(bare("B"), pair))
  expect parse("C WITH X AND A OR B") == :either(:both(pair, bare("A")), bare("B"))
  expect parse("(A OR B) AND C") == :both(:either(bare("A"), bare("B")), bare("C"))
}

test "case and spacing don't matter" {
  expect parse(" (MIT)or(\tmit\nAnd Zlib with X) ").text() == "MIT OR MIT AND Zlib WITH X"
}

test "an identifier may begin like an operator, end in a plus, or be a reference" {
  name = each("Orca", "ANDROID-SDK", "within", "GPL-2.0+", "0BSD", "DocumentRef-a:LicenseRef-b")
  expect parse("{name} OR {name}") == :either(bare(name), bare(name))
}

test "a mistake is reported with its place" {
  expect problem("") == "1: expected a license"
  expect problem("MIT OR") == "7: expected a license"
  expect problem("MIT AND OR X") == "9: expected a license"
  expect problem("()") == "2: expected a license"
  expect problem("+") == "1: expected a license"
  expect problem("A+B") == "1: expected a license"
  expect problem("MIT Zlib") == "5: expected AND or OR"
  expect problem("MIT/Zlib") == "4: expected AND or OR"
  expect problem("MIT)") == "4: expected AND or OR"
  expect problem("MITé") == "4: expected AND or OR"
  expect problem("(MIT") == "5: expected AND, OR or a closing parenthesis"
  expect problem("A WITH") == "7: expected an exception"
  expect problem("A WITH (X)") == "8: expected an exception"
  expect problem("A WITH X WITH Y") == "10: expected AND or OR"
  expect problem("(A OR B) WITH X") == "10: expected AND or OR"
}

test "parentheses go 100 deep" {
  expect parse("(".repeat(100) + "A" + ")".repeat(100)) == bare("A")
  expect problem("(".repeat(5_000)) == "102: parentheses are nested over 100 deep"
}

test "any text is parsed or refused" (text: Text) { _ = problem(text) }

test "an expression is written with the parentheses that it needs" {
  expect parse("((A) AND (B OR (C OR D))) OR (E AND F)").text() == "A AND (B OR C OR D) OR E AND F"
  expect parse("A AND B AND A").text() == "A AND B"
}
