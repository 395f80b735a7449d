import random
import ./helpers { pick }

fn bare(license: Str) -> Expression { :term(Term { license }) }

fn problem(text: Str) -> Text {
  _ = parse(text) catch e { return "{e.column}: {e.message}" }
  "parsed"
}

test "WITH binds tighter than AND, and AND than OR" {
  pair: Expression = :term(Term { license: "C", exception: "X" })
  expect parse("A OR B AND C WITH X") == :either(bare("A"), :both(bare("B"), pair))
  expect parse("C WITH X AND A OR B") == :either(:both(pair, bare("A")), bare("B"))
  expect parse("(A OR B) AND C") == :both(:either(bare("A"), bare("B")), bare("C"))
}

test "case and spacing don't matter" {
  expect parse(" (MIT)or(\tmit\nAnd Zlib with X) ").text() == "MIT OR MIT AND Zlib WITH X"
}

test "an identifier may begin like an operator, end in a plus, or be a reference" {
  name = each("Orca", "ANDROID-SDK", "within", "GPL-2.0+", "0BSD", "DocumentRef-a:LicenseRef-b")
  expect parse("{name} OR {name}") == :either(bare(name), bare(name))
}

test "a mistake is reported with its place" {
  expect problem("") == "1: expected a license"
  expect problem("MIT OR") == "7: expected a license"
  expect problem("MIT AND OR X") == "9: expected a license"
  expect problem("()") == "2: expected a license"
  expect problem("+") == "1: expected a license"
  expect problem("A+B") == "1: expected a license"
  expect problem("MIT Zlib") == "5: expected AND or OR"
  expect problem("MIT/Zlib") == "4: expected AND or OR"
  expect problem("MIT)") == "4: expected AND or OR"
  expect problem("MITé") == "4: expected AND or OR"
  expect problem("(MIT") == "5: expected AND, OR or a closing parenthesis"
  expect problem("A WITH") == "7: expected an exception"
  expect problem("A WITH (X)") == "8: expected an exception"
  expect problem("A WITH X WITH Y") == "10: expected AND or OR"
  expect problem("(A OR B) WITH X") == "10: expected AND or OR"
}

test "parentheses go 100 deep" {
  expect parse("(".repeat(100) + "A" + ")".repeat(100)) == bare("A")
  expect problem("(".repeat(5_000)) == "102: parentheses are nested over 100 deep"
}

test "any text is parsed or refused" (text: Text) { _ = problem(text) }

test "an expression is written with the parentheses that it needs" {
  expect parse("((A) AND (B OR (C OR D))) OR (E AND F)").text() == "A AND (B OR C OR D) OR E AND F"
  expect parse("A AND B AND A").text() == "A AND B"
}

// ## Drawn text, against a reader that takes a word at a time

const identifiers: List<Text> = ["A", "a", "B", "b+", "Orb", "0-x.y:Z"]
const operators: List<Text> = ["AND", "and", "OR", "oR", "WITH", "With"]

// None of these is an identifier, and the parser finds that out at its first character.
const junk: List<Text> = ["/", ",", "&&", "é", "+", "-A", ".", "A+B", "A++", "or+", "\"A\"", "#"]

const words: List<Text> = identifiers + operators + ["(", ")", "(", ")"] + junk

type Place = at_start | after_license | after_with | after_operand

// Returns the position of the first word that can't be where it is. That's `given.size` if they
// stop too soon.
fn first_mistake(given: [Text]) -> Int? {
  var place = Place.at_start, depth = 0
  for at, word in given {
    kind = if identifiers.has(word) { "name" } else { word.lower_ascii() }
    place = match (place, kind[..]) {
      (:at_start, "(") => :at_start
      (:at_start, "name") => :after_license
      (:after_license, "with") => :after_with
      (:after_with, "name") => :after_operand
      (:after_license | :after_operand, "and" | "or") => :at_start
      (:after_license | :after_operand, ")") if depth > 0 => :after_operand
      else => return at
    }

    if word == "(" { depth += 1 }
    if word == ")" { depth -= 1 }
  }

  if depth == 0 and place is :after_license | :after_operand { none } else { given.size }
}

fn draw_words(edit rng: random.Rng, depth: Int) -> List<Text> {
  match rng.below(if depth > 0 { 7 } else { 2 }) {
    0 => [pick(edit rng, identifiers)]
    1 => [pick(edit rng, identifiers), pick(edit rng, operators[4..]), pick(edit rng, identifiers)]
    2 | 3 => ["("] + draw_words(edit rng, depth - 1) + [")"]
    else => {
      (left, right) = (draw_words(edit rng, depth - 1), draw_words(edit rng, depth - 1))
      left + [pick(edit rng, operators[..4])] + right
    }
  }
}

fn check_words(given: [Text]) {
  text = given.join(" ")
  mistake = first_mistake(given) else {
    // Every identifier is kept, in its order.
    kept = parse(text).terms().map(term => term.text().lower_ascii().replace(" with ", " "))
    expect kept.join(" ") == given.filter(word => identifiers.has(word)).join(" ").lower_ascii()
    return
  }

  column = min(given[..mistake].sum(word => word.size + 1), text.size) + 1
  expect parse(text) fails e and e.column == column
}

test "an expression with a few slips is refused at the first, unless it's still valid" (seed: u64) {
  var rng = random.new(seed)
  var given = draw_words(edit rng, 4)
  for _ in 0..rng.below(3) {
    at = rng.below(given.size + 1)
    if at < given.size and rng.below(3) > 0 { _ = given.remove(at) }
    if rng.below(3) > 0 { given.insert(at, pick(edit rng, words)) }
  }

  check_words(given)
}

test "any five words or fewer are parsed exactly when they're an expression" {
  kinds: List<Text> = ["A", "and", "OR", "With", "(", ")", "/"]
  for size in 0..=5 {
    for number in 0..kinds.size.pow(size) {
      check_words(List.filled_by(size, at => copy kinds[number / kinds.size.pow(at) % kinds.size]))
    }
  }
}
