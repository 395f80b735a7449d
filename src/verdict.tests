// Compares verdicts with a model that tries every subset. It has its own expressions, and reaches
// the real code only as text, so the parser is compared too.
import codec
import random
import sha256
import ./helpers { tangle }
import ./parser
import ./policy { Identifier, Pair }

// A set of these is a mask, with a bit for each.
const names: List<Text> = ["A", "B", "C", "D", "E", "A WITH X", "A WITH Y", "B WITH X"]

type Model = name(Int) | all_of(List<Model>) | one_of(List<Model>)

fn draw(edit rng: random.Rng, depth: Int) -> Model {
  if depth == 0 or rng.below(6) == 0 { return :name(rng.below(names.size)) }
  var parts = List<Model>()
  for _ in 0..2 + rng.below(3) { parts.push(draw(edit rng, depth - 1)) }
  if rng.below(2) == 0 { :all_of(parts) } else { :one_of(parts) }
}

fn Model.written(self) -> Text {
  match self {
    :name(bit) => copy names[bit]
    :one_of(parts) => parts.map(part => part.written()).join(" OR ")
    :all_of(parts) => parts
      .map(part => if part is :one_of(_) { "({part.written()})" } else { part.written() })
      .join(" AND ")
  }
}

// Returns the text with each letter in either case, and with any kind of space between its words.
fn scrambled(text: Str, edit rng: random.Rng) -> Text {
  spaces = [" ", " ", "  ", "\t", "\r\n"]
  var out = ""
  for char in text.chars {
    if char == ' ' {
      out.add(spaces[rng.below(spaces.size)])
    } else {
      out.push_char(if rng.below(2) == 0 { char.lower_ascii() } else { char })
    }
  }

  out
}

fn Model.is_true(self, granted: Int) -> Bool {
  match self {
    :name(bit) => has_name(granted, bit)
    :all_of(parts) => parts.all(part => part.is_true(granted))
    :one_of(parts) => parts.any(part => part.is_true(granted))
  }
}

fn Model.term_count(self) -> Int {
  match self {
    :name(_) => 1
    :all_of(parts) | :one_of(parts) => parts.sum(part => part.term_count())
  }
}

// Returns the names that each way needs, or none if there are more than `most` ways.
fn Model.ways(self, most: Int) -> List<Int>? {
  var masks = List<Int>()
  match self {
    :name(bit) => masks.push(1 << bit)
    :one_of(parts) => for part in parts { masks += try part.ways(most) }
    :all_of(parts) => {
      masks.push(0)
      for part in parts {
        next = try part.ways(most)
        masks = masks.flat_map(mask => next.map(more => mask | more))
        if masks.size > most { return none }
      }
    }
  }

  if masks.size > most { none } else { masks }
}

fn Model.branches(self) -> List<Model> {
  :one_of(parts) = self else return [self]
  parts.flat_map(part => part.branches())
}

fn Model.alternatives(self) -> List<Model> {
  ways = @ways(1_024 / @term_count()) else return @branches()
  ways.map(mask => Model.all_of(bits_in(mask).map(bit => Model.name(bit))))
}

// The names that aren't allowed, leaving out those in any part that's true without them.
fn Model.blamed(self, allowed: Int) -> Int {
  if @is_true(allowed) { return 0 }
  match self {
    :name(bit) => 1 << bit
    :all_of(parts) | :one_of(parts) => {
      var mask = 0
      for part in parts { mask |= part.blamed(allowed) }
      mask
    }
  }
}

fn has_name(mask: Int, bit: Int) -> Bool { ((mask >> bit) & 1) == 1 }

fn bits_in(mask: Int) -> List<Int> {
  List.filled_by(names.size, bit => bit).filter(bit => has_name(mask, bit))
}

fn names_in(mask: Int) -> List<Text> { bits_in(mask).map(bit => copy names[bit]) }

fn mask_of(terms: [Term]) -> Int {
  bits =
    terms.map(term => names.find(term.text().upper_ascii()) else panic("it's one of the names"))
  expect Set.of(bits).size == bits.size  // No license is there twice, even in two spellings.
  bits.sum(bit => 1 << bit)
}

fn granting(mask: Int) -> Set<Term> {
  Set.of(names_in(mask).flat_map(name => parser.parse(name).terms()))
}

fn policy_of(allowed: Int, avoid: [Text], edit rng: random.Rng) -> Policy {
  var licenses = List<Identifier>(), pairs = List<Pair>()
  for name in names_in(allowed) {
    (license, rest) = name.cut_text(" WITH ")
    if rest is some(exception) {
      pairs.push(Pair {
        license: scrambled(license, edit rng),
        exception: scrambled(exception, edit rng),
      })
    } else {
      licenses.push(scrambled(license, edit rng))
    }
  }

  Policy(licenses, pairs, avoid.map(license => Identifier(scrambled(license, edit rng))))
}

// The expression and the policy are each spelled in their own way.
fn verdict_on(model: Model, allowed: Int, steps: u16, edit rng: random.Rng) -> Verdict {
  parsed = parser.parse(scrambled(model.written(), edit rng))
  decide(parsed, policy_of(allowed, [], edit rng), steps)
}

fn read_back(shown: Str) -> Expression { parser.parse(shown.upper_ascii()) }

test "a verdict agrees with trying every subset" (seed: u64, allowed_names: u8, has_steps: Bool) {
  var rng = random.new(seed)
  (model, allowed) = (draw(edit rng, 3), Int(allowed_names))
  subsets = List.filled_by(256, mask => mask)
  working = subsets.filter(mask => (mask & ~allowed) == 0 and model.is_true(mask))
  steps: u16 = if has_steps { usual_steps_per_term } else { 0 }

  match verdict_on(model, allowed, steps, edit rng) {
    :allowed(choice) => {
      chosen = mask_of(choice.terms)
      expect working.has(chosen)
      expect choice.terms.all(term => not model.is_true(chosen - mask_of([term])))
      expect choice.is_smallest or not has_steps
      if choice.is_smallest {
        expect working.all(mask => names_in(mask).size >= choice.terms.size)
      }
    }
    :unsatisfiable(reasons) => {
      expect working.is_empty()
      for reason in reasons {
        blamed = mask_of(reason.ruled_out_by)
        expect blamed != 0 and (blamed & allowed) == 0 and model.is_true(allowed | blamed)
      }

      // The alternatives, as they're shown, add up to the expression.
      shown = read_back(reasons.map(reason => reason.alternative.text()).join(" OR "))
      for mask in subsets { expect is_met(shown, granting(mask)) == model.is_true(mask) }
    }
  }
}

// Few names are allowed, so that most expressions are unsatisfiable and yet some choices work.
test "an explanation has each alternative, and just what rules it out" (seed: u64) {
  var rng = random.new(seed)
  (model, allowed) = (draw(edit rng, 3), rng.below(256) & rng.below(256))
  :unsatisfiable(reasons) = verdict_on(model, allowed, usual_steps_per_term, edit rng) else return
  alternatives = model.alternatives()
  expect reasons.map(reason => mask_of(reason.ruled_out_by))
    == alternatives.map(alternative => alternative.blamed(allowed))

  grants = List.filled_by(256, granting)
  for at, reason in reasons {
    shown = read_back(reason.alternative.text())
    for mask, granted in grants {
      expect is_met(shown, granted) == alternatives[at].is_true(mask)
    }
  }
}

fn avoided_in(mask: Int, avoid: [Text]) -> Int {
  names_in(mask).count(name => avoid.any(license => name.cut(' ').0 == license))
}

// Each seed tries many, since few expressions have smallest sets that differ in what's avoided.
test "`avoid` picks among the smallest sets, and changes nothing else" (seed: u64) {
  var rng = random.new(seed)
  for _ in 0..20 {
    (model, allowed) = (draw(edit rng, 3), rng.below(256) | rng.below(256))
    candidates: List<Text> = ["A", "B", "C", "D", "E", "X"]
    avoid = candidates.filter(_ => rng.below(2) == 0)
    steps: u16 = if rng.below(4) == 0 { u16(rng.below(8)) } else { usual_steps_per_term }
    parsed = parser.parse(scrambled(model.written(), edit rng))
    plain = decide(parsed, policy_of(allowed, [], edit rng), steps)
    avoiding = decide(parsed, policy_of(allowed, avoid, edit rng), steps)
    if not (plain is :allowed(usual) and usual.is_smallest) {
      expect avoiding == plain
      continue
    }

    :allowed(choice) = avoiding else panic("what's avoided is still allowed")
    working = List
      .filled_by(256, mask => mask)
      .filter(mask => (mask & ~allowed) == 0 and model.is_true(mask))
    chosen = mask_of(choice.terms)
    expect choice.is_smallest and working.has(chosen)
    for mask in working {
      expect (choice.terms.size, avoided_in(chosen, avoid))
        <= (bits_in(mask).size, avoided_in(mask, avoid))
    }
  }
}

// The model lets a tie go either way. This hash is of the choices from before there was `avoid`.
test "with nothing avoided, ties go the way that they always have" {
  var rng = random.new(1), shown = ""
  for round in 0..2_000 {
    (model, allowed) = (draw(edit rng, 3), rng.below(256) | rng.below(256))
    steps: u16 = if round % 4 == 0 { 0 } else { usual_steps_per_term }
    :allowed(choice) = verdict_on(model, allowed, steps, edit rng) else continue
    shown.add("{choice.terms.map(term => term.text()).join(", ")} {choice.is_smallest}\n")
  }

  expect codec.hex(sha256.sha256(shown))
    == "4c60cd9c5be7ef58e3e8291972eaec423f53b89d29972e3b5d1c0ae39e51d421"
}

fn choose_with_all_allowed(text: Str) -> Choice {
  parsed = parser.parse(text)
  licenses = parsed.terms().map(term => Identifier(term.license))
  pairs =
    parsed.terms().filter_map(term => Pair { license: term.license, exception: try term.exception })
  :allowed(choice) = decide(parsed, Policy(licenses, pairs, [])) else panic("every term is allowed")
  choice
}

test "long lists of choices are solved exactly" {
  apart = choose_with_all_allowed(List.filled_by(400, i => "(A{i} OR B{i})").join(" AND "))
  expect apart.is_smallest and apart.terms.size == 400
  chained = choose_with_all_allowed(List.filled_by(100, i => "(A{i} OR A{i + 1})").join(" AND "))
  expect chained.is_smallest and chained.terms.size == 50
}

test "an expression like a Linux kernel package's is solved exactly" {
  others = ["BSD-2-Clause", "BSD-3-Clause", "CDDL-1.0", "Linux-OpenIB", "MIT", "Apache-2.0", "X11"]
  gpls = ["GPL-1.0-or-later", "GPL-2.0-only", "GPL-2.0-or-later", "LGPL-2.1-only"]
  own = gpls.flat_map(gpl => [copy gpl, "{gpl} WITH Linux-syscall-note"])
  dual = own.flat_map(gpl => others.map(other => "({gpl} OR {other})"))
  choice = choose_with_all_allowed("{dual.join(" AND ")} AND MIT AND {own.join(" AND ")}")
  expect choice.is_smallest and choice.terms.size == 9
}

test "an expression that outruns the search still gets a choice, which says so" {
  expect not choose_with_all_allowed(tangle()).is_smallest
}
