// Reads license expressions in SPDX's syntax. WITH binds tightest, then AND, and then OR.
// Operators and identifiers may be in any case.
import scan
import ./expression { Expression, Term }

const max_nesting = 100

// The colon is for "DocumentRef-x:LicenseRef-y", and the plus for "GPL-2.0+".
const word_chars = ascii_set("ABCDEFGHIJKLMNOPQRSTUVWXYZabcdefghijklmnopqrstuvwxyz0123456789.-:+")

// Whether a word can name a license or an exception.
pub fn is_identifier(word: Str) -> Bool {
  name = word.trim_suffix("+")
  first = name.get(0) else return false
  (first.is_letter() or first.is_digit())
    and name.bytes.all(byte => word_chars.has(byte) and byte != '+')
    and not ["and", "or", "with"].any(operator => name.equals_no_case_ascii(operator))
}

// Fails with a scan.ParseError. An identifier that comes in several cases gets its first spelling
// throughout, so that the result's terms can be compared with `==`.
pub fn parse(text: Str) -> Expression {
  var parser = Parser { input: scan.new(text) }
  parsed = parser.disjunction(0)
  if parser.input.skip_to_token() is not none { fail parser.input.error("expected AND or OR") }
  parsed
}

type Parser { input: scan.Scanner, spellings: Map<Text, Text> = Map() }

fn Parser.disjunction(edit self, nesting: Int) -> Expression {
  // allow(may-not-terminate): each round of the recursion adds to `nesting`, up to `max_nesting`.
  var operands: List<Expression> = [@conjunction(nesting)]
  while @eat_operator("or") { operands.push(@conjunction(nesting)) }
  join(operands, (left, right) => :either(left, right))
}

fn Parser.conjunction(edit self, nesting: Int) -> Expression {
  var operands: List<Expression> = [@operand(nesting)]
  while @eat_operator("and") { operands.push(@operand(nesting)) }
  join(operands, (left, right) => :both(left, right))
}

fn Parser.operand(edit self, nesting: Int) -> Expression {
  if @input.eat_token("(") {
    if nesting == max_nesting {
      fail @input.error("parentheses are nested over {max_nesting} deep")
    }

    inner = @disjunction(nesting + 1)
    if not @input.eat_token(")") {
      fail @input.error("expected AND, OR or a closing parenthesis")
    }

    return inner
  }

  license = @identifier("a license")
  if not @eat_operator("with") { return :term(Term { license }) }
  :term(Term { license, exception: @identifier("an exception") })
}

fn Parser.identifier(edit self, wanted: Str) -> Text {
  _ = @input.skip_to_token()
  start = @input.offset()
  word = @input.eat_word(word_chars)
  if not is_identifier(word) { fail @input.error_at(start, "expected {wanted}") }
  copy @spellings.get_or_insert(word.lower_ascii(), word)
}

fn Parser.eat_operator(edit self, operator: Str) -> Bool {
  var ahead = copy @input
  if not ahead.eat_word(word_chars).equals_no_case_ascii(operator) { return false }
  @input = ahead
  true
}

// The tree is balanced, so that a long chain doesn't recurse deeply, and a search can halve it.
fn join(
  take operands: List<Expression>,
  combine: fn(take Expression, take Expression) -> Expression,
) -> Expression {
  require not operands.is_empty()

  if operands.size == 1 { return operands.remove(0) }
  right = operands.split_off(operands.size / 2)
  combine(join(operands, combine), join(right, combine))
}
