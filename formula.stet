// Reads a formula, such as "y[i] = A[i,j] * x[j] + b[i]", without looking at its arrays.

import scan
import ./problem { Problem }

pub data Formula {
  output: Reference,
  update: Update,
  terms: List<Term>,
  ranges: List<GivenRange> = [],
}

pub type Update = set | add | subtract

// An array and its subscripts. A scalar has none.
pub data Reference { array: Text, subscripts: List<WrittenSubscript> }
pub data Term { is_negated: Bool, factors: List<Factor> }
pub type Factor = number(Text) | element(Reference) | group(List<Term>)

// Only an index that's written alone takes its size from its dimension.
pub type WrittenSubscript = alone(Text) | arithmetic(List<Multiple>)

// A multiple of an index, or with no index, a whole number.
pub data Multiple { times: Int, index: Text? = none }

// Both ends are included.
pub data Range { first: Int, last: Int }
pub data GivenRange { index: Text, range: Range }

pub spec fn Formula.has_range(self, index: Text) -> Bool {
  any given in @ranges { given.index == index }
}

pub fn Range.is_empty(self) -> Bool { @last < @first }

pub fn WrittenSubscript.parts(self) -> List<Multiple> {
  match self {
    :alone(index) => [Multiple { times: 1, index }]
    :arithmetic(parts) => parts
  }
}

// Lists each index wherever it's written, even if it cancels out.
pub fn Reference.indices(self) -> List<Text> {
  claim every index: Text {
    result.has(index) == any subscript in @subscripts { has_index(subscript, index) }
  }

  var found = List<Text>()
  for subscript in @subscripts {
    match subscript {
      :alone(index) => found.push(index)
      :arithmetic(parts) => found.append(parts.filter_map(part => part.index))
    }
  }

  found
}

pub spec fn has_index(subscript: WrittenSubscript, index: Text) -> Bool {
  match subscript {
    :alone(name) => name == index
    :arithmetic(parts) => any part in parts { part.index == index }
  }
}

pub spec fn Formula.mentions(self, reference: Reference) -> Bool {
  reference == @output or appears_in(@terms, reference)
}

pub spec fn appears_in(terms: [Term], reference: Reference) -> Bool {
  any term in terms {
    any factor in term.factors { is_or_holds(factor, reference) }
  }
}

pub spec fn is_or_holds(factor: Factor, reference: Reference) -> Bool {
  match factor {
    :number(_) => false
    :element(element) => element == reference
    :group(terms) => appears_in(terms, reference)
  }
}

const digits = ascii_set("0123456789")
const name_bytes = ascii_set_where(c => c is 'a'..='z' | 'A'..='Z' | '0'..='9' | '_')

// Names go into source text, so they're limited to what nearly every language accepts.
pub fn is_name(text: Str) -> Bool {
  claim result
    == (text.size > 0 and every at, c in text.bytes {
      c is 'a'..='z' | 'A'..='Z' or (at > 0 and c is '0'..='9' | '_')
    })

  text.get(0) is some(first) and first.is_letter() and text.bytes.all(c => name_bytes.has(c))
}

pub fn parse(text: Str) -> Formula {
  var input = scan.new(text)
  parse_formula(edit input) catch e {
    fail Problem.syntax(match e {
      scan.ParseError(error) => error
      TooDeep(_) => input.error("parentheses are nested too deeply")
    })
  }
}

fn parse_formula(edit input: scan.Scanner) -> Formula {
  output = parse_reference(edit input)
  update = parse_update(edit input)
  terms = parse_terms(edit input)

  // No name can follow a term, so `for` is only a keyword here.
  var ranges = List<GivenRange>()
  if input.eat_keyword("for", name_bytes) {
    ranges.push(parse_range(edit input))
    while input.eat_token(",") { ranges.push(parse_range(edit input)) }
  }

  if input.skip_to_token() is not none {
    fail input.error(if ranges.is_empty() { "expected +, - or *" } else { "expected a comma" })
  }

  Formula { output, update, terms, ranges }
}

fn parse_range(edit input: scan.Scanner) -> GivenRange {
  index = parse_name(edit input, "an index")
  input.expect_token("=")
  first = parse_end(edit input)
  input.expect_token("..")
  GivenRange { index, range: Range { first, last: parse_end(edit input) } }
}

fn parse_end(edit input: scan.Scanner) -> Int {
  sign = parse_sign(edit input)
  parse_whole(edit input, sign)
}

fn parse_update(edit input: scan.Scanner) -> Update {
  if input.eat_token("=") { return :set }
  if input.eat_token("+=") { return :add }
  if input.eat_token("-=") { return :subtract }
  fail input.error("expected =, += or -=")
}

fn parse_terms(edit input: scan.Scanner) -> List<Term> {
  max_depth 100  // This keeps a formula from overflowing the stack.

  var terms = List<Term>()
  loop {
    terms.push(parse_term(edit input))

    // The sign is left for the next term to read.
    if input.skip_to_token() is not some('+' | '-') { return terms }
  }
}

fn parse_term(edit input: scan.Scanner) -> Term {
  var term = Term { is_negated: false, factors: [] }
  loop {
    if input.eat_token("-") {
      term.is_negated = not term.is_negated
    } else if not input.eat_token("+") {
      term.factors.push(parse_factor(edit input))
      if not input.eat_token("*") { return term }
    }
  }
}

fn parse_factor(edit input: scan.Scanner) -> Factor {
  if input.eat_token("(") {
    terms = parse_terms(edit input)
    input.expect_token(")")
    return :group(terms)
  }

  match input.skip_to_token() {
    some('0'..='9' | '.') => :number(parse_number(edit input))
    some('a'..='z' | 'A'..='Z') => :element(parse_reference(edit input))
    else => fail input.error("expected an array, a number or (")
  }
}

// Returns the number with no leading zeros, which C would take for octal, and with a digit on each
// side of any point.
fn parse_number(edit input: scan.Scanner) -> Text {
  start = input.offset()
  while input.eat("0") {}
  whole = input.eat_while(digits)
  fraction = if input.eat(".") { input.eat_while(digits) } else { "" }
  exponent_start = input.offset()
  if input.eat("e") or input.eat("E") {
    _ = input.eat("-") or input.eat("+")
    input.skip_while(digits)
  }

  if input.text_since(start).to_float() is none {
    fail input.error_at(start, "expected a finite number")
  }

  var number: Text = if whole.is_empty() { "0" } else { whole }
  if not fraction.is_empty() { number.add(".{fraction}") }
  number + input.text_since(exponent_start)
}

fn parse_reference(edit input: scan.Scanner) -> Reference {
  array = parse_name(edit input, "an array")
  var subscripts = List<WrittenSubscript>()
  if input.eat_token("[") and not input.eat_token("]") {
    subscripts.push(parse_subscript(edit input))
    while input.eat_token(",") { subscripts.push(parse_subscript(edit input)) }
    input.expect_token("]")
  }

  Reference { array, subscripts }
}

fn parse_subscript(edit input: scan.Scanner) -> WrittenSubscript {
  _ = input.skip_to_token()
  start = input.offset()
  first_sign = parse_sign(edit input)
  var parts: List<Multiple> = [parse_multiple(edit input, first_sign)]
  while input.skip_to_token() is some('+' | '-') {
    sign = if input.eat("+") { 1 } else { parse_sign(edit input) }
    parts.push(parse_multiple(edit input, sign))
  }

  text = input.text_since(start).trim_end()
  if is_name(text) { :alone(text) } else { :arithmetic(parts) }
}

fn parse_multiple(edit input: scan.Scanner, sign: Int) -> Multiple {
  match input.skip_to_token() {
    some('0'..='9') => {
      times = parse_whole(edit input, sign)
      Multiple {
        times,
        index: if input.eat_token("*") { parse_name(edit input, "an index") } else { none },
      }
    }
    some('a'..='z' | 'A'..='Z') => {
      index = parse_name(edit input, "an index")
      Multiple {
        times: if input.eat_token("*") { parse_whole(edit input, sign) } else { sign },
        index,
      }
    }
    else => fail input.error("expected an index or a whole number")
  }
}

fn parse_sign(edit input: scan.Scanner) -> Int {
  if input.eat_token("-") { -1 } else { 1 }
}

fn parse_whole(edit input: scan.Scanner, sign: Int) -> Int {
  if input.skip_to_token() is not some('0'..='9') { fail input.error("expected a whole number") }
  start = input.offset()
  "{if sign < 0 { "-" } else { "" }}{input.eat_while(digits)}".to_int()
    else fail input.error_at(start, "expected a number that fits in 64 bits")
}

fn parse_name(edit input: scan.Scanner, what: Str) -> Text {
  _ = input.skip_to_token()
  start = input.offset()
  name = input.eat_while(name_bytes)
  if not is_name(name) { fail input.error_at(start, "expected the name of {what}") }
  name
}
