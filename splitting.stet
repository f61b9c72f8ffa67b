// Spreads a value over several statements if its operators nest too deeply for a compiler. Each
// operator keeps its operands, so rounding doesn't change.

import ./code { Code, Loop, SignedValue, Statement, Value }

// A statement always has room for one operator, even if the limit is less.
pub fn split_deep_values(edit code: Code, limit: Int) {
  var splitter = Splitter { limit: max(limit, 1), numbers: replace(edit code.numbers, []) }
  code.body = splitter.block(code.body)
  code.numbers = take splitter.numbers
}

// `written` has the statements so far of the block that's being split.
type Splitter { limit: Int, numbers: List<Text>, written: List<Statement> = [] }

// A value, and how deeply its operators nest.
data Measured { value: Value, depth: Int }

fn Splitter.block(edit self, statements: [Statement]) -> List<Statement> {
  outer = replace(edit @written, [])
  for statement in statements {
    rewritten: Statement = match statement {
      :repeat(inner) =>
        :repeat(Loop { index: inner.index, size: inner.size, body: @block(inner.body) })
      :declare_constant(constant, value) => :declare_constant(constant, @split(value).value)
      :store(place, update, value) => :store(place, update, @split(value).value)
      :declare_offset(_, _) | :declare_accumulator(_) => statement
    }

    @written.push(rewritten)
  }

  replace(edit @written, outer)
}

fn Splitter.split(edit self, value: Value) -> Measured {
  match value {
    :number(_) | :load(_) => Measured { value, depth: 0 }
    :product(factors) => @product(factors)
    :terms(terms) => @terms(terms)
  }
}

fn Splitter.product(edit self, factors: [Value]) -> Measured {
  var chain = List<Value>(), depth = 0
  for factor in factors {
    if depth == @limit { (chain, depth) = ([@name(:product(chain))], 0) }
    next = @operand(factor)
    depth = max(depth, next.depth) + if chain.is_empty() { 0 } else { 1 }
    chain.push(next.value)
  }

  Measured { value: :product(chain), depth }
}

fn Splitter.terms(edit self, terms: [SignedValue]) -> Measured {
  var chain = List<SignedValue>(), depth = 0
  for term in terms {
    if depth == @limit {
      (chain, depth) = ([SignedValue { is_negated: false, value: @name(:terms(chain)) }], 0)
    }

    next = @operand(term.value)
    depth = max(depth, next.depth) + if chain.is_empty() and not term.is_negated { 0 } else { 1 }
    chain.push(SignedValue { is_negated: term.is_negated, value: next.value })
  }

  Measured { value: :terms(chain), depth }
}

// Leaves room for one more operator above the value.
fn Splitter.operand(edit self, value: Value) -> Measured {
  split = @split(value)
  if split.depth < @limit { split } else { Measured { value: @name(split.value), depth: 0 } }
}

fn Splitter.name(edit self, take value: Value) -> Value {
  constant = @numbers.size
  @numbers.push("value")
  @written.push(:declare_constant(constant, value))
  :load(:variable(constant))
}
