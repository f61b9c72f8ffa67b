// Checks finished code for any access outside its array, whatever the planner did to produce it.

import ./code { Offset, Part, Place, Statement, Value }

// The values that an integer variable takes, from low to high inclusive.
data Range { low: Int, high: Int }
type Scope = Map<Size, Range>

// Whether every element that a run touches lies between the first and the last of its array.
pub fn stays_in_bounds(statements: [Statement]) -> Bool {
  claim if result { is_safe(statements) }

  block_fits(statements, Map())
}

fn block_fits(statements: [Statement], outer: Scope) -> Bool {
  claim if result {
    every values: Values {
      if within(values, outer) { block_is_safe(statements, values) }
    }
  }

  var scope = copy outer
  for at, statement in statements {
    invariant every values: Values {
      if within(values, outer) {
        within(after(statements[..at], values), scope) and block_is_safe(statements[..at], values)
      }
    }

    match statement {
      :repeat(inner) => {
        var inside = copy scope
        inside[inner.index] = Range { low: 0, high: inner.size - 1 }
        if not block_fits(inner.body, inside) { return false }
      }
      :declare_offset(variable, offset) =>
        scope[variable] = range_of(offset, scope) else return false
      :declare_constant(_, value) => if not value_fits(value, scope) { return false }
      :declare_accumulator(_) => {}
      :store(place, _, value) => {
        if not (place_fits(place, scope) and value_fits(value, scope)) { return false }
      }
    }
  }

  true
}

fn value_fits(value: Value, scope: Scope) -> Bool {
  claim if result {
    every values: Values {
      if within(values, scope) { value_is_safe(value, values) }
    }
  }

  match value {
    :number(_) => true
    :load(place) => place_fits(place, scope)
    :product(factors) => factors.all(factor => value_fits(factor, scope))
    :terms(terms) => terms.all(term => value_fits(term.value, scope))
  }
}

fn place_fits(place: Place, scope: Scope) -> Bool {
  claim if result {
    every values: Values {
      if within(values, scope) { place_is_safe(place, values) }
    }
  }

  :element(element) = place else return true
  range = range_of(element.offset, scope) else return false
  element.view.first <= range.low and range.high < element.view.end
}

// Returns none if the offset uses a variable that isn't in scope.
fn range_of(offset: Offset, scope: Scope) -> Range? {
  claim if result is some(found) {
    every values: Values {
      if within(values, scope) {
        found.low <= offset.constant + total(offset.parts, values) <= found.high
      }
    }
  }

  var range = Range { low: offset.constant, high: offset.constant }
  for part in offset.parts {
    known = try scope.get(part.variable)
    range.low += part.stride * if part.stride < 0 { known.high } else { known.low }
    range.high += part.stride * if part.stride < 0 { known.low } else { known.high }
  }

  range
}

// What follows says how code runs, for the claims above.

// An integer of any size, so that an offset which overflows would count as out of bounds.
spec data Whole { n: Int }
type Values = SpecMap<Size, Whole>

pub spec fn is_safe(statements: [Statement]) -> Bool { block_is_safe(statements, SpecMap()) }

spec fn within(values: Values, scope: Scope) -> Bool {
  every variable, range in scope {
    values.get(variable) is some(value) and range.low <= value.n <= range.high
  }
}

spec fn total(parts: [Part], values: Values) -> Int {
  parts.sum(part => part.stride * (values.get(part.variable)?.n else 0))
}

spec fn after(statements: [Statement], values: Values) -> Values {
  last = statements.last() else return values
  before = after(statements[..statements.size - 1], values)
  :declare_offset(variable, offset) = last else return before
  before.with_entry(variable, Whole { n: offset.constant + total(offset.parts, before) })
}

spec fn block_is_safe(statements: [Statement], values: Values) -> Bool {
  every at, statement in statements {
    statement_is_safe(statement, after(statements[..at], values))
  }
}

spec fn statement_is_safe(statement: Statement, values: Values) -> Bool {
  match statement {
    :repeat(inner) => every n in 0..inner.size {
      block_is_safe(inner.body, values.with_entry(inner.index, Whole { n }))
    }
    :declare_offset(_, _) | :declare_accumulator(_) => true
    :declare_constant(_, value) => value_is_safe(value, values)
    :store(place, _, value) => place_is_safe(place, values) and value_is_safe(value, values)
  }
}

spec fn value_is_safe(value: Value, values: Values) -> Bool {
  match value {
    :number(_) => true
    :load(place) => place_is_safe(place, values)
    :product(factors) => every factor in factors { value_is_safe(factor, values) }
    :terms(terms) => every term in terms { value_is_safe(term.value, values) }
  }
}

spec fn place_is_safe(place: Place, values: Values) -> Bool {
  :element(element) = place else return true
  element.view.first
    <= element.offset.constant + total(element.offset.parts, values)
    < element.view.end
}
