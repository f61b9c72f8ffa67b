// Checks finished code for any access outside its array, whatever the planner did to produce it.

import ./code { Code, Element, Loop, Offset, Part, Place, Statement, Value }
import ./point {
  Point, Subscript, Whole, add_stride, address_at, are_in_range, moved, names_an_element,
  subscripts_at, travel, value_at, weighted,
}
import ./view { View, distance }

// What a variable holds. An offset is spelled out in terms of the loops' indices.
type Known = index_below(Int) | offset(Offset)
type Scope = Map<Size, Known>

// Whether a run touches only elements of declared arrays, each subscript within its own dimension.
pub fn stays_in_bounds(code: Code) -> Bool {
  claim if result { is_safe(code) }

  var scope = Scope()
  block_fits(code, code.body, edit scope)
}

// Careful: this runs for every loop, so copying the scope would make large routines slow.
fn block_fits(code: Code, statements: [Statement], edit scope: Scope) -> Bool {
  claim if result {
    are_same(scope, old scope) and every point: Point {
      if within(point, old scope) { block_is_safe(code, statements, point) }
    }
  }

  var locals = List<Size>()
  for at, statement in statements {
    invariant every point: Point {
      if within(point, old scope) {
        within(after(statements[..at], point), scope)
          and block_is_safe(code, statements[..at], point)
      }
    }

    invariant extends(scope, old scope, locals)

    match statement {
      :repeat(inner) => if not loop_fits(code, inner, edit scope) { return false }
      :declare_offset(variable, offset) => {
        if scope.has(variable) { return false }
        known = spelled_out(offset, scope) else return false
        declare(edit scope, variable, :offset(known))
        locals.push(variable)
      }
      :declare_constant(_, value) => if not value_fits(code, value, scope) { return false }
      :declare_accumulator(_) => {}
      :store(place, _, value) => {
        if place is :element(element) and not may_write(code, element) { return false }
        if not (place_fits(code, place, scope) and value_fits(code, value, scope)) { return false }
      }
    }
  }

  while locals.pop() is some(variable) {
    invariant extends(scope, old scope, locals)

    _ = scope.swap_remove(variable)
  }

  true
}

fn loop_fits(code: Code, inner: Loop, edit scope: Scope) -> Bool {
  claim if result {
    are_same(scope, old scope) and every point: Point {
      if within(point, old scope) {
        within(point, scope) and every n in 0..inner.size {
          block_is_safe(code, inner.body, moved(point, inner.index, n))
        }
      }
    }
  }

  if scope.has(inner.index) { return false }
  declare(edit scope, inner.index, :index_below(inner.size))
  if not block_fits(code, inner.body, edit scope) { return false }
  _ = scope.swap_remove(inner.index)
  true
}

fn declare(edit scope: Scope, variable: Size, take known: Known) {
  require not scope.has(variable)
  claim scope.has(variable) and every other: Size {
    other == variable or scope.get(other) == (old scope).get(other)
  }

  claim every point: Point {
    every value: Whole {
      if within(point, old scope) and describes(old known, value.n, point, old scope) {
        within(moved(point, variable, value.n), scope)
      }
    }
  }

  scope[variable] = known
}

fn value_fits(code: Code, value: Value, scope: Scope) -> Bool {
  claim if result {
    every point: Point {
      if within(point, scope) { value_is_safe(code, value, point) }
    }
  }

  match value {
    :number(_) => true
    :load(place) => place_fits(code, place, scope)
    :product(factors) => factors.all(factor => value_fits(code, factor, scope))
    :terms(terms) => terms.all(term => value_fits(code, term.value, scope))
  }
}

fn place_fits(code: Code, place: Place, scope: Scope) -> Bool {
  claim if result {
    every point: Point {
      if within(point, scope) { place_is_safe(code, place, point) }
    }
  }

  :element(element) = place else return true
  offset = spelled_out(element.offset, scope) else return false
  wanted = offset_for(element, code.sizes, scope) else return false
  is_declared(code, element.view)
    and offset.constant == wanted.constant
    and are_equal(offset.parts, wanted.parts)
}

fn is_declared(code: Code, view: View) -> Bool {
  if view.storage < code.parameters.size { return code.arrays.has(view) }
  code.temporaries.get(view.storage - code.parameters.size) is some(temporary)
    and view.end <= temporary.size
}

fn may_write(code: Code, element: Element) -> Bool {
  element.view.storage >= code.parameters.size
    or (element.view == code.output and element.subscripts.value == code.output_subscripts)
}

// Returns the offset that an element should have, or none if a subscript doesn't fit.
fn offset_for(element: Element, sizes: [Int], scope: Scope) -> Offset? {
  claim if result is some(found) {
    every point: Point {
      if within(point, scope) {
        names_an_element(element.view, element.subscripts, point)
          and every subscript in element.subscripts { are_in_range(subscript.steps, sizes, point) }
          and offset_at(found, point) == address_at(element.view, element.subscripts, point)
      }
    }
  }

  axes = element.view.axes
  subscripts = element.subscripts
  if subscripts.size != axes.size { return none }
  var offset = Offset { constant: element.view.start, parts: [] }
  for at, axis in axes {
    invariant every point: Point {
      offset_at(offset, point)
        == element.view.start + distance(axes[..at], subscripts_at(subscripts, point)[..at])
    }

    if not subscript_fits(subscripts[at], axis.size, sizes, scope) { return none }
    add_scaled(edit offset, subscripts[at], axis.stride)
  }

  offset
}

fn add_scaled(edit offset: Offset, subscript: Subscript, scale: Int) {
  claim every point: Point {
    offset_at(offset, point)
      == offset_at(old offset, point)
        + scale * (subscript.constant + travel(subscript.steps, point))
  }

  offset.constant += scale * subscript.constant
  for at, step in subscript.steps {
    invariant every point: Point {
      offset_at(offset, point)
        == offset_at(old offset, point)
          + scale * (subscript.constant + travel(subscript.steps[..at], point))
    }

    offset.parts.push(Part { variable: step.index, stride: scale * step.stride })
  }
}

// Whether a subscript stays inside its dimension. Each of its loops also has to cover exactly its
// index's values, since one that stopped short would leave terms out.
fn subscript_fits(subscript: Subscript, dimension: Int, sizes: [Int], scope: Scope) -> Bool {
  claim if result {
    every point: Point {
      if within(point, scope) { is_inside(subscript, dimension, sizes, point) }
    }
  }

  var low = i128(subscript.constant), high = i128(subscript.constant)
  for at, step in subscript.steps {
    invariant every point: Point {
      if within(point, scope) {
        are_in_range(subscript.steps[..at], sizes, point)
          and low <= subscript.constant + travel(subscript.steps[..at], point) <= high
      }
    }

    some(:index_below(size)) = scope.get(step.index) else return false
    if sizes.get(step.index) != size { return false }
    reach = i128(step.stride) * (size - 1)
    if step.stride < 0 { low += reach } else { high += reach }
  }

  0 <= low and high < dimension
}

spec fn is_inside(subscript: Subscript, dimension: Int, sizes: [Int], point: Point) -> Bool {
  are_in_range(subscript.steps, sizes, point)
    and 0 <= subscript.constant + travel(subscript.steps, point) < dimension
}

// Replaces each named offset by what it holds. Returns none if a variable isn't in scope.
fn spelled_out(offset: Offset, scope: Scope) -> Offset? {
  claim if result is some(found) {
    every point: Point {
      if within(point, scope) {
        offset_at(found, point) == offset_at(offset, point) and uses_only(found.parts, scope)
      }
    }
  }

  var found = Offset { constant: offset.constant, parts: [] }
  for at, part in offset.parts {
    invariant every point: Point {
      if within(point, scope) {
        offset_at(found, point) == offset.constant + total(offset.parts[..at], point)
          and uses_only(found.parts, scope)
      }
    }

    match try scope.get(part.variable) {
      :index_below(_) => found.parts.push(part)
      :offset(named) => {
        if part.stride != 1 { return none }
        found.constant += named.constant
        found.parts.extend(named.parts)
      }
    }
  }

  found
}

// Whether each variable has the same stride in both, once its repeats are added together.
fn are_equal(a: [Part], b: [Part]) -> Bool {
  claim if result {
    every point: Point { total(a, point) == total(b, point) }
  }

  var gaps = Map<Size, Int>()
  for at, part in a {
    invariant every point: Point { weighted(gaps, point) == total(a[..at], point) }

    add_stride(edit gaps, part.variable, part.stride)
  }

  for at, part in b {
    invariant every point: Point {
      weighted(gaps, point) == total(a, point) - total(b[..at], point)
    }

    add_stride(edit gaps, part.variable, -part.stride)
  }

  gaps.all((_, gap) => gap == 0)
}

spec fn are_same(a: Scope, b: Scope) -> Bool {
  every variable: Size { a.get(variable) == b.get(variable) }
}

// The scope is the outer one with these new variables, each listed once.
spec fn extends(scope: Scope, outer: Scope, locals: [Size]) -> Bool {
  every at, variable in locals {
    scope.has(variable) and not outer.has(variable) and not locals[..at].has(variable)
  }
    and every variable: Size {
      locals.has(variable) or scope.get(variable) == outer.get(variable)
    }
}

spec fn within(point: Point, scope: Scope) -> Bool {
  every variable, known in scope { describes(known, value_at(point, variable), point, scope) }
}

spec fn describes(known: Known, value: Int, point: Point, scope: Scope) -> Bool {
  match known {
    :index_below(size) => 0 <= value < size
    :offset(offset) => value == offset_at(offset, point) and uses_only(offset.parts, scope)
  }
}

proof fn others_are_ignored(parts: [Part], point: Point, variable: Size, n: Int) {
  about total(parts, moved(point, variable, n))
  claim if every part in parts { part.variable != variable } {
    total(parts, moved(point, variable, n)) == total(parts, point)
  }
}

spec fn uses_only(parts: [Part], scope: Scope) -> Bool {
  every part in parts { scope.has(part.variable) }
}

// What follows says how code runs, and what it may touch.

pub spec fn is_safe(code: Code) -> Bool { block_is_safe(code, code.body, SpecMap()) }

spec fn total(parts: [Part], point: Point) -> Int {
  parts.sum(part => part.stride * value_at(point, part.variable))
}

spec fn offset_at(offset: Offset, point: Point) -> Int {
  offset.constant + total(offset.parts, point)
}

spec fn after(statements: [Statement], point: Point) -> Point {
  last = statements.last() else return point
  before = after(statements[..statements.size - 1], point)
  :declare_offset(variable, offset) = last else return before
  moved(before, variable, offset_at(offset, before))
}

spec fn block_is_safe(code: Code, statements: [Statement], point: Point) -> Bool {
  every at, statement in statements {
    statement_is_safe(code, statement, after(statements[..at], point))
  }
}

spec fn statement_is_safe(code: Code, statement: Statement, point: Point) -> Bool {
  match statement {
    :repeat(inner) => every n in 0..inner.size {
      block_is_safe(code, inner.body, moved(point, inner.index, n))
    }
    :declare_offset(_, _) | :declare_accumulator(_) => true
    :declare_constant(_, value) => value_is_safe(code, value, point)
    :store(place, _, value) => is_writable(code, place)
      and place_is_safe(code, place, point)
      and value_is_safe(code, value, point)
  }
}

spec fn value_is_safe(code: Code, value: Value, point: Point) -> Bool {
  match value {
    :number(_) => true
    :load(place) => place_is_safe(code, place, point)
    :product(factors) => every factor in factors { value_is_safe(code, factor, point) }
    :terms(terms) => every term in terms { value_is_safe(code, term.value, point) }
  }
}

// Of the caller's arrays, only the output is written, and only by its own subscripts.
spec fn is_writable(code: Code, place: Place) -> Bool {
  :element(element) = place else return true
  element.view.storage >= code.parameters.size
    or (element.view == code.output and element.subscripts.value == code.output_subscripts)
}

// The offset is that of the very element that the subscripts name. That's in one of the caller's
// arrays, or within the size that a temporary is declared with.
spec fn place_is_safe(code: Code, place: Place, point: Point) -> Bool {
  :element(element) = place else return true
  view = element.view
  address = offset_at(element.offset, point)
  names_an_element(view, element.subscripts, point)
    and every subscript in element.subscripts { are_in_range(subscript.steps, code.sizes, point) }
    and address == address_at(view, element.subscripts, point)
    and if view.storage < code.parameters.size {
      code.arrays.has(view)
    } else {
      code.temporaries.get(view.storage - code.parameters.size) is some(temporary)
        and 0 <= address < temporary.size
    }
}
