// Visits the parts of finished code, in the order of its text.

import ./code { Element, Statement, Value }

// All that's in a statement, including a loop's body, comes between its `begin` and its `end`.
pub type Visit =
  | begin(read Statement)
  | end(read Statement)
  | product(Size)  // How many factors it has.
  | element(read Element)

pub fn walk(statements: [Statement], visit: fn(Visit)) {
  for statement in statements {
    visit(:begin(statement))
    match statement {
      :repeat(inner) => walk(inner.body, visit)
      :declare_offset(_, _) | :declare_accumulator(_) => {}
      :declare_constant(_, value) => walk_value(value, visit)
      :store(place, _, value) => {
        if place is :element(element) { visit(:element(element)) }
        walk_value(value, visit)
      }
    }

    visit(:end(statement))
  }
}

fn walk_value(value: Value, visit: fn(Visit)) {
  match value {
    :number(_) | :load(:variable(_)) => {}
    :load(:element(element)) => visit(:element(element))
    :product(factors) => {
      visit(:product(factors.size))
      for factor in factors { walk_value(factor, visit) }
    }
    :terms(terms) => for term in terms { walk_value(term.value, visit) }
  }
}

// Changes each element that's read or written. `walk` can't, since it only borrows the code.
pub fn edit_elements(edit statements: [Statement], change: fn(edit Element)) {
  // allow(may-not-terminate): each call visits a part of what its caller does.
  for edit statement in statements {
    match edit statement {
      :repeat(inner) => edit_elements(edit inner.body, change)
      :declare_offset(_, _) | :declare_accumulator(_) => {}
      :declare_constant(_, value) => edit_loads(edit value, change)
      :store(place, _, value) => {
        if edit place is :element(element) { change(edit element) }
        edit_loads(edit value, change)
      }
    }
  }
}

fn edit_loads(edit value: Value, change: fn(edit Element)) {
  // allow(may-not-terminate): each call visits a part of what its caller does.
  match edit value {
    :number(_) | :load(:variable(_)) => {}
    :load(:element(element)) => change(edit element)
    :product(factors) => for edit factor in factors { edit_loads(edit factor, change) }
    :terms(terms) => for edit term in terms { edit_loads(edit term.value, change) }
  }
}
