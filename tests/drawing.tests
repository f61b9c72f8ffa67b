// Draws random cases. What they mean is in model.tests.

import indexloops { Array }
import random { Rng }
import ./model { Case, Factor, Subscript, Term, Use }

// A case that's being drawn.
type Drawing {
  case: Case,
  has_arithmetic: Bool,
  is_batch: Bool = false,  // Whether it's meant to read its output within rows.
}

pub fn random_case(edit rng: Rng, has_arithmetic: Bool = false) -> Case {
  var case = Case { values: Map(), update: ["=", "=", "+=", "-="][rng.below(4)] }

  // Two of these are names that the package would choose for itself.
  for index in ["i", "j", "sum", "at"] {
    size = if rng.chance(0.15) { rng.below(2) } else { rng.between(2, 4) }
    if has_arithmetic and rng.chance(0.5) { case.ranged.add(index) }
    first = if case.ranged.has(index) { rng.between(-2, 2) } else { 0 }
    case.values[index] = List.filled_by(size, n => first + n)
  }

  var drawing = Drawing { case, has_arithmetic }
  _ = drawing.new_use(edit rng)
  drawing.finished(edit rng)
}

// A case whose output has several dimensions, and is often read with the widest ones left alone.
pub fn random_batch(edit rng: Rng) -> Case {
  loop {
    has_arithmetic = rng.chance(0.5)
    var case = random_case(edit rng, has_arithmetic)
    (case.uses, case.terms) = ([case.uses[0]], [])
    if case.uses[0].subscripts.size < 2 or case.batch_dimensions().is_empty() { continue }
    return Drawing { case, has_arithmetic, is_batch: true }.finished(edit rng)
  }
}

// Draws the right side of a case that has its output.
fn Drawing.finished(take self, edit rng: Rng) -> Case {
  terms = @new_terms(edit rng, 2)
  Case { ..@case, terms }
}

fn Drawing.new_terms(edit self, edit rng: Rng, depth: Int) -> List<Term> {
  List.filled_by(if rng.chance(0.5) { 1 } else { rng.between(2, 3) }, _ => {
    factors = List.filled_by(rng.between(1, depth + 2), _ => @new_factor(edit rng, depth))
    Term { sign: if rng.chance(0.25) { -1 } else { 1 }, factors }
  })
}

fn Drawing.new_factor(edit self, edit rng: Rng, depth: Int) -> Factor {
  match rng.below(12) {
    0 => :number(rng.below(9))
    1 | 2 if depth > 0 => :group(@new_terms(edit rng, depth - 1))
    3 => :use(@case.uses[0])
    4..=7 if @is_batch => :use(@output_within_rows(edit rng))
    4 if @has_arithmetic => :use(@shifted_output(edit rng))
    else => :use(@new_use(edit rng))
  }
}

fn Drawing.new_subscript(self, edit rng: Rng) -> Subscript {
  index = @case.values.keys()[rng.below(4)]
  if not @has_arithmetic or (rng.chance(0.3) and @case.values[index].all(n => n >= 0)) {
    return :alone(index)
  }

  var parts = List<(Int, Text?)>()
  for _ in 0..rng.below(4) {
    parts.push(([1, 1, 1, -1, -1, 2, -2, 3, 0][rng.below(9)], @case.values.keys()[rng.below(4)]))
  }

  lowest = @case.reached(:parts(parts)).min() else 0
  parts.insert(rng.below(parts.size + 1), (margin(edit rng) - lowest, none))
  :parts(parts)
}

// How far a subscript stays from an edge. Now and then it just crosses it.
fn margin(edit rng: Rng) -> Int {
  if rng.chance(0.005) { -1 } else { rng.below(3) }
}

// The output's array, with any subscripts replaced for which another that fits is found.
fn Drawing.shifted_output(edit self, edit rng: Rng) -> Use {
  var use = @case.uses[0]
  for at, size in @case.uses[0].array.dimensions {
    subscript = @new_subscript(edit rng)
    if subscript is :parts(_) and @case.reached(subscript).all(n => n < size) {
      use.subscripts[at] = subscript
    }
  }

  @case.uses.push(use)
  use
}

// The same, but the subscripts of one or more of the widest dimensions are kept.
fn Drawing.output_within_rows(edit self, edit rng: Rng) -> Use {
  var use = @case.uses[0]
  widest = use.widest_first()
  for at in widest.last_items(rng.below(widest.size)) {
    (subscript, size) = (@new_subscript(edit rng), use.array.dimensions[at])
    is_exact = subscript is :alone(index) and not @case.ranged.has(index)
    reached = @case.reached(subscript)
    if reached.all(n => n < size) and (not is_exact or reached.size == size) {
      use.subscripts[at] = subscript
    }
  }

  @case.uses.push(use)
  use
}

fn Drawing.new_use(edit self, edit rng: Rng) -> Use {
  subscripts = List.filled_by(rng.below(4), _ => @new_subscript(edit rng))
  dimensions = subscripts.map(subscript => {
    is_exact = subscript is :alone(index) and not @case.ranged.has(index)
    max(
      (@case.reached(subscript).max() else -1) + 1 + if is_exact { 0 } else { margin(edit rng) },
      0,
    )
  })

  var array = Array { name: "a{@case.uses.size}", dimensions }
  match rng.below(3) {
    0 => {}
    1 => array.layout = :column_major
    else => {
      // Only an input's elements may coincide.
      var strides = List.filled(dimensions.size, 0)
      var room = 1
      var order = List.filled_by(dimensions.size, at => at)
      rng.shuffle(edit order)
      for at in order {
        stride = if @case.uses.is_empty() { room + rng.below(2) } else { rng.below(room + 2) }
        room += stride * max(array.dimensions[at] - 1, 0)
        strides[at] = if rng.chance(0.3) { -stride } else { stride }
      }

      array.layout = :strides(strides)
      array.offset = room - 1
    }
  }

  array.offset += rng.below(3)
  if rng.chance(0.06) { array.storage = "a0" }
  @case.uses.push(Use { array, subscripts })
  Use { array, subscripts }
}

// A case for a test to fill in, whose indices i0, i1 and so on have these sizes.
pub fn blank_case(sizes: [Int]) -> Case {
  var case = Case { values: Map(), update: "=" }
  for at, size in sizes { case.values["i{at}"] = List.filled_by(size, n => n) }
  case
}

// Adds an array with these indices, which is as likely to be column-major as row-major. With a
// `pitch`, a small matrix has its rows or columns as far apart as a large one does.
pub fn new_array(edit case: Case, indices: [Int], edit rng: Rng, pitch: Int? = none) -> Factor {
  is_column_major = rng.chance(0.5)
  array = Array {
    name: "a{case.uses.size}",
    dimensions: indices.map(index => case.values["i{index}"].size),
    layout: match pitch {
      some(far) if indices.size == 2 => :strides(if is_column_major { [1, far] } else { [far, 1] })
      else => if is_column_major { :column_major } else { :row_major }
    },
  }

  use = Use { array, subscripts: indices.map(index => Subscript.alone("i{index}")) }
  case.uses.push(use)
  :use(use)
}
