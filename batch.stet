// Finds how an update in place can go through a batch one row at a time, so that its temporary only
// has to hold one row.
//
// The *batch indices* come from how the formula is written, and a *row* is the part of the output
// with one value for each. Another array in the output's storage may still read an earlier row. So
// the *row loops*, which go around the whole update, are as many of those indices as are safe.

import ./access { Access, meets }
import ./formula { Formula }
import ./indices { references }
import ./point { Point, Step, Whole, are_in_range, travel, value_at }
import ./view { View }

// Returns the indices of the output's batch dimensions, from the largest stride to the smallest.
// Each is listed once, even if it stands in two of them.
pub fn batch_indices(formula: Formula, output: View) -> List<Text> {
  uses = references(formula.terms).filter(use => use.array == formula.output.array)
  var found = List<Text>()
  for at in output.widest_first() {
    if output.axes[at].size == 1 { continue }
    subscript = formula.output.subscripts[at]
    :alone(index) = subscript else break
    if uses.any(use => use.subscripts[at] != subscript) { break }
    found.push_unique(index)
  }

  found
}

// Returns the row loops, outermost first. They stop at the first of the batch indices, which are
// the `candidates`, in whose loop one of the inputs might read what an earlier pass wrote.
pub fn row_loops(candidates: [Size], inputs: [Access], output: Access, sizes: [Int]) -> List<Size> {
  claim every input in inputs {
    every at, index in result {
      misses_earlier_passes(input, output, result[..at], index, sizes)
    }
  }

  if candidates.is_empty() { return [] }
  var count = candidates.size
  for input in inputs {
    count = safe_loop_count(input, output, candidates[..count], sizes)
  }

  candidates[..count]
}

// The least and the most that a read's address can exceed a write's by.
data Gap { low: i128, high: i128 }

// Returns how many of these loops, from the outermost inward, can finish each pass before they
// start the next, without the input reading anything that an earlier pass wrote.
fn safe_loop_count(input: Access, output: Access, loops: [Size], sizes: [Int]) -> Size {
  claim result <= loops.size
  claim every at in 0..result {
    misses_earlier_passes(input, output, loops[..at], loops[at], sizes)
  }

  // The loops that have been passed are in `outer`, and no longer in the steps.
  apart = i128(input.start) - output.start
  var outer = Gap { low: apart, high: apart }, read_steps = input.steps, write_steps = output.steps
  for at, index in loops {
    invariant every n in 0..at {
      misses_earlier_passes(input, output, loops[..n], loops[n], sizes)
    }

    invariant every step in read_steps { input.steps.has(step) }
    invariant every step in write_steps { output.steps.has(step) }
    invariant every reading: Point {
      every writing: Point {
        if are_in_one_pass(loops[..at], sizes, reading, writing) {
          outer.has(rest_of(input, read_steps, reading) - rest_of(output, write_steps, writing))
        }
      }
    }

    read_stride = take_stride(edit read_steps, index)
    write_stride = take_stride(edit write_steps, index)
    last = sizes[index] - 1
    gap = outer
      .plus(after_an_earlier_pass(read_stride, write_stride, last))
      .plus(within_a_row(read_steps, sizes))
      .minus(within_a_row(write_steps, sizes))
    if gap.low <= 0 <= gap.high { return at }
    outer = outer.plus(reach(read_stride - write_stride, last))
  }

  loops.size
}

// Removes an index from the steps, and returns its stride.
fn take_stride(edit steps: List<Step>, index: Size) -> i128 {
  claim every step in steps { (old steps).has(step) }
  claim every point: Point {
    travel(old steps, point) == result * value_at(point, index) + travel(steps, point)
  }

  stride = steps.sum(step => if step.index == index { i128(step.stride) } else { 0 })
  steps.retain(step => step.index != index)
  stride
}

// What one loop adds if the write is in an earlier pass than the read. The extremes are at the
// first two passes, the first and the last, or the last two.
fn after_an_earlier_pass(read_stride: i128, write_stride: i128, last: Int) -> Gap {
  claim every reading: Whole {
    every writing: Whole {
      if 0 <= writing.n < reading.n <= last {
        result.has(read_stride * reading.n - write_stride * writing.n)
      }
    }
  }

  first_two = read_stride
  first_and_last = read_stride * last
  last_two = read_stride * last - write_stride * (last - 1)
  Gap {
    low: min(first_two, min(first_and_last, last_two)),
    high: max(first_two, max(first_and_last, last_two)),
  }
}

// What the other loops add to one address. The read and the write can each be in any pass of those.
fn within_a_row(steps: [Step], sizes: [Int]) -> Gap {
  claim every point: Point {
    if are_in_range(steps, sizes, point) { result.has(travel(steps, point)) }
  }

  var gap = Gap { low: 0, high: 0 }
  for at, step in steps {
    invariant every point: Point {
      if are_in_range(steps, sizes, point) { gap.has(travel(steps[..at], point)) }
    }

    gap = gap.plus(reach(step.stride, sizes[step.index] - 1))
  }

  gap
}

fn reach(stride: i128, last: Int) -> Gap {
  claim every pass: Whole {
    if 0 <= pass.n <= last { result.has(stride * pass.n) }
  }

  Gap { low: min(0, stride * last), high: max(0, stride * last) }
}

fn Gap.plus(self, other: Gap) -> Gap { Gap { low: @low + other.low, high: @high + other.high } }
fn Gap.minus(self, other: Gap) -> Gap { Gap { low: @low - other.high, high: @high - other.low } }

spec fn Gap.has(self, n: Int) -> Bool { @low <= n <= @high }

// An access's address, without what these steps add to it.
spec fn rest_of(access: Access, steps: [Step], point: Point) -> Int {
  access.start + travel(access.steps, point) - travel(steps, point)
}

// In any one pass of the outer loops, the input never reads what the output wrote in an earlier
// pass of this index's loop.
pub spec fn misses_earlier_passes(
  input: Access,
  output: Access,
  outer: [Size],
  index: Size,
  sizes: [Int],
) -> Bool {
  every reading: Point {
    every writing: Point {
      if are_in_one_pass(outer, sizes, reading, writing)
          and sizes.get(index) is some(size)
          and 0 <= value_at(writing, index) < value_at(reading, index) < size {
        not meets(input, reading, output, writing, sizes)
      }
    }
  }
}

spec fn are_in_one_pass(loops: [Size], sizes: [Int], a: Point, b: Point) -> Bool {
  every index in loops {
    sizes.get(index) is some(size)
      and 0 <= value_at(a, index) < size
      and value_at(a, index) == value_at(b, index)
  }
}
