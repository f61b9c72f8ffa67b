// Decides whether an input could read, in one row of a batch, what an earlier row wrote.

import ./access { Access }
import ./point { Step }

// The least and the most that a read's address can exceed a write's by.
data Gap { low: i128, high: i128 }

// Returns how many of these loops, from the outermost inward, can finish each pass before they
// start the next, without the input reading anything that an earlier pass wrote.
pub fn safe_loop_count(input: Access, output: Access, loops: [Size], sizes: [Int]) -> Size {
  // The loops that have been passed are in `outer`, and no longer in the steps.
  apart = i128(input.start) - output.start
  var outer = Gap { low: apart, high: apart }, read_steps = input.steps, write_steps = output.steps
  for at, index in loops {
    read_stride = take_stride(edit read_steps, index)
    write_stride = take_stride(edit write_steps, index)
    last = sizes[index] - 1
    gap = outer
      .plus(after_an_earlier_pass(read_stride, write_stride, last))
      .plus(within_a_row(read_steps, write_steps, sizes))
    if gap.low <= 0 <= gap.high { return at }
    outer = outer.plus(reach(read_stride - write_stride, last))
  }

  loops.size
}

// Removes an index from the steps, and returns its stride.
fn take_stride(edit steps: List<Step>, index: Size) -> i128 {
  stride = steps.sum(step => if step.index == index { i128(step.stride) } else { 0 })
  steps.retain(step => step.index != index)
  stride
}

// What one loop adds if the write is in an earlier pass than the read. The extremes are at the
// first two passes, the first and the last, or the last two.
fn after_an_earlier_pass(read_stride: i128, write_stride: i128, last: Int) -> Gap {
  first_two = read_stride
  first_and_last = read_stride * last
  last_two = read_stride * last - write_stride * (last - 1)
  Gap {
    low: min(first_two, min(first_and_last, last_two)),
    high: max(first_two, max(first_and_last, last_two)),
  }
}

// What the other loops add. The read and the write can each be in any pass of those.
fn within_a_row(read_steps: [Step], write_steps: [Step], sizes: [Int]) -> Gap {
  var gap = Gap { low: 0, high: 0 }
  for step in read_steps { gap = gap.plus(reach(step.stride, sizes[step.index] - 1)) }
  for step in write_steps {
    gap = gap.plus(reach(-i128(step.stride), sizes[step.index] - 1))
  }

  gap
}

fn reach(stride: i128, last: Int) -> Gap {
  Gap { low: min(0, stride * last), high: max(0, stride * last) }
}

fn Gap.plus(self, other: Gap) -> Gap { Gap { low: @low + other.low, high: @high + other.high } }
