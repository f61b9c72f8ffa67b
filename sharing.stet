// Decides whether writing the output could overwrite an input before it's read.

import ./access { Access, is_reached, meets }
import ./batch { misses_earlier_passes, row_loops }
import ./expression { Assignment, reads }
import ./point { Point, subscripts_at, sweep_has_the_point, values_at }
import ./view { View, no_overlap_is_missed }

pub type Sharing =
  // No input meets the output.
  | apart

  // Each element of the output is read only to work out its own new value.
  | same_element

  // It takes a temporary, which holds one pass of these row loops. With none, that's all that's
  // written.
  | overlapping(List<Size>)

pub fn sharing(assignment: Assignment) -> Sharing {
  claim if result == :apart {
    every input in reads(assignment.value) {
      never_meets(input, assignment.output, assignment.sizes())
    }
  }

  claim if result == :same_element {
    every input in reads(assignment.value) {
      meets_only_its_own(input, assignment.output, assignment.sizes())
    }
  }

  // No row reads what an earlier row wrote, by any name.
  claim if result is :overlapping(loops) {
    every input in reads(assignment.value) {
      every at, index in loops {
        misses_earlier_passes(input, assignment.output, loops[..at], index, assignment.sizes())
      }
    }
  }

  output = assignment.output
  sizes = assignment.sizes()
  near = assignment.value.accesses().filter(input => may_meet(input, output, sizes))
  if near.is_empty() { return :apart }

  is_once = output.names_each_once(sizes)
  if is_once and near.all(input => is_in_step(input, output)) { return :same_element }

  // A temporary that's only there for the sake of other arrays stays whole.
  if near.all(input => not input.names_output or (is_once and is_in_step(input, output))) {
    return :overlapping([])
  }

  :overlapping(row_loops(assignment.batch_indices, near, output, sizes))
}

fn may_meet(input: Access, output: Access, sizes: [Int]) -> Bool {
  claim result or never_meets(input, output, sizes)

  if not input.view.may_overlap(output.view) {
    proof apart_never_meet(input, output, sizes)  // Each stays in its own array's stretch.
    return false
  }

  (read_part, written_part) = (input.footprint(sizes), output.footprint(sizes))
  if read_part.may_overlap(written_part) { return true }
  proof apart_footprints_never_meet(input, read_part, output, written_part, sizes)
  false
}

fn is_in_step(input: Access, output: Access) -> Bool {
  claim every sizes: List<Int> {
    if result and output.is_one_to_one(sizes) { meets_only_its_own(input, output, sizes) }
  }

  input.start == output.start and input.steps == output.steps
}

spec fn never_meets(input: Access, output: Access, sizes: [Int]) -> Bool {
  every reading: Point {
    every writing: Point { not meets(input, reading, output, writing, sizes) }
  }
}

// An element of the output is only read by the one combination of indices that names it.
spec fn meets_only_its_own(input: Access, output: Access, sizes: [Int]) -> Bool {
  every reading: Point {
    every writing: Point {
      if meets(input, reading, output, writing, sizes) and is_reached(output, reading, sizes) {
        values_at(output.steps, reading) == values_at(output.steps, writing)
      }
    }
  }
}

proof fn apart_never_meet(input: Access, output: Access, sizes: [Int]) {
  require not input.view.may_overlap(output.view)
  claim never_meets(input, output, sizes)

  prove every reading: Point {
    every writing: Point {
      if meets(input, reading, output, writing, sizes) { input.view.may_overlap(output.view) }
    }
  } by {
    no_overlap_is_missed(
      input.view,
      subscripts_at(input.subscripts, reading),
      output.view,
      subscripts_at(output.subscripts, writing),
    )
  }
}

proof fn apart_footprints_never_meet(
  input: Access,
  read_part: View,
  output: Access,
  written_part: View,
  sizes: [Int],
) {
  require input.has_footprint(read_part, sizes), output.has_footprint(written_part, sizes)
  require not read_part.may_overlap(written_part)
  claim never_meets(input, output, sizes)

  prove every reading: Point {
    every writing: Point {
      if meets(input, reading, output, writing, sizes) { read_part.may_overlap(written_part) }
    }
  } by {
    sweep_has_the_point(read_part.axes, input.steps, sizes, reading)
    sweep_has_the_point(written_part.axes, output.steps, sizes, writing)
    no_overlap_is_missed(
      read_part,
      values_at(input.steps, reading),
      written_part,
      values_at(output.steps, writing),
    )
  }
}
