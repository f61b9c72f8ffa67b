// Decides whether writing the output could overwrite an input before it's read.

import ./access { Access }
import ./expression { Node, reads }
import ./point { Point, address_at, names_an_element, subscripts_at }
import ./view { Subscripts, has_distinct_elements, no_overlap_is_missed }

// With `same_element`, each element of the output is read only to work out its own new value.
pub type Sharing = apart | same_element | overlapping

pub fn sharing(output: Access, value: Node) -> Sharing {
  proved require has_distinct_elements(output.view)
  claim if result == :apart {
    every input in reads(value) { never_meets(input, output) }
  }

  claim if result == :same_element {
    every input in reads(value) { meets_only_its_own(input, output) }
  }

  near = value.accesses().filter(input => input.view.may_overlap(output.view))
  prove every input in reads(value) { near.has(input) or never_meets(input, output) } by {
    if not near.has(input) { apart_never_meet(input, output) }
  }

  if near.is_empty() { return :apart }
  if near.all(input => is_in_step(input, output)) { :same_element } else { :overlapping }
}

fn is_in_step(input: Access, output: Access) -> Bool {
  claim if result and has_distinct_elements(output.view) { meets_only_its_own(input, output) }

  input.start == output.start and input.steps == output.steps
}

// What the input reads at one point of the loops is what the output writes at another.
spec fn meets(input: Access, reading: Point, output: Access, writing: Point) -> Bool {
  names_an_element(input.view, input.subscripts, reading)
    and names_an_element(output.view, output.subscripts, writing)
    and input.view.storage == output.view.storage
    and address_at(input.view, input.subscripts, reading)
      == address_at(output.view, output.subscripts, writing)
}

spec fn never_meets(input: Access, output: Access) -> Bool {
  every reading: Point {
    every writing: Point { not meets(input, reading, output, writing) }
  }
}

// An element of the output is only read at the points that are working out that same element.
spec fn meets_only_its_own(input: Access, output: Access) -> Bool {
  every reading: Point {
    every writing: Point {
      if meets(input, reading, output, writing)
          and names_an_element(output.view, output.subscripts, reading) {
        subscripts_at(output.subscripts, reading) == subscripts_at(output.subscripts, writing)
      }
    }
  }
}

proof fn apart_never_meet(input: Access, output: Access) {
  require not input.view.may_overlap(output.view)
  claim never_meets(input, output)

  prove every reading: Point {
    every writing: Point {
      if meets(input, reading, output, writing) { input.view.may_overlap(output.view) }
    }
  } by {
    no_overlap_is_missed(
      input.view,
      subscripts_at(input.subscripts, reading),
      output.view,
      subscripts_at(output.subscripts, writing),
    )
  }
}
