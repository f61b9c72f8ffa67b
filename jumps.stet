// Mends a nest whose innermost loop jumps through memory, as one down a column of a large matrix
// does. Another loop can go innermost, or the work can go by way of a *strip*, which is a temporary
// along one loop. A sum can be added up in a strip, or the column can be copied to one.
//
// Each `path` here lists all of the loops around some work, from the outermost inward.

import ./expression { Node }
import ./order { loop_order }
import ./point { Step }
import ./room { Room, deepest_table }

// This many floats fill a cache of 32 KB. A loop over a shorter stretch can skip about for free.
const cache_elements = 4096

// A shorter loop isn't worth making innermost.
const min_inner_passes = 8

// A copy that's read fewer times isn't worth making.
const min_copy_reads = 8

// A penalty rates how badly a nest jumps, from 0, and only serves to compare two ways of doing the
// same work. It counts each array once, however often the loops run. A jump that a copy mends is
// still worse than none, since that often leaves an accumulator, which is slower than a strip.
const unmended_penalty = 3
const copied_penalty = 1

// Whether a loop skips elements, over a stretch that would fill the cache.
pub fn is_jump(stride: Int, size: Int) -> Bool {
  stride.abs() > 1 and size > 2 and i128(stride.abs()) * size >= cache_elements
}

// Moves the best loop of a nest innermost, if that lowers its penalty and repeats no sum.
pub fn straightened(
  room: Room,
  open: [Size],
  order: [Size],
  written: [Step],
  body: Node,
) -> List<Size> {
  var best = copy order, least = nest_penalty(room, open, order, written, body)
  for index in reverse order {
    if least == 0 { break }
    moved = order.filter(other => other != index) + [index]
    if room.indices[index].size < min_inner_passes or not room.allows(open, moved, body) {
      continue
    }

    found = nest_penalty(room, open, moved, written, body)
    if found < least { (best, least) = (moved, found) }
  }

  best
}

// The penalty of a nest. If there are sums in its innermost loop, only they matter.
pub fn nest_penalty(room: Room, open: [Size], order: [Size], written: [Step], body: Node) -> Int {
  path = open + order
  inside = Inside(room, path, body)
  if inside.sums.is_empty() { return loop_penalty(room, path, inside.reads, written) }
  inside.sums.sum(sum => {
    (plain, by_strip) = ways_to_add_up(room, path, sum)
    if order.is_empty() { plain } else { min(plain, by_strip else plain) }
  })
}

// Whether a sum is better worked out in a strip along the last loop, than one element at a time.
pub fn prefers_strip(room: Room, path: [Size], sum: Node) -> Bool {
  (plain, by_strip) = ways_to_add_up(room, path, sum)
  by_strip is some(found) and found < plain
}

// Where to copy what an array has along the last loop. Returns how many loops go around the copy,
// or none if it isn't worth making.
pub fn copy_depth(room: Room, path: [Size], steps: [Step]) -> Size? {
  last = try path.last()
  if not jumps_along(room, last, steps) or not room.fits([last]) { return none }
  outer = path[..path.size - 1]
  depth = (outer.find_last_where(index => steps.any(step => step.index == index)) else -1) + 1
  if room.count(outer[depth..]) >= min_copy_reads { depth } else { none }
}

// How many passes each sum makes that's worked out in the last of these loops.
pub fn innermost_sum_sizes(room: Room, path: [Size], body: Node) -> List<Int> {
  Inside(room, path, body).sums
    .map(sum => if sum.kind is :sum(summed, _) { room.count(summed) } else { 1 })
}

// The penalty of a sum in an accumulator, and that in a strip if it can have one.
fn ways_to_add_up(room: Room, path: [Size], sum: Node) -> (Int, Int?) {
  :sum(summed, body) = sum.kind else panic("only a sum is added up")
  order = loop_order(summed, [], body, room.indices)
  plain = sum_penalty(room, path, order, body)

  last = path.last() else return (plain, none)
  (outer, with_last) = (path[..path.size - 1], order + [last])
  may_have_strip = room.indices[last].size >= min_inner_passes
    and room.fits([last])
    and room.allows(outer, with_last, body)
  (plain, if may_have_strip { sum_penalty(room, outer, with_last, body) } else { none })
}

// A sum that can't be worked out inside the open loops without repeats counts as a jump.
fn sum_penalty(room: Room, open: [Size], order: [Size], body: Node) -> Int {
  path = open + order
  repeats = room.without_repeats(open, order, body) is none
  loop_penalty(room, path, Inside(room, path, body).reads, [])
    + if repeats { unmended_penalty } else { 0 }
}

// The penalty of the last loop, for the arrays that it reads and writes itself.
fn loop_penalty(room: Room, path: [Size], reads: [List<Step>], written: [Step]) -> Int {
  last = path.last() else return 0
  reading = reads
    .filter(steps => jumps_along(room, last, steps))
    .sum(steps => if copy_depth(room, path, steps) is none {
      unmended_penalty
    } else {
      copied_penalty
    })

  reading + if jumps_along(room, last, written) { unmended_penalty } else { 0 }
}

pub fn jumps_along(room: Room, index: Size, steps: [Step]) -> Bool {
  steps.any(step => step.index == index and is_jump(step.stride, room.indices[index].size))
}

// What's left in a nest's innermost loop, once all that can be is lifted out or tabulated.
data Inside { reads: List<List<Step>> = [], sums: List<read Node> = [] }

fn Inside.new(room: Room, path: [Size], body: Node) -> Inside {
  var inside = Inside {}, pending: List<read Node> = [body]
  while pending.pop() is some(node) {
    match node.kind {
      :number(_) => {}
      :element(access) => inside.reads.push(access.steps)
      _ if is_lifted(room, path, node) => {}
      :product(factors) => for factor in factors { pending.push(factor) }
      :terms(terms) => for term in terms { pending.push(term.node) }
      :sum(_, _) => inside.sums.push(node)
    }
  }

  inside
}

// Whether a node is worked out before the last loop, in a variable or in a table.
fn is_lifted(room: Room, path: [Size], node: Node) -> Bool {
  if deepest_table(path, node.indices) == path.size { return false }
  not node.indices.has(path[path.size - 1]) or room.can_tabulate(path, node.indices)
}
