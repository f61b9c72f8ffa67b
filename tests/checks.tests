// Runs the text of a case's routine, and compares all that it does with the model.

import indexloops { generate }
import random { Rng }
import ./machine { Machine, infix, lisp, run, updated }
import ./model { Case }

pub fn check(case: Case, edit rng: Rng) {
  max_temporary: Int? = match rng.below(10) {
    0..=2 => rng.below(9)
    3 | 4 => 0
    else => none
  }

  check_within(max_temporary, case, edit rng)
}

pub fn check_within(max_temporary: Int?, case: Case, edit rng: Rng) {
  (has_updates, counts_from_one) = (rng.chance(0.7), rng.chance(0.3))
  var language = if rng.chance(0.5) {
    lisp(has_updates, counts_from_one)
  } else {
    infix(has_updates, counts_from_one)
  }

  if rng.chance(0.3) { language.max_value_depth = rng.below(4) }
  routine = generate(
    "f",
    case.formula(),
    case.arrays(),
    language,
    max_temporary,
  ) catch :leaves_dimension(overrun) {
    expect case.overruns().has(overrun)
    return
  }

  expect case.overruns().is_empty()

  // Only the elements that the formula names can be read, and not the gaps between them.
  var before = Map<Text, List<Int?>>()
  for parameter in routine.parameters {
    before[parameter.storage] = List.filled(parameter.size, none)
  }

  for use in case.uses {
    for address in case.addresses(use) { before[use.storage()][address] = Int.wrap(rng.next()) }
  }

  output = case.uses[0]
  var expected = copy before, writable = Set<(Text, Int)>(), plain_count = 0
  var totals = Map<Int, Int>()
  for point in case.points(Map(), output.indices()) {
    address = output.address(point)
    totals[address] = (totals.get(address) else 0) +% case.value(case.terms, point, before)
    plain_count += case.plain_count(case.terms, point)
  }

  for address, total in totals {
    expected["a0"][address] = updated(before["a0"][address], case.update, total)
    writable.add(("a0", address))
  }

  machine = run(routine.source, before.values())
  for storage, contents in expected { expect machine.buffers[storage] == contents }
  expect machine.writes.all(write => writable.has(write) or not before.has(write.0))
  expect routine.temporary_elements
    == machine.buffers.values()[before.size..].sum(buffer => buffer.size)
  if max_temporary is some(limit) {
    expect machine.buffers.all((name, buffer) => {
      before.has(name) or name == "result" or buffer.size <= limit
    })
  }

  expect machine.multiplications == routine.multiplications
  expect machine.offset_multiplications == routine.offset_multiplications
  expect routine.multiplications <= plain_count
  if language.max_value_depth is some(limit) {
    expect machine.value_depth <= max(limit, 1) + if language.add_assign is none { 1 } else { 0 }
  }

  if not case.has_neighbor() { check_rows(case, machine) }

  // With no room for tables, the only temporary is the one for shared storage.
  if max_temporary == 0 {
    var room = 1
    for size in output.array.dimensions { room *= size }
    expect routine.temporary_elements <= room
    if case.reads_apart() { expect routine.temporary_elements == 0 }
  }
}

// A temporary for shared storage holds at most one row, and no row is returned to once it's left.
fn check_rows(case: Case, machine: Machine) {
  temporary = machine.buffers.get("result") else return
  batch = case.batch_dimensions()
  var row_size = 1
  for at, size in case.uses[0].array.dimensions {
    if not batch.has(at) { row_size *= size }
  }

  expect temporary.size <= row_size

  rows = case.rows()
  var visited = machine.visits.filter(visit => visit.0 == "a0").map(visit => rows[visit.1])
  visited.dedup()
  expect visited.size == Set.of(visited).size
}
