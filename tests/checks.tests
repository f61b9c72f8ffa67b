// Runs the text of a case's routine, and compares all that it does with the model.

import indexloops { Language, Routine, generate }
import random { Rng }
import ./machine { Machine, infix, lisp, run, updated }
import ./model { Case }

// What each storage holds. An element is none if it mustn't be read.
type Buffers = Map<Text, List<Int?>>

pub fn check(case: Case, edit rng: Rng) {
  max_temporary: Int? = match rng.below(10) {
    0..=2 => rng.below(9)
    3 | 4 => 0
    else => none
  }

  check_within(max_temporary, case, edit rng)
}

pub fn check_within(max_temporary: Int?, case: Case, edit rng: Rng) {
  language = random_language(edit rng)
  routine = generate(
    "f",
    case.formula(),
    case.arrays(),
    language,
    max_temporary,
  ) catch :leaves_dimension(overrun) {
    expect case.overruns().has(overrun)
    return
  }

  expect case.overruns().is_empty()

  before = random_buffers(case, routine, edit rng)
  machine = run(routine.source, before.values())
  check_answer(case, before, machine)
  check_counts(case, routine, machine)
  check_value_depth(language, machine)
  if max_temporary is some(limit) { check_room(limit, case, routine, machine) }
  if not case.has_neighbor() { check_rows(case, machine) }
}

fn random_language(edit rng: Rng) -> Language {
  (has_updates, counts_from_one) = (rng.chance(0.7), rng.chance(0.3))
  var language = if rng.chance(0.5) {
    lisp(has_updates, counts_from_one)
  } else {
    infix(has_updates, counts_from_one)
  }

  if rng.chance(0.3) { language.max_value_depth = rng.below(4) }
  language
}

// Only the elements that the formula names can be read, and not the gaps between them.
fn random_buffers(case: Case, routine: Routine, edit rng: Rng) -> Buffers {
  var buffers = Buffers()
  for parameter in routine.parameters {
    buffers[parameter.storage] = List.filled(parameter.size, none)
  }

  for use in case.uses {
    for address in case.addresses(use) { buffers[use.storage()][address] = Int.wrap(rng.next()) }
  }

  buffers
}

// Each element that the output names gets its total, and no other of the caller's is even written.
fn check_answer(case: Case, before: Buffers, machine: Machine) {
  output = case.uses[0]
  var totals = Map<Int, Int>()
  for point in case.points(Map(), output.indices()) {
    address = output.address(point)
    totals[address] = (totals.get(address) else 0) +% case.value(case.terms, point, before)
  }

  var expected = copy before, writable = Set<(Text, Int)>()
  for address, total in totals {
    expected["a0"][address] = updated(before["a0"][address], case.update, total)
    writable.add(("a0", address))
  }

  for storage, contents in expected { expect machine.buffers[storage] == contents }
  expect machine.writes.all(write => writable.has(write) or not before.has(write.0))
}

// The counts are those of the run, which multiplies no more often than the formula as written.
fn check_counts(case: Case, routine: Routine, machine: Machine) {
  expect machine.multiplications == routine.multiplications
  expect machine.offset_multiplications == routine.offset_multiplications
  expect routine.temporary_elements == temporaries(routine, machine).sum(((_, size)) => size)

  points = case.points(Map(), case.uses[0].indices())
  expect routine.multiplications <= points.sum(point => case.plain_count(case.terms, point))
}

fn check_value_depth(language: Language, machine: Machine) {
  limit = language.max_value_depth else return
  expect machine.value_depth <= max(limit, 1) + if language.add_assign is none { 1 } else { 0 }
}

// Only the temporary for shared storage may pass the limit.
fn check_room(limit: Int, case: Case, routine: Routine, machine: Machine) {
  expect temporaries(routine, machine).all(((name, size)) => name == "result" or size <= limit)

  // With no room for tables, that's the only temporary.
  if limit == 0 {
    var output_size = 1
    for size in case.uses[0].array.dimensions { output_size *= size }
    expect routine.temporary_elements <= output_size
    if case.reads_apart() { expect routine.temporary_elements == 0 }
  }
}

// The name and the size of each array that the run declared.
fn temporaries(routine: Routine, machine: Machine) -> List<(Text, Int)> {
  machine.buffers.map((name, buffer) => (copy name, Int(buffer.size)))[routine.parameters.size..]
}

// A temporary for shared storage holds at most one row, and no row is returned to once it's left.
fn check_rows(case: Case, machine: Machine) {
  temporary = machine.buffers.get("result") else return
  batch = case.batch_dimensions()
  var row_size = 1
  for at, size in case.uses[0].array.dimensions {
    if not batch.has(at) { row_size *= size }
  }

  expect temporary.size <= row_size

  rows = case.rows()
  var visited = machine.visits.filter(visit => visit.0 == "a0").map(visit => rows[visit.1])
  visited.dedup()
  expect visited.size == Set.of(visited).size
}
