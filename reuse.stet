// Lets a temporary take the place of an earlier one of its size, once that's no longer needed.

import ./code { Code, Element, Statement, Value }
import ./memory { Storage }

// Statements are numbered in the order of the text. A temporary is needed from `first` to just
// before `end`.
data Life { first: Size, end: Size }

pub fn reuse_temporaries(edit code: Code) {
  if code.temporaries.size < 2 { return }
  var survey = Survey { parameter_count: code.parameters.size }
  survey.block(edit code.body)
  lives = List.filled_by(code.temporaries.size, at => survey.life(code.parameters.size + at))

  // Each temporary either keeps its own array, or is given that of a `host`.
  var hosts = List.filled_by(lives.size, at => Size(at))
  var free_from = Map<Storage, Map<Size, Size>>()
  for at in hosts.sorted_by(each => lives[each].first) {
    edit arrays = free_from.get_or_insert(code.temporaries[at], Map())
    hosts[at] = arrays.keys().first_where(host => arrays[host] <= lives[at].first) else at
    arrays[hosts[at]] = lives[at].end
  }

  var kept = List<Storage>(), numbers = Map<Size, Size>()
  for at, host in hosts {
    if host == at {
      numbers[at] = code.parameters.size + kept.size
      kept.push(code.temporaries[at])
    }
  }

  code.temporaries = kept
  renumber(edit code.body, code.parameters.size, hosts.map(host => numbers[host]))
}

// Finds where each temporary is first and last used. A use is known by the numbers of the loops
// around it, followed by that of its own statement.
type Survey {
  parameter_count: Size,
  ends: List<Size> = [],  // For each statement, the number of the first one that follows all of it.
  around: List<Size> = [],
  first_uses: Map<Size, List<Size>> = Map(),
  last_uses: Map<Size, List<Size>> = Map(),
}

fn Survey.block(edit self, edit statements: [Statement]) {
  // allow(may-not-terminate): each call visits a part of what its caller does.
  for edit statement in statements {
    number = @ends.size
    @ends.push(number)
    @around.push(number)
    if edit statement is :repeat(inner) { @block(edit inner.body) }
    for_each_element(edit statement, (edit element) => @note(element.view.storage))
    _ = @around.pop()
    @ends[number] = @ends.size
  }
}

fn Survey.note(edit self, storage: Size) {
  if storage < @parameter_count { return }
  if not @first_uses.has(storage) { @first_uses[storage] = @around }
  @last_uses[storage] = @around
}

// A loop that has only some of the uses needs the temporary from its first pass to its last. One
// that has all of them fills it afresh in each pass.
fn Survey.life(self, storage: Size) -> Life {
  (first, last) = (@first_uses[storage], @last_uses[storage])
  var level = 0
  while first[level] == last[level] { level += 1 }  // Filling it and reading it are two statements.
  Life { first: first[level], end: @ends[last[level]] }
}

fn renumber(edit statements: [Statement], parameter_count: Size, storages: [Size]) {
  // allow(may-not-terminate): each call visits a part of what its caller does.
  for edit statement in statements {
    if edit statement is :repeat(inner) { renumber(edit inner.body, parameter_count, storages) }
    for_each_element(edit statement, (edit element) => {
      if storages.get(element.view.storage - parameter_count) is some(storage) {
        element.view = element.view.in_storage(storage)
      }
    })
  }
}

// Visits the elements that a statement names itself, and not those in a loop's body.
fn for_each_element(edit statement: Statement, visit: fn(edit Element)) {
  match edit statement {
    :repeat(_) | :declare_offset(_, _) | :declare_accumulator(_) => {}
    :declare_constant(_, value) => for_each_load(edit value, visit)
    :store(place, _, value) => {
      if edit place is :element(element) { visit(edit element) }
      for_each_load(edit value, visit)
    }
  }
}

fn for_each_load(edit value: Value, visit: fn(edit Element)) {
  // allow(may-not-terminate): each call visits a part of what its caller does.
  match edit value {
    :number(_) | :load(:variable(_)) => {}
    :load(:element(element)) => visit(edit element)
    :product(factors) => for edit factor in factors { for_each_load(edit factor, visit) }
    :terms(terms) => for edit term in terms { for_each_load(edit term.value, visit) }
  }
}
