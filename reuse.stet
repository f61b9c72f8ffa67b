// Lets a temporary take the place of an earlier one of its size, once that's no longer needed.

import ./code { Code }
import ./memory { Storage }
import ./walk { Visit, edit_elements, walk }

// Statements are numbered in the order of the text. A temporary is needed from `first` to just
// before `end`.
data Life { first: Size, end: Size }

pub fn reuse_temporaries(edit code: Code) {
  if code.temporaries.size < 2 { return }
  var survey = Survey { parameter_count: code.parameters.size }
  walk(code.body, visit => survey.record(visit))
  lives = List.filled_by(code.temporaries.size, at => survey.life(code.parameters.size + at))

  // Each temporary either keeps its own array, or is given that of a `host`.
  var hosts = List.filled_by(lives.size, at => Size(at))
  var free_from = Map<Storage, Map<Size, Size>>()
  for at in hosts.sorted_by(each => lives[each].first) {
    edit arrays = free_from.get_or_insert(code.temporaries[at], Map())
    hosts[at] = arrays.keys().first_where(host => arrays[host] <= lives[at].first) else at
    arrays[hosts[at]] = lives[at].end
  }

  var kept = List<Storage>(), numbers = Map<Size, Size>()
  for at, host in hosts {
    if host == at {
      numbers[at] = code.parameters.size + kept.size
      kept.push(code.temporaries[at])
    }
  }

  code.temporaries = kept
  (storages, first_temporary) = (hosts.map(host => numbers[host]), code.parameters.size)
  edit_elements(edit code.body, (edit element) => {
    if storages.get(element.view.storage - first_temporary) is some(storage) {
      element.view = element.view.in_storage(storage)
    }
  })
}

// Finds where each temporary is first and last used. A use is known by the numbers of the loops
// around it, followed by that of its own statement.
type Survey {
  parameter_count: Size,
  ends: List<Size> = [],  // For each statement, the number of the first one that follows all of it.
  around: List<Size> = [],
  first_uses: Map<Size, List<Size>> = Map(),
  last_uses: Map<Size, List<Size>> = Map(),
}

fn Survey.record(edit self, visit: Visit) {
  match visit {
    :begin(_) => {
      number = @ends.size
      @ends.push(number)
      @around.push(number)
    }
    :end(_) => {
      number = @around.pop() else panic("a statement ends after it begins")
      @ends[number] = @ends.size
    }
    :element(element) => @note(element.view.storage)
    :product(_) => {}
  }
}

fn Survey.note(edit self, storage: Size) {
  if storage < @parameter_count { return }
  if not @first_uses.has(storage) { @first_uses[storage] = @around }
  @last_uses[storage] = @around
}

// A loop that has only some of the uses needs the temporary from its first pass to its last. One
// that has all of them fills it afresh in each pass.
fn Survey.life(self, storage: Size) -> Life {
  (first, last) = (@first_uses[storage], @last_uses[storage])
  var level = 0
  while first[level] == last[level] { level += 1 }  // Filling it and reading it are two statements.
  Life { first: first[level], end: @ends[last[level]] }
}
