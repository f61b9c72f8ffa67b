// Groups a product's factors, so that the slower ones can be lifted.

part of plan

// Sets the factors that change most often apart from the others, whose product can then be lifted.
fn Planner.multiply(edit self, factors: [Node]) -> Value {
  may_regroup = factors.all(factor => @has_levels_to_spare(factor))
  groups = if may_regroup { @fastest(factors) } else { [] }
  if groups.is_empty() { return :product(factors.map(factor => @value(factor))) }
  :product(set_apart(factors, groups).map(part => @value(part)))
}

// Returns the sets of indices whose factors are best multiplied last, in that order. It takes all
// that it can before the rest might be lifted, so that a product is only regrouped a few times for
// each of its indices, however many factors it has.
fn Planner.fastest(self, factors: [Node]) -> List<List<Size>> {
  var groups = Set.of(factors.map(factor => factor.indices)).keys()
  if factors.size == 2 or groups.size == 1 { return [] }

  var users = Map<Size, Int>()
  for group in groups {
    for index in group { users.increment(index) }
  }

  groups.sort_by(
    group => (not @row_loops.any(index => group.has(index)), -@builder.depth_of(group), -group.size)
  )
  groups.insert(0, groups.remove(@best_left_out(groups, users)))

  var count = 0
  loop {
    taken = groups[count]
    count += 1
    for index in taken { users[index] -= 1 }
    if groups.size - count <= 2 or taken.any(index => users[index] < 2) {
      return groups[..count].reversed()
    }
  }
}

// Finds the group to multiply last. That's the first, unless the rest wouldn't fit in a table, or
// there's a row loop. That's outermost whatever it costs, so going by depth would leave
// `2 * a[i] * s[n]` unlifted. Then it's the one without which the rest are multiplied least often.
fn Planner.best_left_out(self, groups: [List<Size>], users: Map<Size, Int>) -> Size {
  if @row_loops.is_empty() and @room.can_tabulate(@builder.path, left_without(groups[0], users)) {
    return 0
  }

  groups.find_min_by(group => @runs(left_without(group, users))) else panic("a product has factors")
}

// The indices that a product still has without one group, given how many groups use each.
fn left_without(group: [Size], users: Map<Size, Int>) -> List<Size> {
  users.keys().filter(index => users[index] > 1 or not group.has(index))
}

// How often a product with these indices is computed, once it's lifted or tabulated.
fn Planner.runs(self, indices: [Size]) -> Int {
  path = @builder.path
  @room.count(
    if @room.can_tabulate(path, indices) { indices } else { path[..@builder.depth_of(indices)] }
  )
}
