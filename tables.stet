// Decides what's worked out ahead of time in a table, and inside which loops.

part of plan

// Computes a node ahead of time for every pass of some inner loops, and returns the temporary that
// holds it. Returns none if that wouldn't help, or would take too much room.
fn Planner.tabulate(edit self, node: Node) -> Access? {
  match node.kind {
    :number(_) => none
    :element(access) => {
      if not @mends_jumps { return none }
      depth = try copy_depth(@room, @builder.path, access.steps)
      @fill_table(node, copy @builder.path.last_items(1), depth)
    }
    :product(_) | :terms(_) if not @has_levels_to_spare(node) => none
    else => {
      needed = @builder.path.filter(index => node.indices.has(index))
      depth = @table_depth(node, needed) else {
        if node.kind is :sum(_, _) { @repeats_a_sum = true }
        return none
      }

      if depth == needed.size { return none }
      @fill_table(node, needed[depth..], depth)
    }
  }
}

// How many of the open loops go around a node's table. If that's all that are `needed`, it has no
// table. Returns none if the node has to be repeated, for lack of room.
fn Planner.table_depth(self, node: Node, needed: [Size]) -> Size? {
  open = @builder.path
  (deepest, _) = @table_for(node.indices)
  may_stay = @loops_outside(node, needed)
  best = open.find_where(index => not may_stay.has(index)) else open.size

  // Failing that, the smallest table that fits is taken, and if possible one that lets the sums
  // inside the node fit too.
  in_batch = min(deepest, open.find_where(index => not @row_loops.has(index)) else open.size)
  depths = ([best] + List.filled_by(deepest + 1 - in_batch, n => Size(deepest - n))).filter(
    depth => depth == needed.size or @room.fits(needed[depth..])
  )
  if node.kind is :terms(terms) {
    return @depth_of_total(terms, needed, depths) else depths.first()
  }

  :sum(summed, body) = node.kind else return depths.first()
  loops = needed + summed
  depth = depths.first_where(each => {
    @room.without_repeats(open[..each], loops[each..], body) is not none
  }) else try depths.first()

  may_have_strip = @mends_jumps and in_batch < depth == needed.size
  if may_have_strip and prefers_strip(@room, needed, node) { depth - 1 } else { depth }
}

// If terms in the open loops take several passes, their running total needs a table. Returns how
// many loops go around that, which is within the range of the `depths` that are possible.
fn Planner.depth_of_total(self, terms: [Signed], needed: [Size], depths: [Size]) -> Size? {
  :several(split) = @passes(@builder.path, terms, try depths.min()) else return none
  depth = min(split.outermost_table(), try depths.max())
  if split.is_worth_a_total(@room.count(needed[depth..])) { depth } else { none }
}

// Computes all of a node's values before anything else, or before the rest of the row that they
// belong to, and returns a node that looks them up. Returns none if that would take too much room.
fn Planner.stage(edit self, node: Node) -> Node? {
  (depth, spread) = @table_for(node.indices)
  if not @room.fits(spread) { return none }
  Node(:element(@fill_table(node, loop_order(spread, [], node, @room.indices), depth)))
}

// A table for these indices can stay inside the open loops, up to the first that isn't one of them.
// Returns how many loops that is, and the indices that are left for the table to spread over.
fn Planner.table_for(self, indices: [Size]) -> (Size, List<Size>) {
  open = @builder.path
  depth = open.find_where(index => not indices.has(index)) else open.size
  (depth, indices.filter(index => not open[..depth].has(index)))
}

// Computes a node for every value of these indices, inside just the first `depth` open loops.
fn Planner.fill_table(edit self, node: Node, spread: [Size], depth: Size) -> Access {
  inner_loops = @builder.pause(depth)
  temporary = @builder.temporary("partial", spread)
  @tables.push(Table { depth, size: temporary.view.end })
  @store(temporary, :set, node)
  @builder.resume(inner_loops)
  temporary
}

// Of the loops that a node needs, returns those that are best kept outside its own. A row loop
// always is, since a table for the whole batch would cost the memory that going by rows saves.
fn Planner.loops_outside(self, node: Node, needed: [Size]) -> List<Size> {
  :sum(summed, body) = node.kind else return needed
  in_row = needed.filter(index => not @row_loops.has(index))
  order = loop_order(in_row + summed, temporary_steps(in_row, @room.indices), body, @room.indices)
  needed.filter(index => @row_loops.has(index)) + order[..first_of(summed, order)]
}
