// Stores a node in a target, which is the output or a temporary.

part of plan

fn Planner.assign(edit self, target: Access, update: Update, node: Node) {
  // allow(may-not-terminate): a node is tabulated only a few times, and then its parts are visited.
  // A sum that's the same for several of the target's elements is lifted like any other value.
  if node.kind is :sum(summed, body) and target.indices().all(index => node.indices.has(index)) {
    match @order_of_rows(target, node) {
      some(order) => @assign_by_rows(target, update, node, order)
      none => @assign_sum(target, update, summed, body)
    }
  } else if node.kind is :terms(terms) {
    @assign_terms(target, update, node, terms)
  } else {
    @assign_each(target, update, node)
  }
}

// If a sum is best worked out along a loop in which the target jumps, returns the order of the
// target's loops, with that one last.
fn Planner.order_of_rows(self, target: Access, node: Node) -> List<Size>? {
  :sum(summed, body) = node.kind else return none
  (open, loops) = (@builder.path, @builder.unopened(target))
  if not @mends_jumps or not @has_levels_to_spare(node) or @room.must_add_into(open, loops, node) {
    return none
  }

  order = @order(loops, target.steps, node)
  direct = @order(loops + summed, target.steps, body)
  is_better = jumps_along(@room, try order.last(), target.steps)
    and prefers_row(@room, open + order, node)
    and nest_penalty(@room, open, order, target.steps, node)
      < nest_penalty(@room, open, direct, target.steps, body)
  if is_better { order } else { none }
}

fn Planner.assign_by_rows(edit self, target: Access, update: Update, node: Node, order: [Size]) {
  @builder.open_loops(order[..order.size - 1])
  row = @fill_table(node, order.last_items(1), @builder.depth())
  @assign_each(target, update, Node(:element(row)))
  @builder.close_loops(order.size - 1)
}

// Writes each element once, after all the reads that its value takes.
fn Planner.assign_each(edit self, target: Access, update: Update, node: Node) {
  @assign_in_order(target, update, node, @order(@builder.unopened(target), target.steps, node))
}

fn Planner.assign_in_order(edit self, target: Access, update: Update, node: Node, order: [Size]) {
  @builder.open_loops(order)
  @builder.emit(:store(@builder.element(target), update, @value(node)))
  @builder.close_loops(order.size)
}

fn Planner.assign_sum(edit self, target: Access, update: Update, summed: [Size], body: Node) {
  // The target's indices are listed first, so that a tie favors an accumulator.
  order = @order(@builder.unopened(target) + summed, target.steps, body)
  nest = arrange(order, summed, update)

  @builder.open_loops(nest.outer)
  if nest.clears_target { @assign(target, :set, zero()) }
  @builder.open_loops(nest.adding)
  value = if nest.accumulated.is_empty() {
    @value(body)
  } else {
    @accumulate(nest.accumulated, body)
  }

  @builder.emit(:store(@builder.element(target), nest.update, value))
  @builder.close_loops(nest.outer.size + nest.adding.size)
}
