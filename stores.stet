// Stores a node in a target, which is the output or a temporary.

part of plan

// Chooses a way by the kind of node. A sum or terms may leave partial results in the target, so if
// they read it, use `store_in_one_pass`. If several combinations name one element, a store that
// sets it needs `store_totals`.
fn Planner.store(edit self, target: Access, update: Update, node: Node) {
  // allow(may-not-terminate): a node is tabulated only a few times, and then its parts are visited.
  // A sum that's the same for several of the target's elements is lifted like any other value.
  if node.kind is :sum(summed, body) and target.indices().all(index => node.indices.has(index)) {
    match @order_for_strips(target, node) {
      some(order) => @store_sum_by_strips(target, update, node, order)
      none => @store_sum(target, update, summed, body)
    }
  } else if node.kind is :terms(terms) {
    @store_terms(target, update, node, terms)
  } else {
    @store_in_one_pass(target, update, node)
  }
}

// Gives each element the total of the combinations that name it, however many they are.
fn Planner.store_totals(edit self, target: Access, update: Update, node: Node) {
  if update == :set { @store(target, :set, zero()) }
  adding: Update = if update == :set { :add } else { update }

  // An element that several combinations name can't be the running total of one.
  if node.kind is :terms(_) {
    @store_in_one_pass(target, adding, node)
  } else {
    @store(target, adding, node)
  }
}

// Writes each element once, after all the reads that its value takes. That suits any node.
fn Planner.store_in_one_pass(edit self, target: Access, update: Update, node: Node) {
  @emit_pass(target, update, node, @order(@builder.unopened(target), target.steps, node))
}

// Emits these loops, in this order, around one store.
fn Planner.emit_pass(edit self, target: Access, update: Update, node: Node, order: [Size]) {
  @builder.open_loops(order)
  @builder.emit(:store(@builder.element(target), update, @value(node)))
  @builder.close_loops(order.size)
}

// Orders a sum's loops and the target's together, so that the sum may be added up in the target.
fn Planner.store_sum(edit self, target: Access, update: Update, summed: [Size], body: Node) {
  // The target's indices are listed first, so that a tie favors an accumulator.
  order = @order(@builder.unopened(target) + summed, target.steps, body)
  nest = arrange(order, summed, update)

  @builder.open_loops(nest.outer)
  if nest.clears_target { @store(target, :set, zero()) }
  @builder.open_loops(nest.adding)
  value = if nest.accumulated.is_empty() {
    @value(body)
  } else {
    @accumulate(nest.accumulated, body)
  }

  @builder.emit(:store(@builder.element(target), nest.update, value))
  @builder.close_loops(nest.outer.size + nest.adding.size)
}

// Adds a sum up in a strip along the last of these loops, and copies each strip to the target.
fn Planner.store_sum_by_strips(
  edit self,
  target: Access,
  update: Update,
  node: Node,
  order: [Size],
) {
  @builder.open_loops(order[..order.size - 1])
  strip = @fill_table(node, order.last_items(1), @builder.depth())
  @store_in_one_pass(target, update, Node(:element(strip)))
  @builder.close_loops(order.size - 1)
}

// If a sum is best worked out along a loop in which the target jumps, returns the order of the
// target's loops, with that one last.
fn Planner.order_for_strips(self, target: Access, node: Node) -> List<Size>? {
  :sum(summed, body) = node.kind else return none
  (open, loops) = (@builder.path, @builder.unopened(target))
  if not @mends_jumps or not @has_levels_to_spare(node) or @room.must_add_into(open, loops, node) {
    return none
  }

  order = @order(loops, target.steps, node)
  direct = @order(loops + summed, target.steps, body)
  is_better = jumps_along(@room, try order.last(), target.steps)
    and prefers_strip(@room, open + order, node)
    and nest_penalty(@room, open, order, target.steps, node)
      < nest_penalty(@room, open, direct, target.steps, body)
  if is_better { order } else { none }
}
