// Writes the output, in a way that suits how it shares storage with the inputs.

part of plan

// Gives each element the total of the combinations that name it, however many they are.
fn Planner.total(edit self, target: Access, update: Update, node: Node) {
  if update == :set { @assign(target, :set, zero()) }
  adding: Update = if update == :set { :add } else { update }

  // An element that several combinations name can't be the running total of one.
  if node.kind is :terms(_) {
    @assign_each(target, adding, node)
  } else {
    @assign(target, adding, node)
  }
}

// The output can't hold a partial sum while its old value may still be needed. But it can hold the
// running total of terms if only the first one reads it, and that one is stored in a single pass.
fn Planner.assign_in_step(edit self, output: Access, update: Update, node: Node) {
  if node.kind is :terms(terms)
      and not @room.has_oversized(terms[0].node)
      and terms[1..].all(
        term => not term.node.accesses().any(input => input.view.may_overlap(output.view))
      ) {
    @assign_terms(output, update, node, terms)
  } else {
    @assign_each(output, update, node)
  }
}

// Goes by way of a temporary, so that in each pass of the open loops, every input has been read by
// the time that the output is first written.
fn Planner.assign_indirectly(edit self, output: Access, update: Update, node: Node, sizes: [Int]) {
  if output.names_each_once(sizes) {
    result_copy = @builder.temporary(
      "result",
      loop_order(@builder.unopened(output), output.steps, zero(), @room.indices),
    )
    @assign(result_copy, :set, node)
    @assign(output, update, Node(:element(result_copy)))
  } else {
    // An element is copied once for each combination that names it, so the copies mustn't add.
    totals = @stand_in(output, sizes)
    if update != :set { @assign(totals, :set, Node(:element(output))) }
    @total(totals, update, node)
    @assign(output, :set, Node(:element(totals)))
  }
}

// Declares an array for the smallest block of the output that holds all that its subscripts name in
// one row. Its axes go in the order of the output's strides, so that one loop order suits both.
fn Planner.stand_in(edit self, output: Access, sizes: [Int]) -> Access {
  var dimensions = List<Int>(), subscripts = List<Subscript>()
  for at in output.view.widest_first() {
    subscript = output.subscripts[at]
    steps = subscript.steps.filter(step => not @row_loops.has(step.index))
    if steps.is_empty() { continue }
    reached = swept(0, subscript.constant, steps, sizes)
    dimensions.push(reached.end - reached.first)
    subscripts.push(Subscript { constant: subscript.constant - reached.first, steps })
  }

  @builder.declare("result", dimensions, subscripts)
}
