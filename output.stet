// Writes the output, in a way that suits how it shares storage with the inputs. There's a `write_`
// method for each case of `Sharing`.

part of plan

fn Planner.write_output(edit self, assignment: Assignment, update: Update, grouping: Grouping) {
  regrouped = factored(assignment.value, assignment.indices, grouping)
  shared = sharing(assignment)
  if shared is :overlapping(loops) { @row_loops = loops }
  @builder.open_loops(@row_loops)

  node = in_stages(regrouped, sum => @stage(sum))
  (output, sizes) = (assignment.output, assignment.sizes())
  match shared {
    :apart => @write_apart(output, update, node, sizes)
    :same_element => @write_same_element(output, update, node)
    :overlapping(_) => @write_overlapping(output, update, node, sizes)
  }

  @builder.close_loops(@row_loops.size)
}

fn Planner.write_apart(edit self, output: Access, update: Update, node: Node, sizes: [Int]) {
  if output.names_each_once(sizes) {
    @store(output, update, node)
  } else {
    @store_totals(output, update, node)
  }
}

// The output can't hold a partial sum while its old value may still be needed. But it can hold the
// running total of terms if only the first one reads it, and that one is stored in a single pass.
fn Planner.write_same_element(edit self, output: Access, update: Update, node: Node) {
  if node.kind is :terms(terms)
      and not @room.has_oversized(terms[0].node)
      and terms[1..].all(
        term => not term.node.accesses().any(input => input.view.may_overlap(output.view))
      ) {
    @store_terms(output, update, node, terms)
  } else {
    @store_in_one_pass(output, update, node)
  }
}

// Goes by way of a temporary, so that in each pass of the row loops, every input has been read by
// the time that the output is first written.
fn Planner.write_overlapping(edit self, output: Access, update: Update, node: Node, sizes: [Int]) {
  if output.names_each_once(sizes) {
    order = loop_order(@builder.unopened(output), output.steps, zero(), @room.indices)
    result_copy = @builder.temporary("result", order)
    @store(result_copy, :set, node)
    @store(output, update, Node(:element(result_copy)))
  } else {
    // An element is copied once for each combination that names it, so the copies mustn't add.
    totals = @stand_in(output, sizes)
    if update != :set { @store(totals, :set, Node(:element(output))) }
    @store_totals(totals, update, node)
    @store(output, :set, Node(:element(totals)))
  }
}

// Declares an array for the smallest block of the output that holds all that its subscripts name in
// one row. Its axes go in the order of the output's strides, so that one loop order suits both.
fn Planner.stand_in(edit self, output: Access, sizes: [Int]) -> Access {
  var dimensions = List<Int>(), subscripts = List<Subscript>()
  for at in output.view.widest_first() {
    subscript = output.subscripts[at]
    steps = subscript.steps.filter(step => not @row_loops.has(step.index))
    if steps.is_empty() { continue }
    reached = swept(0, subscript.constant, steps, sizes)
    dimensions.push(reached.end - reached.first)
    subscripts.push(Subscript { constant: subscript.constant - reached.first, steps })
  }

  @builder.declare("result", dimensions, subscripts)
}
