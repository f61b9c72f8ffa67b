// Turns an assignment into loops.

part passes, products, tables

import ./access { Access }
import ./bounds { is_safe, stays_in_bounds }
import ./builder { Builder, Built }
import ./code { Code, SignedValue, Value, empty_code, is_for }
import ./estimate { Estimate }
import ./expression { Assignment, Node, Signed, zero }
import ./factoring { Grouping, factored, set_apart }
import ./formula { Update }
import ./jumps {
  copy_depth, innermost_sum_sizes, jumps_along, nest_penalty, prefers_row, straightened,
}
import ./memory { Memory }
import ./nest { arrange, first_of }
import ./order { loop_order, temporary_steps }
import ./point { Step, Subscript, swept }
import ./problem { Problem }
import ./reuse { reuse_temporaries }
import ./room { Room }
import ./sharing { sharing }
import ./splitting { split_deep_values }
import ./stages { in_stages }

// The planner recurses once for each level of a node, which stages keep within a stack of 1 MiB.
// Regrouping a product, or making a table that no sum needs, adds levels of its own. So that's only
// done while there would be fewer than this many in all.
const max_levels = 400

pub fn plan(
  assignment: Assignment,
  update: Update,
  memory: Memory,
  max_temporary: Int?,
  max_value_depth: Int?,
) -> Code {
  claim if succeeds {
    is_safe(result)
      and is_for(result, memory)
      and result.output == assignment.output.view
      and result.output_subscripts == assignment.output.subscripts.value
      and result.sizes == assignment.sizes()
  }

  room = Room {
    indices: assignment.indices,
    elements: max_temporary else default_room(assignment.value.accesses() + [assignment.output]),
  }

  Built { temporaries, integers, numbers, body } =
    best_draft(assignment, update, memory, room).built
  var code = Code {
    ..empty_code(memory, assignment.output.view),
    output_subscripts: assignment.output.subscripts,
    sizes: assignment.sizes(),
    temporaries,
    integers,
    numbers,
    body,
  }

  reuse_temporaries(edit code)
  if max_value_depth is some(limit) { split_deep_values(edit code, limit) }
  if not stays_in_bounds(code) { panic("the planned loops leave an array") }
  code
}

data Style { grouping: Grouping = :cheapest, mends_jumps: Bool = false }

data Draft { style: Style, built: Built, estimate: Estimate, repeats_a_sum: Bool }

// Other styles are only tried if the plain one has the fault that they mend.
fn best_draft(assignment: Assignment, update: Update, memory: Memory, room: Room) -> Draft {
  var best = draft(assignment, update, memory, room, Style {})
  for grouping in [Grouping.around_first, :around_last, :around_summed] {
    if not best.repeats_a_sum { break }

    // This grouping may nest its sums too deeply, where the cheapest didn't.
    other = draft(assignment, update, memory, room, Style { grouping }) catch Problem(_) {
      continue
    }

    if other.estimate.multiplications < best.estimate.multiplications { best = other }
  }

  // Mending jumps takes temporaries and more loops, so it has to pay for the routine as a whole.
  if best.estimate.jumps > 0.0 {
    mended = draft(assignment, update, memory, room, Style { ..best.style, mends_jumps: true })
    if mended.estimate.is_faster_than(best.estimate) { best = mended }
  }

  best
}

fn draft(
  assignment: Assignment,
  update: Update,
  memory: Memory,
  room: Room,
  style: Style,
) -> Draft {
  output = assignment.output
  var planner = Planner {
    builder: Builder(assignment.indices, memory.storages.size),
    room,
    mends_jumps: style.mends_jumps,
  }

  regrouped = factored(assignment.value, assignment.indices, style.grouping)
  shared = sharing(assignment)
  if shared is :overlapping(loops) { planner.row_loops = loops }
  planner.builder.open_loops(planner.row_loops)

  value = in_stages(regrouped, node => planner.stage(node))
  sizes = assignment.sizes()
  match shared {
    :apart if not output.names_each_once(sizes) => planner.total(output, update, value)
    :apart => planner.assign(output, update, value)
    :same_element => planner.assign_in_step(output, update, value)
    :overlapping(_) => planner.assign_indirectly(output, update, value, sizes)
  }

  planner.builder.close_loops(planner.row_loops.size)

  Planner { builder, repeats_a_sum, .. } = take planner
  built = builder.finish()
  Draft { style, estimate: Estimate(built.body), built, repeats_a_sum }
}

// Half a megabyte of floats is cheap anywhere, and so is as much again as the largest array spans.
fn default_room(accesses: [Access]) -> Int {
  var room = 65_536
  for access in accesses { room = max(room, access.view.end - access.view.first) }
  room
}

type Planner {
  builder: Builder,
  room: Room,
  mends_jumps: Bool,
  row_loops: List<Size> = [],  // The outermost loops, if the output is updated a row at a time.
  levels: Int = 0,             // How many calls of `value` are under way.
  tables: List<Table> = [],
  repeats_a_sum: Bool = false,  // Whether one didn't fit in a table that it needed.
  is_trial: Bool = false,       // Whether it's only there to find which tables a term has.
}

fn Planner.assign(edit self, target: Access, update: Update, node: Node) {
  // allow(may-not-terminate): a node is tabulated only a few times, and then its parts are visited.
  // A sum that's the same for several of the target's elements is lifted like any other value.
  if node.kind is :sum(summed, body) and target.indices().all(index => node.indices.has(index)) {
    match @order_of_rows(target, node) {
      some(order) => @assign_by_rows(target, update, node, order)
      none => @assign_sum(target, update, summed, body)
    }
  } else if node.kind is :terms(terms) {
    @assign_terms(target, update, node, terms)
  } else {
    @assign_each(target, update, node)
  }
}

// If a sum is best worked out along a loop in which the target jumps, returns the order of the
// target's loops, with that one last.
fn Planner.order_of_rows(self, target: Access, node: Node) -> List<Size>? {
  :sum(summed, body) = node.kind else return none
  (open, loops) = (@builder.path, @builder.unopened(target))
  if not @mends_jumps or not @has_levels_to_spare(node) or @room.must_add_into(open, loops, node) {
    return none
  }

  order = @order(loops, target.steps, node)
  direct = @order(loops + summed, target.steps, body)
  is_better = jumps_along(@room, try order.last(), target.steps)
    and prefers_row(@room, open + order, node)
    and nest_penalty(@room, open, order, target.steps, node)
      < nest_penalty(@room, open, direct, target.steps, body)
  if is_better { order } else { none }
}

fn Planner.assign_by_rows(edit self, target: Access, update: Update, node: Node, order: [Size]) {
  @builder.open_loops(order[..order.size - 1])
  row = @fill_table(node, order.last_items(1), @builder.depth())
  @assign_each(target, update, Node(:element(row)))
  @builder.close_loops(order.size - 1)
}

// Gives each element the total of the combinations that name it, however many they are.
fn Planner.total(edit self, target: Access, update: Update, node: Node) {
  if update == :set { @assign(target, :set, zero()) }
  adding: Update = if update == :set { :add } else { update }

  // An element that several combinations name can't be the running total of one.
  if node.kind is :terms(_) {
    @assign_each(target, adding, node)
  } else {
    @assign(target, adding, node)
  }
}

// The output can't hold a partial sum while its old value may still be needed. But it can hold the
// running total of terms if only the first one reads it, and that one is stored in a single pass.
fn Planner.assign_in_step(edit self, output: Access, update: Update, node: Node) {
  if node.kind is :terms(terms)
      and not @room.has_oversized(terms[0].node)
      and terms[1..].all(
        term => not term.node.accesses().any(input => input.view.may_overlap(output.view))
      ) {
    @assign_terms(output, update, node, terms)
  } else {
    @assign_each(output, update, node)
  }
}

// Goes by way of a temporary, so that in each pass of the open loops, every input has been read by
// the time that the output is first written.
fn Planner.assign_indirectly(edit self, output: Access, update: Update, node: Node, sizes: [Int]) {
  if output.names_each_once(sizes) {
    result_copy = @builder.temporary(
      "result",
      loop_order(@builder.unopened(output), output.steps, zero(), @room.indices),
    )
    @assign(result_copy, :set, node)
    @assign(output, update, Node(:element(result_copy)))
  } else {
    // An element is copied once for each combination that names it, so the copies mustn't add.
    totals = @stand_in(output, sizes)
    if update != :set { @assign(totals, :set, Node(:element(output))) }
    @total(totals, update, node)
    @assign(output, :set, Node(:element(totals)))
  }
}

// Writes each element once, after all the reads that its value takes.
fn Planner.assign_each(edit self, target: Access, update: Update, node: Node) {
  @assign_in_order(target, update, node, @order(@builder.unopened(target), target.steps, node))
}

fn Planner.assign_in_order(edit self, target: Access, update: Update, node: Node, order: [Size]) {
  @builder.open_loops(order)
  @builder.emit(:store(@builder.element(target), update, @value(node)))
  @builder.close_loops(order.size)
}

fn Planner.assign_sum(edit self, target: Access, update: Update, summed: [Size], body: Node) {
  // The target's indices are listed first, so that a tie favors an accumulator.
  order = @order(@builder.unopened(target) + summed, target.steps, body)
  nest = arrange(order, summed, update)

  @builder.open_loops(nest.outer)
  if nest.clears_target { @assign(target, :set, zero()) }
  @builder.open_loops(nest.adding)
  value = if nest.accumulated.is_empty() {
    @value(body)
  } else {
    @accumulate(nest.accumulated, body)
  }

  @builder.emit(:store(@builder.element(target), nest.update, value))
  @builder.close_loops(nest.outer.size + nest.adding.size)
}

// Orders a nest inside the open loops. Not repeating a sum matters more than small steps do.
fn Planner.order(self, loops: [Size], written: [Step], body: Node) -> List<Size> {
  nearest = loop_order(loops, written, body, @room.indices)
  order = @room.without_repeats(@builder.path, nearest, body) else nearest
  if @mends_jumps { straightened(@room, @builder.path, order, written, body) } else { order }
}

// Returns a node's value for use in the innermost open loop. If it doesn't change in that loop,
// it's computed once, outside.
fn Planner.value(edit self, node: Node) -> Value {
  @levels += 1
  value = if @tabulate(node) is some(table_of_values) {
    @look_up(table_of_values)
  } else if @builder.depth_of(node.indices) == @builder.depth() or node.kind is :number(_) {
    @compute(node)
  } else {
    @lift(node)
  }

  @levels -= 1
  value
}

fn Planner.look_up(edit self, table_of_values: Access) -> Value {
  @value(Node(:element(table_of_values)))
}

fn Planner.lift(edit self, node: Node) -> Value {
  inner_loops = @builder.pause(@builder.depth_of(node.indices))
  named = @builder.name(@compute(node))
  @builder.resume(inner_loops)
  named
}

fn Planner.has_levels_to_spare(self, node: Node) -> Bool { @levels + node.height < max_levels }

// Emits whatever has to come before the node's value can be used in the innermost open loop.
fn Planner.compute(edit self, node: Node) -> Value {
  match node.kind {
    :number(digits) => :number(digits)
    :element(access) => :load(@builder.element(access))
    :product(factors) => @multiply(factors)
    :terms(terms) => :terms(terms.map(term => SignedValue {
      is_negated: term.is_negated,
      value: @value(term.node),
    }))
    :sum(summed, body) => @accumulate(@order(summed, [], body), body)
  }
}

fn Planner.accumulate(edit self, order: [Size], body: Node) -> Value {
  total = @builder.accumulator()
  @builder.open_loops(order)
  @builder.emit(:store(:variable(total), :add, @value(body)))
  @builder.close_loops(order.size)
  :load(:variable(total))
}

// Declares an array for the smallest block of the output that holds all that its subscripts name in
// one row. Its axes go in the order of the output's strides, so that one loop order suits both.
fn Planner.stand_in(edit self, output: Access, sizes: [Int]) -> Access {
  var dimensions = List<Int>(), subscripts = List<Subscript>()
  for at in output.view.widest_first() {
    subscript = output.subscripts[at]
    steps = subscript.steps.filter(step => not @row_loops.has(step.index))
    if steps.is_empty() { continue }
    reached = swept(0, subscript.constant, steps, sizes)
    dimensions.push(reached.end - reached.first)
    subscripts.push(Subscript { constant: subscript.constant - reached.first, steps })
  }

  @builder.declare("result", dimensions, subscripts)
}
