// Works out a node's value in the open loops, and lifts out what doesn't change in them.

part of plan

// The planner recurses once for each level of a node, which stages keep within a stack of 1 MiB.
// Regrouping a product, or making a table that no sum needs, adds levels of its own. So that's only
// done while there would be fewer than this many in all.
//
// Careful: the deepest formulas take about 860 KiB. Whatever the compiler inlines into `value` is
// on the stack once for each level, so a small change there, or in `placement`, can add 100 KiB.
const max_levels = 400

// Returns a node's value for use in the innermost open loop. If it doesn't change in that loop,
// it's computed once, outside.
fn Planner.value(edit self, node: Node) -> Value {
  @levels += 1
  value = if @tabulate(node) is some(table_of_values) {
    @look_up(table_of_values)
  } else if @builder.depth_of(node.indices) == @builder.depth() or node.kind is :number(_) {
    @compute(node)
  } else {
    @lift(node)
  }

  @levels -= 1
  value
}

fn Planner.look_up(edit self, table_of_values: Access) -> Value {
  @value(Node(:element(table_of_values)))
}

fn Planner.lift(edit self, node: Node) -> Value {
  inner_loops = @builder.pause(@builder.depth_of(node.indices))
  named = @builder.name(@compute(node))
  @builder.resume(inner_loops)
  named
}

fn Planner.has_levels_to_spare(self, node: Node) -> Bool { @levels + node.height < max_levels }

// Emits whatever has to come before the node's value can be used in the innermost open loop.
fn Planner.compute(edit self, node: Node) -> Value {
  match node.kind {
    :number(digits) => :number(digits)
    :element(access) => :load(@builder.element(access))
    :product(factors) => @multiply(factors)
    :terms(terms) => :terms(terms.map(term => SignedValue {
      is_negated: term.is_negated,
      value: @value(term.node),
    }))
    :sum(summed, body) => @accumulate(@order(summed, [], body), body)
  }
}

fn Planner.accumulate(edit self, order: [Size], body: Node) -> Value {
  total = @builder.accumulator()
  @builder.open_loops(order)
  @builder.emit(:store(:variable(total), :add, @value(body)))
  @builder.close_loops(order.size)
  :load(:variable(total))
}
