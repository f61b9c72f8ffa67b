// Turns an assignment into loops.

import ./code { Code, Element, Loop, Offset, Part, Place, SignedValue, Statement, Value }
import ./expression { Access, Assignment, Index, Node, Step }
import ./formula { Update }
import ./memory { Storage }
import ./view { View, packed }

pub fn plan(assignment: Assignment, update: Update, parameters: [Storage]) -> Code {
  output = assignment.output
  var planner = Planner {
    indices: assignment.indices,
    code: Code {
      parameters,
      output: output.view.storage,
      variables: assignment.indices.map(index => index.name),
    },
  }

  if assignment.value.accesses().any(input => input.view.may_overlap(output.view)) {
    // Every input has been read by the time that the output is first written.
    result_copy = planner.temporary("result", output.indices())
    planner.assign(result_copy, :set, assignment.value)
    planner.assign(output, update, Node(:element(result_copy)))
  } else {
    planner.assign(output, update, assignment.value)
  }

  planner.code
}

// `open` has the loops that are still being filled, outermost first. Each joins its parent's body
// when it's closed. An index's loop variable has the same number as the index.
type Planner { indices: [Index], code: Code, open: List<Loop> = [] }

fn Planner.assign(edit self, target: Access, update: Update, node: Node) {
  order = target.indices()
  @open_loops(order)
  @emit(:store(@element(target), update, @compute(node)))
  @close_loops(order.size)
}

// Emits whatever has to come before the node's value can be used in the innermost open loop.
fn Planner.compute(edit self, node: Node) -> Value {
  match node.kind {
    :number(digits) => :number(digits)
    :element(access) => :load(@element(access))
    :product(factors) => :product(factors.map(factor => @compute(factor)))
    :terms(terms) => :terms(terms.map(term => SignedValue {
      is_negated: term.is_negated,
      value: @compute(term.node),
    }))
    :sum(summed, body) => @accumulate(summed, body)
  }
}

fn Planner.accumulate(edit self, order: [Size], body: Node) -> Value {
  total = @variable("sum")
  @emit(:declare_accumulator(total))
  @open_loops(order)
  @emit(:store(:variable(total), :add, @compute(body)))
  @close_loops(order.size)
  :load(:variable(total))
}

fn Planner.element(self, access: Access) -> Place {
  parts = access.steps.map(step => Part { variable: step.index, stride: step.stride })
  :element(Element { view: access.view, offset: Offset { constant: access.view.start, parts } })
}

// Declares an array over these indices, of which the last varies fastest.
fn Planner.temporary(edit self, name: Str, indices: [Size]) -> Access {
  storage = @code.parameters.size + @code.temporaries.size
  view = View(storage, 0, packed(indices.map(index => @indices[index].size))) catch _ {
    panic("a temporary is no larger than one of the caller's arrays")
  }

  @code.temporaries.push(Storage { name, size: view.end })
  steps =
    List.filled_by(indices.size, at => Step { index: indices[at], stride: view.axes[at].stride })
  Access { view, steps }
}

fn Planner.variable(edit self, name: Str) -> Size {
  @code.variables.push(name)
  @code.variables.size - 1
}

fn Planner.emit(edit self, take statement: Statement) {
  if edit @open.last() is some(inner) {
    inner.body.push(statement)
  } else {
    @code.body.push(statement)
  }
}

fn Planner.open_loops(edit self, order: [Size]) {
  for index in order {
    @open.push(Loop { index, size: @indices[index].size, body: [] })
  }
}

fn Planner.close_loops(edit self, count: Size) {
  for _ in 0..count {
    finished = @open.pop() else panic("only open loops are closed")
    @emit(:repeat(finished))
  }
}
