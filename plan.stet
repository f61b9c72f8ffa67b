// Turns an assignment into loops. Each part of this module makes one kind of decision:
// - drafts: which of several attempts to keep.
// - output: how to write the output without overwriting an input.
// - stores and passes: which loops go around a store, and how many times they're run.
// - values, products and tables: where each part of a value is worked out.

part drafts, output, passes, products, stores, tables, values

import ./access { Access }
import ./bounds { is_safe, stays_in_bounds }
import ./builder { Builder, Built }
import ./code { Code, SignedValue, Value, empty_code, is_for }
import ./estimate { Estimate }
import ./expression { Assignment, Node, Signed, zero }
import ./factoring { Grouping, factored, set_apart }
import ./formula { Update }
import ./jumps {
  copy_depth, innermost_sum_sizes, jumps_along, nest_penalty, prefers_strip, straightened,
}
import ./memory { Memory }
import ./nest { arrange, first_of }
import ./order { loop_order, temporary_steps }
import ./point { Step, Subscript, swept }
import ./problem { Problem }
import ./reuse { reuse_temporaries }
import ./room { Room, deepest_table, least_spread }
import ./sharing { sharing }
import ./splitting { split_deep_values }
import ./stages { in_stages }

pub fn plan(
  assignment: Assignment,
  update: Update,
  memory: Memory,
  max_temporary: Int?,
  max_value_depth: Int?,
) -> Code {
  claim if succeeds {
    is_safe(result)
      and is_for(result, memory)
      and result.output == assignment.output.view
      and result.output_subscripts == assignment.output.subscripts.value
      and result.sizes == assignment.sizes()
  }

  room = Room {
    indices: assignment.indices,
    elements: max_temporary else default_room(assignment.value.accesses() + [assignment.output]),
  }

  Built { temporaries, integers, numbers, body } =
    best_draft(assignment, update, memory, room).built
  var code = Code {
    ..empty_code(memory, assignment.output.view),
    output_subscripts: assignment.output.subscripts,
    sizes: assignment.sizes(),
    temporaries,
    integers,
    numbers,
    body,
  }

  reuse_temporaries(edit code)
  if max_value_depth is some(limit) { split_deep_values(edit code, limit) }
  if not stays_in_bounds(code) { panic("the planned loops leave an array") }
  code
}

// Half a megabyte of floats is cheap anywhere, and so is as much again as the largest array spans.
fn default_room(accesses: [Access]) -> Int {
  var room = 65_536
  for access in accesses { room = max(room, access.view.end - access.view.first) }
  room
}

// Makes one draft.
type Planner {
  builder: Builder,
  room: Room,
  mends_jumps: Bool,
  row_loops: List<Size> = [],   // The outermost loops, if the output is updated a row at a time.
  levels: Int = 0,              // How many calls of `value` are under way.
  tables: List<Table> = [],     // Those filled so far, for a trial to report.
  repeats_a_sum: Bool = false,  // Whether one didn't fit in a table that it needed.
  is_trial: Bool = false,       // Whether it's only there to find which tables a term has.
}

// Orders a nest inside the open loops. Not repeating a sum matters more than small steps do.
fn Planner.order(self, loops: [Size], written: [Step], body: Node) -> List<Size> {
  nearest = loop_order(loops, written, body, @room.indices)
  order = @room.without_repeats(@builder.path, nearest, body) else nearest
  if @mends_jumps { straightened(@room, @builder.path, order, written, body) } else { order }
}
