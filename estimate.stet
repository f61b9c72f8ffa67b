// Estimates what a call of some code costs, in order to choose between plans.

import ./code { Element, Statement }
import ./jumps { is_jump }
import ./walk { walk }

// How many statements or multiplications a jump is taken to cost. It fetches a whole cache line, of
// 8 floats, and uses only one of them. That's rough, but it only has to rank two plans.
const jump_cost = 8.0

// How often one call does each of these. They're floats because they may pass 64 bits.
pub data Estimate {
  multiplications: F64 = 0.0,
  statements: F64 = 0.0,
  jumps: F64 = 0.0,  // Reads and writes that jump in their innermost loop.
}

// A loop that the walk is inside, and how often one call runs its body.
data Around { index: Size, size: Int, runs: F64 }

pub fn Estimate.new(statements: [Statement]) -> Estimate {
  var estimate = Estimate {}, loops = List<Around>()
  walk(statements, visit => {
    runs = loops.last()?.runs else 1.0
    match visit {
      :begin(statement) => {
        estimate.statements += runs
        if statement is :repeat(inner) {
          loops.push(Around { index: inner.index, size: inner.size, runs: runs * F64(inner.size) })
        }
      }
      :end(statement) => if statement is :repeat(_) { _ = loops.pop() }
      :product(factor_count) => estimate.multiplications += F64(factor_count - 1) * runs
      :element(element) => if loops.last() is some(inner) and inner.makes_jump(element) {
        estimate.jumps += runs
      }
    }
  })

  estimate
}

fn Around.makes_jump(self, element: Element) -> Bool {
  element.offset.parts.any(part => part.variable == @index and is_jump(part.stride, @size))
}

// Whether it's worth changing to this plan from another. A small gain may just be the estimate's
// error, and a little more work outside the busiest loops doesn't matter.
pub fn Estimate.is_faster_than(self, other: Estimate) -> Bool {
  @time() < 0.99 * other.time() and @multiplications <= 1.01 * other.multiplications
}

fn Estimate.time(self) -> F64 { @multiplications + @statements + jump_cost * @jumps }
