// Estimates what a call of some code costs, in order to choose between plans.

import ./code { Loop, Place, Statement, Value }
import ./jumps { is_jump }

// `steps` counts statements, and `jumps` the accesses that skip far.
pub data Estimate { multiplications: F64 = 0.0, steps: F64 = 0.0, jumps: F64 = 0.0 }

pub fn Estimate.new(statements: [Statement]) -> Estimate {
  var estimate = Estimate {}
  estimate.add_block(statements, Loop { index: 0, size: 1, body: [] }, 1.0)
  estimate
}

// Whether it's worth changing to this plan from another. A small gain may just be the estimate's
// error, and a little more work outside the busiest loops doesn't matter.
pub fn Estimate.is_faster_than(self, other: Estimate) -> Bool {
  @time() < 0.99 * other.time() and @multiplications <= 1.01 * other.multiplications
}

fn Estimate.time(self) -> F64 { @multiplications + @steps + 8.0 * @jumps }

fn Estimate.add_block(edit self, statements: [Statement], around: Loop, runs: F64) {
  for statement in statements {
    @steps += runs
    match statement {
      :repeat(inner) => @add_block(inner.body, inner, runs * F64(inner.size))
      :declare_offset(_, _) | :declare_accumulator(_) => {}
      :declare_constant(_, value) => @add_value(value, around, runs)
      :store(place, _, value) => {
        @add_place(place, around, runs)
        @add_value(value, around, runs)
      }
    }
  }
}

fn Estimate.add_value(edit self, value: Value, around: Loop, runs: F64) {
  match value {
    :number(_) => {}
    :load(place) => @add_place(place, around, runs)
    :product(factors) => {
      @multiplications += F64(factors.size - 1) * runs
      for factor in factors { @add_value(factor, around, runs) }
    }
    :terms(terms) => for term in terms { @add_value(term.value, around, runs) }
  }
}

fn Estimate.add_place(edit self, place: Place, around: Loop, runs: F64) {
  :element(element) = place else return
  if element.offset.parts.any(
    part => part.variable == around.index and is_jump(part.stride, around.size)
  ) {
    @jumps += runs
  }
}
