// How many multiplications a run of some code performs, for claims to talk about.

import ./code { Loop, Part, Place, SignedValue, Statement, Value }
import ./language { Language }

// Multiplications of two values, and of an index by a stride.
pub spec data Work { of_values: Int = 0, of_offsets: Int = 0 }

spec fn Work.plus(self, other: Work) -> Work {
  Work { of_values: @of_values + other.of_values, of_offsets: @of_offsets + other.of_offsets }
}

spec fn Work.times(self, count: Int) -> Work {
  Work { of_values: count * @of_values, of_offsets: count * @of_offsets }
}

pub spec fn in_block(statements: [Statement], language: Language) -> Work {
  Work {
    of_values: statements.sum(statement => in_statement(statement, language).of_values),
    of_offsets: statements.sum(statement => in_statement(statement, language).of_offsets),
  }
}

pub spec fn in_loop(inner: Loop, language: Language) -> Work {
  in_block(inner.body, language).times(inner.size)
}

pub spec fn in_statement(statement: Statement, language: Language) -> Work {
  match statement {
    :repeat(inner) => in_loop(inner, language)
    :declare_offset(_, offset) => in_parts(offset.parts)
    :declare_constant(_, value) => in_value(value)
    :declare_accumulator(_) => Work {}
    :store(place, update, value) => {
      // A language with no += or -= has to find the place twice.
      is_spelled_out = (update == :add and language.add_assign is none)
        or (update == :subtract and language.subtract_assign is none)
      in_value(value).plus(in_place(place).times(if is_spelled_out { 2 } else { 1 }))
    }
  }
}

pub spec fn in_value(value: Value) -> Work {
  match value {
    :number(_) => Work {}
    :load(place) => in_place(place)
    :product(factors) => in_product(factors)
    :terms(terms) => in_terms(terms)
  }
}

pub spec fn in_product(factors: [Value]) -> Work {
  Work {
    of_values: factors.size - 1 + factors.sum(factor => in_value(factor).of_values),
    of_offsets: factors.sum(factor => in_value(factor).of_offsets),
  }
}

pub spec fn in_terms(terms: [SignedValue]) -> Work {
  Work {
    of_values: terms.sum(term => in_value(term.value).of_values),
    of_offsets: terms.sum(term => in_value(term.value).of_offsets),
  }
}

spec fn in_place(place: Place) -> Work {
  if place is :element(element) { in_parts(element.offset.parts) } else { Work {} }
}

pub spec fn in_parts(parts: [Part]) -> Work {
  Work { of_offsets: parts.count(part => part.stride.abs() > 1) }
}
