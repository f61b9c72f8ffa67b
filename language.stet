// Describes a target language by a template for each construct. Each comment lists the placeholders
// that a template has to use, and then in brackets those that it may.

import ./problem { Problem }
import ./template { placeholders }

// Careful: other hosts may go by position, as Python's tuples and C's structs do. So keep the
// fields in this order, and add a new one at the end.
pub data Language {
  routine: Text,                     // $name $parameters $body
  input_parameter: Text = "$name",   // $name [$size]
  output_parameter: Text = "$name",  // $name [$size]
  parameter_separator: Text = ", ",
  max_parameters: Int? = none,
  empty_body: Text = "",  // The body of a routine that names no element of its output.

  // $index $body, and $size or $last. It has to count from 0 to $last, which is $size - 1.
  for_loop: Text,
  max_loop_depth: Int? = none,  // How many loops the language can nest, if it has a limit.

  // How many variables a routine may have, if there's a limit. That includes its parameters and its
  // temporaries, and an index counts once for each of its loops.
  max_variables: Int? = none,

  declare_offset: Text,       // $name $value, for an integer that never changes.
  declare_constant: Text,     // $name $value, for a number that never changes.
  declare_accumulator: Text,  // $name $value, for a number that does.
  declare_temporary: Text,    // $name [$size], for an array, whose elements needn't be cleared.
  allocation: Allocation? = none,

  assign: Text,                   // $target $value
  add_assign: Text? = none,       // $target $value. Without it, `assign` and `add` are used.
  subtract_assign: Text? = none,  // The same, for `subtract`.

  element: Text = "$array[$offset]",  // $array $offset
  counts_from_one: Bool = false,      // Whether an array's first element is at 1, and not at 0.
  whole_number: Text = "$digits",     // $digits, such as 2.
  decimal_number: Text = "$digits",   // $digits, such as 0.5 or 1e-3.
  value_operators: Operators = Operators {},
  offset_operators: Operators = Operators {},

  // How deeply a value's operators may nest, if there's a limit. In a + b + c, that's 2. A deeper
  // value is worked out by way of constants, which doesn't change its rounding. Offsets aren't
  // counted, and nor is the operator that stands in for a missing `add_assign` or
  // `subtract_assign`.
  max_value_depth: Int? = none,

  // Keywords, and any other names that the templates rely on. Variables avoid them.
  reserved_words: List<Text> = [],
  ignores_case: Bool = false,

  // Names that a variable may have but the routine may not, such as those of a standard library.
  reserved_routine_names: List<Text> = [],

  // The largest integer that the language holds exactly, if that's less than 64 bits can. It limits
  // each offset, each value on the way to one, and the size of each loop. It's here, and not beside
  // the other limits, because moving it would shift the fields that other hosts know by position.
  max_integer: Int? = none,
}

// Infix operators have to group from the left, with `multiply` binding tighter than `add`.
pub data Operators {
  add: Text = "$left + $right",
  subtract: Text = "$left - $right",
  multiply: Text = "$left * $right",
  negate: Text = "-$value",
  group: Text = "($value)",
}

// For a language whose `declare_temporary` uses the stack. Temporaries go there as long as they fit
// in `stack_elements` together, and the others are allocated.
pub data Allocation {
  stack_elements: Int,
  allocate: Text,         // $name [$size]
  release: Text,          // $name [$size]
  prepare: Text? = none,  // Plain text, which comes once before the first allocation.
}

// Where an array's first element is.
pub fn Language.origin(self) -> Int {
  if @counts_from_one { 1 } else { 0 }
}

pub fn Language.reserves_routine_name(self, name: Str) -> Bool {
  @reserved_routine_names.any(word => {
    if @ignores_case { word.equals_no_case_ascii(name) } else { word == name }
  })
}

pub fn Language.check(self) fails Problem {
  check("routine", @routine, once: ["body"], needed: ["name", "parameters"])
  check("input_parameter", @input_parameter, needed: ["name"], allowed: ["size"])
  check("output_parameter", @output_parameter, needed: ["name"], allowed: ["size"])
  limit = if placeholders(@for_loop).has("last") { "last" } else { "size" }
  check("for_loop", @for_loop, once: ["body"], needed: ["index", limit], allowed: ["size"])
  check("declare_offset", @declare_offset, once: ["value"], needed: ["name"])
  check("declare_constant", @declare_constant, once: ["value"], needed: ["name"])
  check("declare_accumulator", @declare_accumulator, once: ["value"], needed: ["name"])
  check("declare_temporary", @declare_temporary, needed: ["name"], allowed: ["size"])
  if @allocation is some(allocation) {
    check("allocate", allocation.allocate, needed: ["name"], allowed: ["size"])
    check("release", allocation.release, needed: ["name"], allowed: ["size"])
  }

  check("assign", @assign, once: ["target", "value"])
  if @add_assign is some(text) { check("add_assign", text, once: ["target", "value"]) }
  if @subtract_assign is some(text) { check("subtract_assign", text, once: ["target", "value"]) }
  check("element", @element, once: ["offset"], needed: ["array"])
  check("whole_number", @whole_number, needed: ["digits"])
  check("decimal_number", @decimal_number, needed: ["digits"])
  @value_operators.check("value_operators")
  @offset_operators.check("offset_operators")
}

fn Operators.check(self, field: Str) {
  check("{field}.add", @add, once: ["left", "right"])
  check("{field}.subtract", @subtract, once: ["left", "right"])
  check("{field}.multiply", @multiply, once: ["left", "right"])
  check("{field}.negate", @negate, once: ["value"])
  check("{field}.group", @group, once: ["value"])
}

// The placeholders in `once` stand for work. A second copy would do that work again, uncounted.
fn check(field: Str, template: Str, once: [Str] = [], needed: [Str] = [], allowed: [Str] = []) {
  found = placeholders(template)
  for name in found {
    if not (once.has(name) or needed.has(name) or allowed.has(name)) {
      fail Problem.bad_template(field, "can't use ${name}")
    }
  }

  for name in once {
    if found.count(each => each == name) != 1 {
      fail Problem.bad_template(field, "has to use ${name} exactly once")
    }
  }

  for name in needed {
    if not found.has(name) { fail Problem.bad_template(field, "has to use ${name}") }
  }
}
