// Writes code in a described language. Multiplications are counted as they're written, so the
// counts are those of the text.

import ./code { Code, Loop, Offset, Part, Place, SignedValue, Statement, Value }
import ./formula { Update, is_name }
import ./integers { largest_integer }
import ./language { Language }
import ./memory { Storage }
import ./names { hand_out }
import ./problem { Problem }
import ./template { fill }
import ./work

pub data Routine {
  source: Text,
  parameters: List<Parameter>,
  multiplications: Int,         // How often one call multiplies two values.
  offset_multiplications: Int,  // How often it multiplies an index by a stride.
  temporary_elements: Int,      // The total size of its temporary arrays.
}

// A buffer that the routine takes, and the fewest elements that it may have.
pub data Parameter { storage: Text, size: Int, is_written: Bool }

pub fn render(code: Code, language: Language, name: Str) -> Routine {
  claim if succeeds {
    result.parameters.size == code.parameters.size and every at, parameter in result.parameters {
      parameter.storage == code.parameters[at].name
        and parameter.size == code.parameters[at].size
        and parameter.is_written == (at == code.output.storage)
    }
  }

  claim if succeeds {
    result.multiplications == work.in_block(code.body, language).of_values
      and result.offset_multiplications == work.in_block(code.body, language).of_offsets
  }

  language.check()
  if not is_name(name) { fail Problem.bad_name(name) }
  if language.max_parameters is some(limit) and code.parameters.size > limit {
    fail Problem.too_many_parameters(limit)
  }

  if language.max_variables is some(limit) and code.variable_count() > limit {
    fail Problem.too_many_variables(limit)
  }

  if language.max_integer is some(limit) and largest_integer(code, language.origin()) > limit {
    fail Problem.integer_too_large(limit)
  }

  // The caller's names go first, so that the made-up ones give way.
  var wanted: List<Text> = [name]
  wanted.append(code.parameters.map(storage => storage.name))
  wanted.extend(code.integers)
  wanted.extend(code.numbers)
  wanted.append(code.temporaries.map(storage => storage.name))
  var names = hand_out(wanted, language)
  if names[0] != name or language.reserves_routine_name(name) { fail Problem.reserved_name(name) }
  temporary_names = names.split_off(names.size - code.temporaries.size)
  numbers = names.split_off(names.size - code.numbers.size)
  integers = names.split_off(names.size - code.integers.size)
  parameter_names = names.split_off(1)

  var writer = Writer { language, integers, numbers, storages: parameter_names + temporary_names }
  (declarations, releases) = temporaries(code.temporaries, temporary_names, language)
  lines = declarations + writer.statements(code.body) + releases
  body = if lines.is_empty() { language.empty_body } else { lines.join("\n") }

  var parameters = List<Parameter>(), signature = List<Text>()
  for at, storage in code.parameters {
    is_written = at == code.output.storage
    parameters.push(Parameter { storage: storage.name, size: storage.size, is_written })
    template = if is_written { language.output_parameter } else { language.input_parameter }
    signature.push(fill_storage(template, parameter_names[at], storage.size))
  }

  listed = signature.join(language.parameter_separator)
  Routine {
    source: fill(language.routine, [("name", name), ("parameters", listed), ("body", body)]) + "\n",
    parameters,
    multiplications: writer.multiplications,
    offset_multiplications: writer.offset_multiplications,
    temporary_elements: fitted(code.temporaries.sum(storage => i128(storage.size))),
  }
}

// Returns the lines that begin the routine, and those that end it.
fn temporaries(storages: [Storage], names: [Text], language: Language) -> (List<Text>, List<Text>) {
  var declarations = List<Text>(), releases = List<Text>(), on_stack: i128 = 0
  for at, storage in storages {
    if language.allocation is some(allocation)
        and on_stack + storage.size > allocation.stack_elements {
      if releases.is_empty() and allocation.prepare is some(text) { declarations.push(text) }
      declarations.push(fill_storage(allocation.allocate, names[at], storage.size))
      releases.push(fill_storage(allocation.release, names[at], storage.size))
    } else {
      declarations.push(fill_storage(language.declare_temporary, names[at], storage.size))
      on_stack += storage.size
    }
  }

  (declarations, releases)
}

fn fill_storage(template: Str, name: Str, size: Int) -> Text {
  fill(template, [("name", name), ("size", "{size}")])
}

fn fitted(count: i128) -> Int { Int.of(count) else fail Problem.too_much_work }

type Writer {
  language: read Language,
  integers: List<Text>,
  numbers: List<Text>,
  storages: List<Text>,
  depth: Int = 0,
  runs: Int = 1,  // How often one call runs the statement that's being written.
  multiplications: Int = 0,
  offset_multiplications: Int = 0,
}

// For each run of the current statement, the counts have grown by this much.
spec fn Writer.has_counted(self, before: Writer, each_run: work.Work) -> Bool {
  identical(@language, before.language)
    and @runs == before.runs
    and @multiplications == before.multiplications + @runs * each_run.of_values
    and @offset_multiplications == before.offset_multiplications + @runs * each_run.of_offsets
}

fn Writer.statements(edit self, statements: [Statement]) -> List<Text> {
  claim if succeeds { @has_counted(old self, work.in_block(statements, @language)) }

  var lines = List<Text>()
  for at, statement in statements {
    invariant @has_counted(old self, work.in_block(statements[..at], @language))

    lines.push(@statement(statement))
  }

  lines
}

fn Writer.statement(edit self, statement: Statement) -> Text {
  claim if succeeds {
    @has_counted(old self, work.in_statement(statement, @language))
  }

  match statement {
    :repeat(inner) => @repeat(inner)
    :declare_offset(variable, offset) => {
      text = @offset(offset)
      declaration(@language.declare_offset, @integers[variable], text)
    }
    :declare_constant(variable, value) => {
      text = @value(value)
      declaration(@language.declare_constant, @numbers[variable], text)
    }
    :declare_accumulator(variable) => {
      declaration(@language.declare_accumulator, @numbers[variable], @number("0"))
    }
    :store(place, update, value) => @store(place, update, value)
  }
}

fn Writer.repeat(edit self, inner: Loop) -> Text {
  claim if succeeds { @has_counted(old self, work.in_loop(inner, @language)) }

  if @language.max_loop_depth is some(limit) and @depth >= limit {
    fail Problem.loops_too_deep(limit)
  }

  outer_runs = @runs
  @runs = fitted(i128(@runs) * inner.size)
  @depth += 1
  body = @statements(inner.body).join("\n")
  @depth -= 1
  @runs = outer_runs

  index = @integers[inner.index]
  fill(@language.for_loop, [
    ("index", index),
    ("size", "{inner.size}"),
    ("last", "{inner.size - 1}"),
    ("body", body),
  ])
}

fn declaration(template: Str, name: Str, value: Str) -> Text {
  fill(template, [("name", name), ("value", value)])
}

fn Writer.store(edit self, place: Place, update: Update, value: Value) -> Text {
  template: Text? = match update {
    :set => @language.assign
    :add => @language.add_assign
    :subtract => @language.subtract_assign
  }

  if template is some(text) {
    return fill(text, [("target", @place(place)), ("value", @value(value))])
  }

  operators = @language.value_operators
  operator = if update == :add { operators.add } else { operators.subtract }
  updated = binary(operator, @place(place), @operand(value))
  target = @place(place)
  fill(@language.assign, [("target", target), ("value", updated)])
}

fn Writer.place(edit self, place: Place) -> Text {
  match place {
    :variable(variable) => @numbers[variable]
    :element(element) => {
      constant = element.offset.constant + @language.origin()
      offset = @offset(Offset { ..element.offset, constant })
      fill(@language.element, [("array", @storages[element.view.storage]), ("offset", offset)])
    }
  }
}

fn Writer.value(edit self, value: Value) -> Text {
  claim if succeeds { @has_counted(old self, work.in_value(value)) }

  match value {
    :number(digits) => @number(digits)
    :load(place) => @place(place)
    :product(factors) => @product(factors)
    :terms(terms) => @terms(terms)
  }
}

fn Writer.number(self, digits: Str) -> Text {
  is_whole = digits.bytes.all(c => c.is_digit())
  fill(if is_whole { @language.whole_number } else { @language.decimal_number }, [
    ("digits", digits),
  ])
}

fn Writer.product(edit self, factors: [Value]) -> Text {
  claim if succeeds { @has_counted(old self, work.in_product(factors)) }

  var text = @operand(factors[0])
  for at in 1..factors.size {
    invariant @has_counted(old self, work.in_product(factors[..at]))

    factor = factors[at]
    right = if factor is :product(_) { @grouped(factor) } else { @operand(factor) }
    text = binary(@language.value_operators.multiply, text, right)
    @multiplications = fitted(i128(@multiplications) + @runs)
  }

  text
}

fn Writer.terms(edit self, terms: [SignedValue]) -> Text {
  claim if succeeds { @has_counted(old self, work.in_terms(terms)) }

  operators = @language.value_operators
  var text = @operand(terms[0].value)
  if terms[0].is_negated { text = fill(operators.negate, [("value", text)]) }
  for at in 1..terms.size {
    invariant @has_counted(old self, work.in_terms(terms[..at]))

    term = terms[at]
    text = binary(
      if term.is_negated { operators.subtract } else { operators.add },
      text,
      @operand(term.value),
    )
  }

  text
}

fn Writer.operand(edit self, value: Value) -> Text {
  claim if succeeds { @has_counted(old self, work.in_value(value)) }

  if value is :terms(_) { @grouped(value) } else { @value(value) }
}

fn Writer.grouped(edit self, value: Value) -> Text {
  claim if succeeds { @has_counted(old self, work.in_value(value)) }

  text = @value(value)
  fill(@language.value_operators.group, [("value", text)])
}

// Subtractions come last, so that the offset never dips below zero in an unsigned type.
fn Writer.offset(edit self, offset: Offset) -> Text {
  claim if succeeds { @has_counted(old self, work.in_parts(offset.parts)) }

  operators = @language.offset_operators
  var added = List<Text>(), subtracted = List<Text>()
  for at, part in offset.parts {
    invariant @has_counted(old self, work.in_parts(offset.parts[..at]))

    if part.stride > 0 { added.push(@part(part)) }
    if part.stride < 0 { subtracted.push(@part(part)) }
  }

  if offset.constant != 0 or added.is_empty() { added.push("{offset.constant}") }

  var text = added.remove(0)
  for right in added { text = binary(operators.add, text, right) }
  for right in subtracted { text = binary(operators.subtract, text, right) }
  text
}

// Writes a part without its sign.
fn Writer.part(edit self, part: Part) -> Text {
  if part.stride.abs() == 1 { return @integers[part.variable] }
  @offset_multiplications = fitted(i128(@offset_multiplications) + @runs)
  binary(@language.offset_operators.multiply, "{part.stride.abs()}", @integers[part.variable])
}

fn binary(template: Str, left: Str, right: Str) -> Text {
  fill(template, [("left", left), ("right", right)])
}
