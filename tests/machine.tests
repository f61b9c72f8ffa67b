// A Lisp-like language and a strict interpreter for it, so that tests run the very text that
// callers get. Its arithmetic wraps, so regrouping never changes an answer.

import indexloops { Language, Operators }

// `has_updates` says whether it has += and -=.
pub fn lisp(has_updates: Bool = true, counts_from_one: Bool = false) -> Language {
  Language {
    routine: "($name ($parameters)\n  $body)",
    parameter_separator: " ",
    for_loop: "(for $index $size\n  $body)",
    declare_offset: "(let $name $value)",
    declare_constant: "(let $name $value)",
    declare_accumulator: "(var $name $value)",
    declare_temporary: "(array $name $size)",
    assign: "(= $target $value)",
    add_assign: if has_updates { "(+= $target $value)" } else { none },
    subtract_assign: if has_updates { "(-= $target $value)" } else { none },
    element: if counts_from_one { "(get $array (- $offset 1))" } else { "(get $array $offset)" },
    counts_from_one,
    value_operators: operators("times"),
    offset_operators: operators("scale"),
  }
}

// The same language, but with operators between their operands, so that parentheses matter.
pub fn infix(has_updates: Bool = true, counts_from_one: Bool = false) -> Language {
  plain = lisp(has_updates, counts_from_one)
  Language {
    ..plain,
    declare_offset: wrapped(plain.declare_offset),
    declare_constant: wrapped(plain.declare_constant),
    assign: wrapped(plain.assign),
    add_assign: plain.add_assign.map(text => wrapped(text)),
    subtract_assign: plain.subtract_assign.map(text => wrapped(text)),
    element: wrapped(plain.element),
    value_operators: Operators {
      multiply: "$left times $right",
      negate: "0 - $value",
      group: "(infix $value)",
    },
    offset_operators: Operators { multiply: "$left scale $right", group: "(infix $value)" },
  }
}

fn wrapped(template: Str) -> Text {
  template.replace("$value", "(infix $value)").replace("$offset", "(infix $offset)")
}

fn operators(multiply: Str) -> Operators {
  Operators {
    add: "(+ $left $right)",
    subtract: "(- $left $right)",
    multiply: "({multiply} $left $right)",
    negate: "(- 0 $value)",
    group: "$value",
  }
}

// A word, or a list of forms whose first is in `word`.
pub data Form { word: Text, items: List<Form> }

fn Form.depth(self) -> Int {
  if @items.is_empty() or @word == "get" { return 0 }
  1 + max(@items[0].depth(), @items[1].depth())
}

pub fn read_routine(source: Str) -> Form {
  var tokens = Deque<Text>()
  for word in source.replace("(", " ( ").replace(")", " ) ").words() { tokens.push_back(word) }
  read_form(edit tokens)
}

fn read_form(edit tokens: Deque<Text>) -> Form {
  token = tokens.pop_front() else panic("the text ends early")
  if token != "(" { return Form { word: token, items: [] } }
  var form = read_form(edit tokens)
  while tokens.first() != ")" { form.items.push(read_form(edit tokens)) }
  _ = tokens.pop_front()
  if form.word == "infix" { by_precedence(form.items) } else { form }
}

// Operators group from the left, and multiplication binds tighter than the others.
fn by_precedence(items: [Form]) -> Form {
  if items.size == 1 { return items[0] }
  at = items.find_last_where(item => item.items.is_empty() and item.word is "+" | "-")
    else items.size - 2
  Form { word: items[at].word, items: [by_precedence(items[..at]), by_precedence(items[at + 1..])] }
}

pub data Machine {
  buffers: Map<Text, List<Int?>>,  // An element is none if it mustn't be read.
  variables: Map<Text, Int> = Map(),
  accumulators: Set<Text> = Set(),
  writes: Set<(Text, Int)> = Set(),
  visits: List<(Text, Int)> = [],  // Each read or write of an element, in order.
  multiplications: Int = 0,
  offset_multiplications: Int = 0,
  value_depth: Int = 0,  // How deeply the operators of any value were nested.
}

// Panics if the routine reads what it shouldn't, leaves a buffer, or misuses a name.
pub fn run(source: Str, buffers: [List<Int?>]) -> Machine {
  routine = read_routine(source)
  names = [routine.items[0].word] + routine.items[0].items.map(item => item.word)

  var machine = Machine { buffers: Map() }
  for at, name in names { machine.buffers[name] = buffers[at] }
  machine.block(routine.items[1..])
  machine
}

fn Machine.block(edit self, forms: [Form]) {
  for form in forms { @statement(form) }
  for form in forms {
    if form.word is "let" | "var" { _ = @variables.swap_remove(form.items[0].word) }
  }
}

fn Machine.statement(edit self, form: Form) {
  name = form.items[0].word
  value = @value(form.items[1])
  is_offset = form.word == "let" and name.starts_with("at")
  if not is_offset { @value_depth = max(@value_depth, form.items[1].depth()) }
  if form.word is "=" | "+=" | "-=" { return @store(form.items[0], form.word, value) }
  if @variables.has(name) or @buffers.has(name) { panic("a name is declared twice") }

  match form.word {
    "let" => @variables[name] = value
    "var" => {
      @variables[name] = value
      @accumulators.add(name)
    }
    "array" => @buffers[name] = List.filled(value, none)
    "for" => {
      for n in 0..value {
        @variables[name] = n
        @block(form.items[2..])
      }

      _ = @variables.swap_remove(name)
    }
    else => panic("an unknown statement")
  }
}

fn Machine.store(edit self, target: Form, update: Str, value: Int) {
  if target.items.is_empty() {
    if not @accumulators.has(target.word) { panic("a constant is changed") }
    @variables[target.word] = updated(@variables[target.word], update, value)
  } else {
    name = target.items[0].word
    address = @value(target.items[1])
    @buffers[name][address] = updated(@buffers[name][address], update, value)
    @writes.add((name, address))
    @visits.push((name, address))
  }
}

pub fn updated(before: Int?, update: Str, value: Int) -> Int {
  if update == "=" { return value }
  known = before else panic("a forbidden element is read")
  if update == "+=" { known +% value } else { known -% value }
}

fn Machine.value(edit self, form: Form) -> Int {
  if form.items.is_empty() { return form.word.to_int() else @variables[form.word] }
  right = @value(form.items[1])
  if form.word == "get" {
    @visits.push((form.items[0].word, right))
    return @buffers[form.items[0].word][right] else panic("a forbidden element is read")
  }

  left = @value(form.items[0])
  if form.word == "times" { @multiplications += 1 }
  if form.word == "scale" { @offset_multiplications += 1 }
  match form.word {
    "+" => left +% right
    "-" => left -% right
    "times" | "scale" => left *% right
    else => panic("an unknown operator")
  }
}
