// Builds code a statement at a time: its loops, variables, offsets and temporaries. What goes where
// is up to the planner.

import ./access { Access }
import ./code { Element, Loop, Offset, Part, Place, Statement, Value }
import ./expression { Index }
import ./memory { Storage }
import ./point { Subscript, just }
import ./view { Axis, View, packed }

// A loop is open while it's being filled, and joins its parent's body when it's closed. Its
// variable has the same number as its index.
pub type Builder {
  indices: [Index],
  parameter_count: Size,
  pub readonly path: List<Size> = [],  // The index of each open loop, outermost first.
  bodies: List<List<Statement>> = [],  // What each of those loops holds so far.
  built: Built,
}

// The parts of `Code` that have the same names.
pub data Built {
  temporaries: List<Storage> = [],
  integers: List<Text> = [],
  numbers: List<Text> = [],
  body: List<Statement> = [],
}

// Open loops that are set aside, while something is emitted before them.
pub type Paused { path: List<Size>, bodies: List<List<Statement>> }

pub fn Builder.new(indices: [Index], parameter_count: Size) -> Builder {
  Builder { indices, parameter_count, built: Built { integers: indices.map(index => index.name) } }
}

// An empty builder for code that will be thrown away. It doesn't name the indices, since a long
// formula has many of those, and makes one of these for each of its terms.
pub fn Builder.scratch(self) -> Builder {
  Builder { indices: @indices, parameter_count: @parameter_count, built: Built {} }
}

pub fn Builder.finish(take self) -> Built { @built }

// How many loops are open.
pub fn Builder.depth(self) -> Size { @path.size }

// How many of the open loops it takes to reach all of these indices.
pub fn Builder.depth_of(self, indices: [Size]) -> Size {
  (@path.find_last_where(index => indices.has(index)) else -1) + 1
}

pub fn Builder.unopened(self, target: Access) -> List<Size> {
  target.indices().filter(index => not @path.has(index))
}

pub fn Builder.open_loops(edit self, order: [Size]) {
  for index in order {
    @path.push(index)
    @bodies.push([])
  }
}

pub fn Builder.close_loops(edit self, count: Size) {
  for _ in 0..count {
    index = @path.pop() else panic("only open loops are closed")
    body = @bodies.pop() else panic("each open loop has a body")
    @emit(:repeat(Loop { index, size: @indices[index].size, body }))
  }
}

// Leaves only the first `depth` loops open, until `resume` is called.
pub fn Builder.pause(edit self, depth: Size) -> Paused {
  Paused { path: @path.split_off(depth), bodies: @bodies.split_off(depth) }
}

pub fn Builder.resume(edit self, take paused: Paused) {
  Paused { path, bodies } = take paused
  @path.append(path)
  @bodies.append(bodies)
}

pub fn Builder.emit(edit self, take statement: Statement) {
  if edit @bodies.last() is some(body) { body.push(statement) } else { @built.body.push(statement) }
}

// Declares a variable that starts at zero, and returns its number.
pub fn Builder.accumulator(edit self) -> Size {
  total = @variable("sum")
  @emit(:declare_accumulator(total))
  total
}

// Puts a value in a constant, unless it's in a variable already.
pub fn Builder.name(edit self, take value: Value) -> Value {
  if value is :load(:variable(_)) { return value }
  constant = @variable("value")
  @emit(:declare_constant(constant, value))
  :load(:variable(constant))
}

fn Builder.variable(edit self, name: Str) -> Size {
  @built.numbers.push(name)
  @built.numbers.size - 1
}

// Each outer loop adds its own step to the offset, which leaves at most one for the innermost.
pub fn Builder.element(edit self, access: Access) -> Place {
  var offset = Offset { constant: access.start, parts: [] }
  for step in access.steps.sorted_by(each => @depth_of([each.index])) {
    if step.stride == 0 { continue }
    offset.parts.push(Part { variable: step.index, stride: step.stride })
    depth = @depth_of([step.index])
    is_bare_index = offset.constant == 0 and offset.parts.size == 1 and step.stride == 1
    if depth < @depth() and not is_bare_index {
      offset = Offset {
        constant: 0,
        parts: [Part { variable: @name_offset(offset, depth - 1), stride: 1 }],
      }
    }
  }

  :element(Element { view: access.view, subscripts: access.subscripts, offset })
}

// Returns a variable that holds the offset in an open loop. Arrays that move alike share one.
fn Builder.name_offset(edit self, offset: Offset, level: Size) -> Size {
  for statement in @bodies[level] {
    if statement is :declare_offset(variable, known) and known == offset { return variable }
  }

  fresh = @built.integers.size
  @built.integers.push("at")
  @bodies[level].push(:declare_offset(fresh, offset))
  fresh
}

// Declares an array over these loops, of which the last varies fastest.
pub fn Builder.temporary(edit self, name: Str, loops: [Size]) -> Access {
  @declare(name, loops.map(index => @indices[index].size), loops.map(index => just(index)))
}

// Each pass of the open loops refills the array, so it gets an axis with a stride of 0 for each of
// them. Without that, a read of it would seem to be the same in every pass, and be lifted out.
pub fn Builder.declare(edit self, name: Str, dimensions: [Int], subscripts: [Subscript]) -> Access {
  reused = @path.map(index => Axis { size: @indices[index].size, stride: 0 })
  view = View(@parameter_count + @built.temporaries.size, 0, reused + packed(dimensions)) catch _ {
    panic("a temporary fits in the room, or is no larger than the output")
  }

  @built.temporaries.push(Storage { name, size: view.end })
  Access(view, @path.map(index => just(index)) + subscripts)
}
