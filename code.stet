// A routine's loops and statements, in no particular language.

import ./formula { Update }
import ./memory { Memory, Storage }
import ./point { Subscript }
import ./view { View }

// Storages are numbered through the parameters and on through the temporaries. A variable is known
// by its position in `integers` or `numbers`, which has the name that it would like. They're
// numbered apart so that no store can change an index or an offset, which the bounds check assumes.
pub data Code {
  parameters: List<Storage>,
  arrays: Set<View> = Set(),  // Those that the caller declared.
  output: View,
  output_subscripts: List<Subscript> = [],
  sizes: List<Int> = [],  // How many values each index has.
  temporaries: List<Storage> = [],
  integers: List<Text> = [],  // Indices and offsets.
  numbers: List<Text> = [],   // Constants and accumulators.
  body: List<Statement> = [],
}

pub fn empty_code(memory: Memory, output: View) -> Code {
  Code { parameters: memory.storages, arrays: Set.of(memory.views.values()), output }
}

// An index counts once for each of its loops, since each declares it anew.
pub fn Code.variable_count(self) -> Int {
  @parameters.size + @temporaries.size + declarations(@body)
}

fn declarations(statements: [Statement]) -> Int {
  statements.sum(statement => match statement {
    :repeat(inner) => 1 + declarations(inner.body)
    :declare_offset(_, _) | :declare_constant(_, _) | :declare_accumulator(_) => 1
    :store(_, _, _) => 0
  })
}

// The code takes the memory's storages, and knows of no other arrays than the memory's.
pub spec fn is_for(code: Code, memory: Memory) -> Bool {
  code.parameters == memory.storages and every array in code.arrays {
    any _, view in memory.views { view == array }
  }
}

pub type Statement =
  | repeat(Loop)
  | declare_offset(Size, Offset)
  | declare_constant(Size, Value)
  | declare_accumulator(Size)
  | store(Place, Update, Value)

// The index counts from 0 to size - 1.
pub data Loop { index: Size, size: Int, body: List<Statement> } where size >= 0

pub type Place = variable(Size) | element(Element)

pub type Value = number(Text) | load(Place) | product(List<Value>) | terms(List<SignedValue>)

pub data SignedValue { is_negated: Bool, value: Value }

// The offset is from the start of the view's storage. The subscripts say which element that's meant
// to be, so that it can be checked.
pub data Element { view: View, subscripts: Frozen<List<Subscript>>, offset: Offset }

// The constant, plus each part's variable times its stride.
pub data Offset { constant: Int, parts: List<Part> }
pub data Part { variable: Size, stride: Int }
