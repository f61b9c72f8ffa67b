// A routine's loops and statements, in no particular language.

import ./formula { Update }
import ./memory { Storage }
import ./view { View }

// Storages are numbered through the parameters and on through the temporaries. A variable is known
// by its position in `variables`, which has the name that it would like.
pub data Code {
  parameters: List<Storage>,
  output: Size,
  temporaries: List<Storage> = [],
  variables: List<Text> = [],
  body: List<Statement> = [],
}

pub type Statement =
  | repeat(Loop)
  | declare_offset(Size, Offset)
  | declare_constant(Size, Value)
  | declare_accumulator(Size)
  | store(Place, Update, Value)

// The index counts from 0 to size - 1.
pub data Loop { index: Size, size: Int, body: List<Statement> }

pub type Place = variable(Size) | element(Element)

pub type Value = number(Text) | load(Place) | product(List<Value>) | terms(List<SignedValue>)

pub data SignedValue { is_negated: Bool, value: Value }

// The offset is from the start of the view's storage.
pub data Element { view: View, offset: Offset }

// The constant, plus each part's variable times its stride.
pub data Offset { constant: Int, parts: List<Part> }
pub data Part { variable: Size, stride: Int }
