import ./memory { Storage }
import ./point { Step, just }
import ./view { Axis, packed }

// A 3 by 4 array from element 10 of the first storage, with a gap of 2 after each row.
fn padded() -> View {
  View(0, 10, [Axis { size: 3, stride: 6 }, Axis { size: 4, stride: 1 }])
}

fn scalar(storage: Size, start: Int = 0) -> View { View(storage, start, []) }

// The second storage has the output, and the third is a temporary of two elements.
fn with_body(take body: List<Statement>) -> Code {
  Code {
    parameters: [Storage { name: "x", size: 26 }, Storage { name: "s", size: 2 }],
    arrays: Set.of([padded(), scalar(1), scalar(1, 1)]),
    output: scalar(1),
    sizes: [3, 4],
    temporaries: [Storage { name: "t", size: 2 }],
    body,
  }
}

// Reads x[i,j] as x[at + stride * j], with at = start + row_stride * i.
fn reads(rows: Int, columns: Int, start: Int, row_stride: Int, stride: Int) -> Loop {
  at = Offset { constant: start, parts: [Part { variable: 0, stride: row_stride }] }
  parts = [Part { variable: 2, stride: 1 }, Part { variable: 1, stride }]
  element = Element {
    view: padded(),
    subscripts: Frozen.of([just(0), just(1)]),
    offset: Offset { constant: 0, parts },
  }

  use = Statement.declare_constant(3, :product([:number("2"), :load(:element(element))]))
  inner = Loop { index: 1, size: columns, body: [use] }
  Loop { index: 0, size: rows, body: [:declare_offset(2, at), :repeat(inner)] }
}

fn accepts(rows: Int, columns: Int, start: Int, row_stride: Int, stride: Int) -> Bool {
  stays_in_bounds(with_body([:repeat(reads(rows, columns, start, row_stride, stride))]))
}

test accepts {
  3, 4, 10, 6, 1  => true
  3, 5, 10, 6, 1  => false
  4, 4, 10, 6, 1  => false
  3, 4, 9, 6, 1   => false
  3, 4, 12, 6, -1 => false

  // These all stay between the first element and the last.
  2, 5, 10, 6, 1  => false  // It runs into a gap.
  2, 7, 10, 6, 1  => false  // It runs into the next row.
  3, 4, 10, 4, 1  => false  // It ignores the gaps.
  3, 4, 13, 6, -1 => false  // It reads each row backward.
  3, 3, 10, 6, 1  => false  // It leaves a column out.
}

test "an index can't be used outside its loop" {
  expect not stays_in_bounds(with_body(reads(3, 4, 10, 6, 1).body))
}

test "a loop can't reuse the index of one that it's inside" {
  outer = Loop { index: each(0, 1, 2), size: 3, body: [:repeat(reads(3, 4, 10, 6, 1))] }
  expect not stays_in_bounds(with_body([:repeat(outer)]))
}

// Whether the scalar at this place may be read, and whether it may be written.
fn rights(storage: Size, start: Int) -> (Bool, Bool) {
  offset = Offset { constant: start, parts: [] }
  place = Place.element(Element { view: scalar(storage, start), subscripts: Frozen.of([]), offset })
  (
    stays_in_bounds(with_body([:declare_constant(0, :load(place))])),
    stays_in_bounds(with_body([:store(place, :set, :number("1"))])),
  )
}

test rights {
  1, 0  => (true, true)    // The output.
  1, 1  => (true, false)   // An input beside it.
  0, 14 => (false, false)  // A gap, where no array was declared.
  2, 1  => (true, true)    // The end of the temporary.
  2, 2  => (false, false)
  3, 0  => (false, false)
}

// Loops over i and j, around a statement that uses x[row, constant + a * i + b * j] at its true
// offset.
fn shifted(row: Int, constant: Int, a: Int, b: Int, use: fn(Place) -> Statement) -> Code {
  steps = [Step { index: 0, stride: a }, Step { index: 1, stride: b }]
  parts = steps.map(step => Part { variable: step.index, stride: step.stride })
  place = Place.element(Element {
    view: padded(),
    subscripts: Frozen.of([Subscript { constant: row }, Subscript { constant, steps }]),
    offset: Offset { constant: 10 + 6 * row + constant, parts },
  })

  inner = Loop { index: 1, size: 2, body: [use(place)] }
  Code { ..with_body([:repeat(Loop { index: 0, size: 2, body: [:repeat(inner)] })]), sizes: [2, 2] }
}

fn accepts_shifted(row: Int, constant: Int, a: Int, b: Int) -> Bool {
  stays_in_bounds(shifted(row, constant, a, b, place => :declare_constant(0, :load(place))))
}

test accepts_shifted {
  1, 0, 2, 1  => true
  1, 1, 2, 1  => false
  1, 1, 2, -1 => true
  1, 0, 2, -1 => false
  1, 6, 1, 1  => false  // It names elements of the next row.
  2, 3, 0, -3 => true
  3, 0, 1, 1  => false
  -1, 0, 1, 1 => false
}

test "the output is only written by its own subscripts" {
  code = Code {
    ..shifted(1, 0, 1, 1, place => :store(place, :set, :number("1"))),
    output: padded(),
  }

  row = each(0, 1, 2)
  steps = [Step { index: 0, stride: 1 }, Step { index: 1, stride: 1 }]
  output_subscripts = [Subscript { constant: row }, Subscript { steps }]
  expect stays_in_bounds(Code { ..code, output_subscripts }) == (row == 1)
}
