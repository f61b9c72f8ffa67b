import ./code { Element, Loop }
import ./view { View, packed }

// Reads x[at + stride * j], with at = start + 4 * i, where x is elements 10 to 21 of its storage.
fn reads(rows: Int, columns: Int, start: Int, stride: Int) -> List<Statement> {
  at = Offset { constant: start, parts: [Part { variable: 0, stride: 4 }] }
  parts = [Part { variable: 2, stride: 1 }, Part { variable: 1, stride }]
  element = Element { view: View(0, 10, packed([12])), offset: Offset { constant: 0, parts } }
  use = Statement.declare_constant(3, :product([:number("2"), :load(:element(element))]))
  inner = Loop { index: 1, size: columns, body: [use] }
  [:repeat(Loop { index: 0, size: rows, body: [:declare_offset(2, at), :repeat(inner)] })]
}

fn accepts(rows: Int, columns: Int, start: Int, stride: Int) -> Bool {
  stays_in_bounds(reads(rows, columns, start, stride))
}

test accepts {
  3, 4, 10, 1  => true
  3, 4, 13, -1 => true
  3, 5, 10, 1  => false
  4, 4, 10, 1  => false
  3, 4, 9, 1   => false
  3, 4, 12, -1 => false
}

test "an index can't be used outside its loop" {
  :repeat(outer) = reads(3, 4, 10, 1)[0] else panic("it's a loop")
  expect not stays_in_bounds(outer.body)
}
