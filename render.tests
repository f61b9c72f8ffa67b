import ./code { Element }
import ./languages { c, python }
import ./point { just }
import ./view { View, packed }

fn element(storage: Size, constant: Int, stride: Int) -> Place {
  offset = Offset { constant, parts: [Part { variable: 0, stride }] }
  :element(Element {
    view: View(storage, 0, packed([9])),
    subscripts: Frozen.of([just(0)]),
    offset,
  })
}

// Subtracts (2 - x[8 - 2 * in]) * 0.5 from y[3 * in].
fn sample() -> Code {
  difference = Value.terms([
    SignedValue { is_negated: false, value: :number("2") },
    SignedValue { is_negated: true, value: :load(element(0, 8, -2)) },
  ])

  store = Statement.store(element(1, 0, 3), :subtract, :product([difference, :number("0.5")]))
  Code {
    parameters: [Storage { name: "x", size: 9 }, Storage { name: "y", size: 9 }],
    output: View(1, 0, packed([9])),
    integers: ["in"],
    body: [:repeat(Loop { index: 0, size: 3, body: [store] })],
  }
}

test "code is written and counted" {
  routine = render(sample(), python(), "f")
  expect routine.source
    == "def f(x, y):\n    for in_2 in range(3):\n        y[3 * in_2] -= (2.0 - x[8 - 2 * in_2]) * 0.5\n"
  expect routine.multiplications == 3 and routine.offset_multiplications == 6
  expect routine.parameters.map(parameter => parameter.is_written) == [false, true]
}

test "a store can't change a loop's index, even by way of a variable with the same number" {
  body: List<Statement> = [:declare_accumulator(0), :store(:variable(0), :add, :number("9"))]
  code = Code { ..sample(), numbers: ["in"], body: [:repeat(Loop { index: 0, size: 3, body })] }
  expect render(code, c(), "f").source
    .contains("in++) \{\n    double in_2 = 0.0;\n    in_2 += 9.0;")
}

test "a language with no -= pays for a second offset" {
  routine = render(sample(), Language { ..c(), subtract_assign: none, counts_from_one: true }, "f")
  expect routine.source.contains("y[3 * in + 1] = y[3 * in + 1] - (2.0 - x[9 - 2 * in]) * 0.5;")
  expect routine.multiplications == 3 and routine.offset_multiplications == 9
}

test "a loop that's given its last index stops there" {
  language = Language { ..python(), for_loop: "for $index = 0, $last do $body end" }
  expect render(sample(), language, "f").source.contains("for in_2 = 0, 2 do")
}

test "temporaries that don't fit on the stack together are allocated and released" {
  temporary = Storage { name: "t", size: 2000 }
  routine = render(Code { ..sample(), temporaries: [temporary, temporary, temporary] }, c(), "f")
  expect routine.source.lines()[3..9] == [
    "  double t[2000];",
    "  void *calloc(size_t, size_t), free(void *), abort(void);",
    "  double *t_2 = calloc(2000, sizeof(double));",
    "  if (!t_2) abort();",
    "  double *t_3 = calloc(2000, sizeof(double));",
    "  if (!t_3) abort();",
  ]

  expect routine.source.ends_with("  }\n  free(t_2);\n  free(t_3);\n}\n")
  expect routine.temporary_elements == 6000
}

test "a routine that the language can't express is refused" {
  expect render(sample(), c(), "int") fails :reserved_name("int")
  expect render(sample(), c(), "f()") fails :bad_name("f()")
  expect render(sample(), Language { ..c(), max_loop_depth: 0 }, "f") fails :loops_too_deep(0)
  expect render(sample(), Language { ..c(), max_loop_depth: 1 }, "f") succeeds
  expect render(sample(), Language { ..c(), max_parameters: 1 }, "f") fails :too_many_parameters(1)
  expect render(sample(), Language { ..c(), max_parameters: 2 }, "f") succeeds
  expect render(sample(), Language { ..c(), max_variables: 2 }, "f") fails :too_many_variables(2)
  expect render(sample(), Language { ..c(), max_variables: 3 }, "f") succeeds
}

test "a routine can't take a name from C's library, though a variable can" {
  name = each("div", "abs", "exit", "rand", "memset", "sinf", "rsqrt", "ceilf128", "pow10")
  expect render(sample(), c(), name) fails :reserved_name(_)
  expect render(Code { ..sample(), integers: [name] }, c(), "f").source.contains("{name}++")
}

test "a reserved routine name follows the language's rule for case" {
  expect render(sample(), c(), "Exit") succeeds
  expect render(sample(), Language { ..c(), ignores_case: true }, "Exit") fails :reserved_name(_)
}
