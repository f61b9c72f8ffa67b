"""Compiles and runs the routines of very large formulas, and expects answers that are exact."""

import functools
import itertools
import operator
import pathlib
import tempfile
import unittest

import stet_indexloops as loops
from support import run

X = 1.001
ARRAYS = [loops.Array("s"), loops.Array("x"), loops.Array("v", [2])]


def chain(combine, values):
    """Works from the left, so it rounds as the formula does when it's written in one piece."""
    return functools.reduce(combine, values)


def nested(combine, depth):
    return functools.reduce(lambda inner, _: combine(inner), range(depth), X)


# Each has the right side of a formula, and its value where x and both elements of v are X.
FORMULAS = {
    "sum": (" + ".join(["x"] * 3000), chain(operator.add, [X] * 3000)),
    "product": (" * ".join(["x"] * 3000), chain(operator.mul, [X] * 3000)),
    "mixed signs": ("x" + " + x - 0.1" * 10_000, chain(operator.add, [X] + [X, -0.1] * 10_000)),
    "many loops": (" + ".join(["v[i]"] * 3000), chain(operator.add, [X + X] * 3000)),
    "deep": ("x * -(0.1 + " * 99 + "x" + ")" * 99, nested(lambda inner: X * -(0.1 + inner), 99)),
    "deep and wide": ("(" * 99 + "x" + (" + x" * 50 + ")") * 99, chain(operator.add, [X] * 4951)),
}


def in_python(source):
    scope, s = {}, [0.0]
    exec(source, scope)
    scope["f"](s, [X], [X, X])
    return s[0]


def in_javascript(source):
    return float(run(["node"], f"{source}const s = [0]; f(s, [{X}], [{X}, {X}]); console.log(s[0])"))


def in_c(source):
    main = f'int main(void) {{ double s, x[] = {{{X}, {X}}}; f(&s, x, x); printf("%.17g", s); }}'
    with tempfile.TemporaryDirectory() as folder:
        program = str(pathlib.Path(folder, "large"))
        run(["cc", "-std=c99", "-x", "c", "-", "-o", program], f"#include <stdio.h>\n{source}{main}")
        return float(run([program], ""))


class Large(unittest.TestCase):
    def check(self, language, answer_of):
        for name, (formula, answer) in FORMULAS.items():
            with self.subTest(name):
                source = loops.generate("f", f"s = {formula}", ARRAYS, language).source
                self.assertEqual(answer_of(source), answer)

    def test_c(self):
        self.check(loops.c(), in_c)

    def test_python(self):
        self.check(loops.python(), in_python)

    def test_javascript(self):
        self.check(loops.javascript(), in_javascript)

    def test_a_stencil_of_3000_points_in_place(self):
        formula = f"u[i] = {' + '.join(f'u[i+{n}]' for n in range(3000))} for i = 0..9"
        scope, u = {}, list(range(3009))
        exec(loops.generate("f", formula, [loops.Array("u", [3009])], loops.python()).source, scope)
        scope["f"](u)
        self.assertEqual(u, [sum(range(i, i + 3000)) for i in range(10)] + list(range(10, 3009)))

    def test_terms_that_take_several_passes_are_added_in_the_order_written(self):
        # A 1 is lost if it's added while the total is 1e16. Each term is a product or a plain number.
        values = [1e16, 1.0, -1e16, 1.0, 1e16, -1e16, 1.0]
        arrays = [loops.Array("C", [9, 9]), loops.Array("A", [7, 9, 2]), loops.Array("B", [2, 9])]
        a = [value / 2 for value in values for _ in range(18)]
        for others in itertools.product([False, True], repeat=len(values)):
            terms = [repr(value) if other else f"A[{n},i,k] * B[k,j]"
                     for n, (value, other) in enumerate(zip(values, others))]
            for update, sign in [("=", 1), ("-=", -1)]:
                scope, c = {}, [0.0] * 81
                formula = f"C[i,j] {update} {' + '.join(terms)} for i = 0..8, j = 0..8"
                exec(loops.generate("f", formula, arrays, loops.python()).source, scope)
                scope["f"](c, a, [1.0] * 18)
                self.assertEqual(c, [sign * chain(operator.add, values)] * 81)

    def test_the_most_loops_that_python_allows(self):
        indices = ",".join(f"i{n}" for n in range(20))
        x = loops.Array("x", [2] * 20, loops.Layout.strides([0] * 20))
        arrays = [ARRAYS[0], x, ARRAYS[2]]
        source = loops.generate("f", f"s = x[{indices}]", arrays, loops.python()).source
        self.assertEqual(in_python(source), chain(operator.add, [X] * 2**20))

    def test_the_most_parameters_that_javascript_allows(self):
        arrays = [loops.Array(f"a{n}") for n in range(65_535)]
        with self.assertRaisesRegex(loops.Problem, "max_parameters"):
            loops.generate("f", "a0 = 1", arrays, loops.javascript())
        source = loops.generate("f", "a0 = 1", arrays[:-1], loops.javascript()).source
        self.assertEqual(run(["node"], f"{source}const a = [0]; f(a); console.log(a[0])"), "1\n")

    def test_javascript_refuses_70000_sums(self):
        with self.assertRaisesRegex(loops.Problem, "max_variables"):
            loops.generate("f", "s = " + " + ".join(["v[i]"] * 70_000), ARRAYS, loops.javascript())

    def test_node_can_call_any_routine_that_is_accepted(self):
        # Each has a start, a term, its value, how many of it fit, and how many other buffers.
        kinds = {
            "accumulators": ("s = ", "v[i]", 2, 59_000, 0),
            "offsets": ("s = ", "A[i,j]", 4, 29_500, 0),
            "constants": ("C[i,j] = 0 * A[i,j] + ", "x", 1, 118_000, 0),
            "temporaries": ("C[i,j] = 0 * A[i,j] + ", "v[i] * v[i] + v[j] * v[j]", 2, 39_000, 0),
            "parameters": ("s = ", "v[i]", 2, 29_000, 60_000),
        }
        for name, (output, term, value, fitting, buffers) in kinds.items():
            arrays = ARRAYS + [loops.Array("A", [2, 2]), loops.Array("C", [2, 2], storage="s")]
            arrays += [loops.Array(f"a{n}") for n in range(buffers)]
            call = "const s = []; f(s, [1], [1, 1], [1, 1, 1, 1]); console.log(s[0])"
            for count in [fitting, fitting * 5 // 4]:
                with self.subTest(name, count=count):
                    formula = output + " + ".join([term] * count)
                    try:
                        source = loops.generate("f", formula, arrays, loops.javascript()).source
                    except loops.Problem:
                        self.assertGreater(count, fitting)
                    else:
                        self.assertEqual(float(run(["node"], source + call)), value * count)
