"""Runs generated routines in C, Python, JavaScript and awk, against answers written by hand."""

import collections
import itertools
import json
import pathlib
import random
import tempfile
import unittest
from typing import NamedTuple

import stet_indexloops as loops
from support import run

N, M, P = range(3), range(4), range(5)
WIDE = range(2100)  # A temporary this long doesn't go on C's stack.

# Each has a formula, its arrays with the output first, and the output's new element. An array whose
# name ends in "_old" is another name for the output's storage.
FORMULAS = [
    ("C[i,j] = 0.5 * A[i,k] * B[k,j] + b * C[i,j]", dict(C=(N, M), A=(N, P), B=(P, M), b=()),
     lambda C, A, B, b, i, j: 0.5 * sum(A[i, k] * B[k, j] for k in P) + b[()] * C[i, j]),
    ("C[i,j] -= A[i,k] * B[k,j]", dict(C=(N, M), A=(N, P), B=(P, M)),
     lambda C, A, B, i, j: C[i, j] - sum(A[i, k] * B[k, j] for k in P)),
    ("y[i] = A[i,j] * B[j,k] * y[k]", dict(y=(N,), A=(N, M), B=(M, N)),
     lambda y, A, B, i: sum(A[i, j] * B[j, k] * y[k,] for j in M for k in N)),
    ("S[j,k] = (X[i,j] - m[j]) * (X[i,k] - m[k])", dict(S=(N, N), X=(P, N), m=(N,)),
     lambda S, X, m, j, k: sum((X[i, j] - m[j,]) * (X[i, k] - m[k,]) for i in P)),
    ("s = -(A[i,i] - 010) - -(-2.5e1 * (s + 100000 * 100000))", dict(s=(), A=(M, M)),
     lambda s, A: -(sum(A[i, i] for i in M) - 10) - 25 * (s[()] + 10**10)),
    ("A[i,j] = A_old[j,i] + 1", dict(A=(M, M), A_old=(M, M)),
     lambda A, A_old, i, j: A_old[j, i] + 1),
    ("x[i] += 2 * x_old[i]", dict(x=(WIDE,), x_old=(WIDE,)),
     lambda x, x_old, i: x[i,] + 2 * x_old[i,]),
    ("free[for] = lambda[for,in] * NULL[in] * range[in]",
     {"free": (N,), "lambda": (N, M), "NULL": (M,), "range": (M,)},
     lambda y, A, x, z, i: sum(A[i, j] * x[j,] * z[j,] for j in M)),
    # These go a row at a time in the layouts where n has the largest stride.
    ("X[n,i] -= (A[i,k] * B[k,j]) * X[n,j] + t[i]", dict(X=(P, N), A=(N, M), B=(M, N), t=(N,)),
     lambda X, A, B, t, n, i: X[n, i] - sum(A[i, k] * B[k, j] * X[n, j] for k in M for j in N) - t[i,]),
    ("X[n,m,i] = 2 * t[i] * X[n,m,j]", dict(X=(P, M, N), t=(N,)),
     lambda X, t, n, m, i: 2 * t[i,] * sum(X[n, m, j] for j in N)),
    ("X[n,i] += X[n,2099-i]", dict(X=(range(2), WIDE)), lambda X, n, i: X[n, i] + X[n, 2099 - i]),
    ("y[i] = 7 + A[i,j]", dict(y=(N,), A=(N, ())), lambda y, A, i: 7),
    ("y[i] = 7", dict(y=((),)), None),
]

# These have arithmetic in their subscripts, and list each contribution with the element that gets it.
# The formulas use =, so an element that gets any is left with their total.
TOTALS = [
    ("U[i,j] = U_old[i-1,j] + U_old[i+1,j] - 2*U_old[i,j+1] for i = 1..2, j = 0..3",
     dict(U=(M, P), U_old=(M, P)),
     lambda U, V: [((i, j), V[i - 1, j] + V[i + 1, j] - 2 * V[i, j + 1]) for i in (1, 2) for j in M]),
    ("y[2-i] = x[i+k+1] * w[1-k] for i = 0..2, k = -1..1", dict(y=(M,), x=(P,), w=(N,)),
     lambda y, x, w: [((2 - i,), x[i + k + 1,] * w[1 - k,]) for i in N for k in (-1, 0, 1)]),
    ("C[i+k,3] = a[i] * b[k]", dict(C=(range(7), P), a=(N,), b=(M,)),
     lambda C, a, b: [((i + k, 3), a[i,] * b[k,]) for i in N for k in M]),
    ("C[n,i+k] = C[n,i] * b[k] for i = 0..2", dict(C=(M, P), b=(N,)),
     lambda C, b: [((n, i + k), C[n, i] * b[k,]) for n in M for i in N for k in N]),
    ("x[i+2*k] = x[i+1] * w[k] for i = 1..2090", dict(x=(WIDE,), w=(N,)),
     lambda x, w: [((i + 2 * k,), x[i + 1,] * w[k,]) for i in range(1, 2091) for k in N]),
]

# This language is described here, as a caller would. Its arrays count from one.
AWK = loops.javascript()._replace(
    for_loop="for ($index = 0; $index <= $last; $index++) {\n  $body\n}",
    declare_offset="$name = $value",
    declare_constant="$name = $value",
    declare_accumulator="$name = $value",
    declare_temporary="split(\"\", $name)",
    add_assign=None,
    subtract_assign=None,
    counts_from_one=True,
    reserved_words=["for", "in", "split"],
)


class Case(NamedTuple):
    formula: str
    arrays: list
    before: dict
    after: dict


def place(name, ranges, rng):
    """Returns an array with a random layout, and the address of each of its elements."""
    sizes = [len(each) for each in ranges]
    strides, room = [0] * len(sizes), 1
    for axis in rng.sample(range(len(sizes)), len(sizes)):
        stride = room + rng.choice([0, 0, 1])
        room += stride * max(sizes[axis] - 1, 0)
        strides[axis] = stride * rng.choice([1, 1, -1])
    offset = rng.randrange(2) - sum(min(0, s * max(n - 1, 0)) for s, n in zip(strides, sizes))
    array = loops.Array(name, sizes, loops.Layout.strides(strides), name.removesuffix("_old"), offset)
    points = itertools.product(*ranges)
    return array, {at: offset + sum(i * s for i, s in zip(at, strides)) for at in points}


def each_element(element):
    return lambda output, *inputs: [(at, element(output, *inputs, *at)) for at in output]


def make_case(formula, shapes, contributions, rng):
    placed = [place(name, ranges, rng) for name, ranges in shapes.items()]
    before = {}
    for array, addresses in placed:
        buffer = before.setdefault(array.storage, [])
        missing = max(addresses.values(), default=-1) + 1 - len(buffer)
        buffer.extend(rng.randrange(-9, 10) for _ in range(missing))

    values = [{at: before[a.storage][to] for at, to in addresses.items()} for a, addresses in placed]
    after = {storage: list(buffer) for storage, buffer in before.items()}
    output, addresses = placed[0]
    totals = collections.Counter()
    for at, value in contributions(*values):
        totals[addresses[at]] += value
    for address, total in totals.items():
        after[output.storage][address] = total
    return Case(formula, [array for array, _ in placed], before, after)


RNG = random.Random(1)
ROWS = [(formula, shapes, each_element(element)) for formula, shapes, element in FORMULAS] + TOTALS
CASES = [make_case(*row, RNG) for row in ROWS for _ in range(8)]


def flat(case):
    return [x for buffer in case.after.values() for x in buffer]


class Languages(unittest.TestCase):
    def assert_printed(self, printed, cases):
        self.assertEqual([float(x) for x in printed.split()], [x for c in cases for x in flat(c)])

    def test_c_under_sanitizers(self):
        text, calls = "#include <stdio.h>\n", ""
        for n, case in enumerate(CASES):
            text += loops.generate(f"f{n}", case.formula, case.arrays, loops.c()).source
            buffers = list(enumerate(case.before.values()))
            calls += "{\n"
            for b, buffer in buffers:
                calls += f"double b{b}[] = {{{', '.join(map(str, buffer or [0]))}}};\n"
            calls += f"f{n}({', '.join(f'b{b}' for b, _ in buffers)});\n"
            for b, buffer in buffers:
                calls += f'for (int i = 0; i < {len(buffer)}; i++) printf("%.17g ", b{b}[i]);\n'
            calls += "}\n"

        with tempfile.TemporaryDirectory() as folder:
            program = str(pathlib.Path(folder, "cases"))
            flags = ["-std=c99", "-Wall", "-Werror", "-pedantic", "-fsanitize=address,undefined"]
            run(["cc", *flags, "-fno-sanitize-recover=all", "-x", "c", "-", "-o", program],
                f"{text}int main(void) {{\n{calls}}}\n")
            self.assert_printed(run([program], ""), CASES)

    def test_javascript(self):
        text = '"use strict";\n'
        for n, case in enumerate(CASES):
            text += loops.generate(f"f{n}", case.formula, case.arrays, loops.javascript()).source
            text += f"{{ const b = {json.dumps(list(case.before.values()))}; f{n}(...b);\n"
            text += 'console.log(b.flat().join(" ")); }\n'
        self.assert_printed(run(["node"], text), CASES)

    def test_python(self):
        for case in CASES:
            routine = loops.generate("f", case.formula, case.arrays, loops.python())
            sizes = [(parameter.storage, parameter.size) for parameter in routine.parameters]
            self.assertEqual(sizes, [(name, len(buffer)) for name, buffer in case.before.items()])

            scope, buffers = {}, [list(buffer) for buffer in case.before.values()]
            exec(routine.source, scope)
            scope["f"](*buffers)
            self.assertEqual(buffers, list(case.after.values()), routine.source)

    def test_parentheses_prevent_the_overflow_that_regrouping_can_cause(self):
        def outcome(formula):
            arrays = [loops.Array("y", [2]), loops.Array("a"), loops.Array("x", [2])]
            routine = loops.generate("f", formula, arrays, loops.python())
            scope, y = {}, [0.0, 0.0]
            exec(routine.source, scope)
            scope["f"](y, [1e200], [1e-300, 0.0])
            return str(y), routine.multiplications

        self.assertEqual(outcome("y[i] = (a * x[i]) * a"), ("[1e+100, 0.0]", 4))
        self.assertEqual(outcome("y[i] = a * x[i] * a"), ("[inf, nan]", 3))

    def test_a_described_language(self):
        for case in CASES:
            text = loops.generate("f", case.formula, case.arrays, AWK).source + "BEGIN {\n"
            buffers = list(enumerate(case.before.values()))
            for b, buffer in buffers:
                text += f'split("", b{b})\n' + "".join(f"b{b}[{i + 1}] = {x}\n" for i, x in enumerate(buffer))
            text += f"f({', '.join(f'b{b}' for b, _ in buffers)})\n"
            for b, buffer in buffers:
                text += f'for (i = 1; i <= {len(buffer)}; i++) printf "%.17g ", b{b}[i]\n'
            self.assert_printed(run(["awk", "-f", "-"], text + "}\n"), [case])
