"""Plans formulas whose sums each need the one before, on a stack as small as a task's."""

import functools
import random
import unittest

import stet_indexloops as loops
from support import generate_on_small_stack

N = range(3)
X = [2, 3, 7]

# Their products stay small, so answers are exact, and they don't commute, so order matters.
MATRICES = {"P": [[0, 1, 0], [0, 0, 1], [1, 0, 0]], "Q": [[0, -1, 0], [1, 0, 0], [0, 0, 1]]}


def times(a, b):
    return [[sum(a[i][k] * b[k][j] for k in N) for j in N] for i in N]


def applied(matrix, vector):
    return [sum(matrix[i][j] * vector[j] for j in N) for i in N]


def chain(length, start=0):
    """Returns the factors that lead from index i{start} to i{start + length}, and their product."""
    names = random.Random(start).choices("PQ", k=length)
    factors = [f"{name}[i{n},i{n + 1}]" for n, name in enumerate(names, start)]
    return factors, functools.reduce(times, (MATRICES[name] for name in names))


def shapes(length):
    """Returns formulas that are built around a chain, each with its answer."""
    factors, product = chain(length)
    forward, last = " * ".join(factors), f"i{length}"
    shuffled = " * ".join(random.Random(1).sample(factors, length))
    vector = applied(product, X)
    return {
        "to a vector": (f"y[i0] = {forward} * x[{last}]", vector),
        "in any order": (f"y[i0] = x[{last}] * {shuffled}", vector),
        "in place": (f"y[i0] -= {forward} * y[{last}]", [a - b for a, b in zip(X, vector)]),
        "to a matrix": (f"C[i0,{last}] = {forward}", sum(product, [])),
        "to each row": (f"C[m,i0] = {forward} * P[m,{last}]",
                        [v for row in MATRICES["P"] for v in applied(product, row)]),
        "in a ring": (f"y[m] = x[m] * {forward} * P[{last},i0]",
                      [x * sum(times(product, MATRICES["P"])[i][i] for i in N) for x in X]),
        "in a term": (f"y[i0] = 1 - {forward} * x[{last}]", [1 - v for v in vector]),
        "in a sum": (f"y[m] = P[m,i0] * ({forward} * x[{last}])", applied(MATRICES["P"], vector)),
        "in parentheses": in_parentheses(length),
    }


def in_parentheses(length):
    """Spreads a chain over the deepest parentheses that are allowed."""
    step = length // 99 + 1
    formula, vector = f"x[i{99 * step}]", X
    for start in reversed(range(0, 99 * step, step)):
        factors, product = chain(step, start)
        formula, vector = f"{' * '.join(factors)} * (1 - {formula})", applied(product, [1 - v for v in vector])
    return f"y[i0] = {formula}", vector


def generate(formula, max_temporary=None):
    arrays = [loops.Array("y", [3]), loops.Array("x", [3])]
    arrays += [loops.Array(name, [3, 3]) for name in ["C", *MATRICES]]
    return generate_on_small_stack(formula, arrays, loops.python(), max_temporary)


def answer_of(formula, max_temporary=None):
    """Returns the output's elements after a run in which y starts out as X."""
    scope, outputs = {}, {"y": list(X), "C": [0] * 9}
    exec(generate(formula, max_temporary).source, scope)
    scope["f"](outputs["y"], X, outputs["C"], *(sum(rows, []) for rows in MATRICES.values()))
    return outputs[formula[0]]


class Chains(unittest.TestCase):
    def test_4000_matrices_are_applied_to_a_vector(self):
        factors, product = chain(4000)
        self.assertEqual(answer_of(f"y[i0] = {' * '.join(factors)} * x[i4000]"), applied(product, X))

    def test_a_chain_of_any_shape_and_length_gets_its_answer(self):
        for length in [1, 63, 64, 65, 128, 129, 257, 1500]:
            for name, (formula, answer) in shapes(length).items():
                with self.subTest(name, length=length):
                    self.assertEqual(answer_of(formula), answer)

    def test_a_long_chain_takes_no_extra_work(self):
        formula, _ = shapes(1500)["to a vector"]
        self.assertEqual(generate(formula, max_temporary=3).multiplications, 1500 * 9)

    def test_a_chain_with_room_for_only_a_row_works_up_to_the_limit(self):
        formula, answer = shapes(256)["to each row"]
        self.assertEqual(answer_of(formula, max_temporary=3), answer)
        with self.assertRaisesRegex(loops.Problem, "max_temporary"):
            generate(shapes(257)["to each row"][0], max_temporary=3)

    def test_a_long_chain_with_no_room_is_refused(self):
        for name, (formula, _) in shapes(1500).items():
            with self.subTest(name), self.assertRaises(loops.Problem):
                generate(formula, max_temporary=0)
