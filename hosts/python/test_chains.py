"""Plans formulas whose sums each need the one before, on a stack as small as a task's."""

import concurrent.futures
import functools
import random
import threading
import unittest

import stet_indexloops as loops

N = range(3)
X = [2, 3, 7]

# Their products stay small, so answers are exact, and they don't commute, so order matters.
MATRICES = {"P": [[0, 1, 0], [0, 0, 1], [1, 0, 0]], "Q": [[0, -1, 0], [1, 0, 0], [0, 0, 1]]}


def times(a, b):
    return [[sum(a[i][k] * b[k][j] for k in N) for j in N] for i in N]


def applied(matrix, vector):
    return [sum(matrix[i][j] * vector[j] for j in N) for i in N]


def chain(length, start=0):
    """Returns the factors that lead from index i{start} to i{start + length}, and their product."""
    names = random.Random(start).choices("PQ", k=length)
    factors = [f"{name}[i{n},i{n + 1}]" for n, name in enumerate(names, start)]
    return factors, functools.reduce(times, (MATRICES[name] for name in names))


def generate(formula, max_temporary=None):
    arrays = [loops.Array("y", [3]), loops.Array("x", [3])]
    arrays += [loops.Array(name, [3, 3]) for name in ["C", *MATRICES]]
    usual = threading.stack_size(1 << 20)
    try:
        with concurrent.futures.ThreadPoolExecutor(1) as pool:
            return pool.submit(loops.generate, "f", formula, arrays, loops.python(), max_temporary).result()
    finally:
        threading.stack_size(usual)


def answer_of(formula, max_temporary=None):
    """Returns the output's elements after a run in which y starts out as X."""
    scope, outputs = {}, {"y": list(X), "C": [0] * 9}
    exec(generate(formula, max_temporary).source, scope)
    scope["f"](outputs["y"], X, outputs["C"], *(sum(rows, []) for rows in MATRICES.values()))
    return outputs[formula[0]]


class Chains(unittest.TestCase):
    def test_4000_matrices_are_applied_to_a_vector(self):
        factors, product = chain(4000)
        self.assertEqual(answer_of(f"y[i0] = {' * '.join(factors)} * x[i4000]"), applied(product, X))
