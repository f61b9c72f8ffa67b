"""Plans very long products on a stack as small as a task's."""

import contextlib
import itertools
import random
import unittest

import stet_indexloops as loops
from support import generate_on_small_stack


def generate(formula, ranks, max_temporary=None, language=loops.c()):
    """Every dimension is 2, and `ranks` says how many each array has."""
    arrays = [loops.Array(name, [2] * rank) for name, rank in ranks.items()]
    return generate_on_small_stack(formula, arrays, language, max_temporary)


def names(count, letter="a"):
    return [f"{letter}{n}" for n in range(count)]


def element(array, indices):
    return f"{array}[{','.join(indices)}]"


def joint(indices, size):
    """A factor for each set of this many of the indices."""
    return " * ".join(element("J", each) for each in itertools.combinations(indices, size))


def random_product(rng):
    """Returns a formula that's long in several ways at once, and the ranks of its arrays."""
    outputs = names(rng.choice([1, 2, 6, 20]))
    length, pairs = rng.choice([0, 60, 256, 256, 300]), rng.choice([0, 99])
    beside = ["2", "x[#]", "x[a0]", "A[#,@]", "A[a0,@]", *(f"A[{a},#]" for a in outputs[:3])]
    beside = rng.sample(beside, rng.randrange(5))
    first = rng.choice(["1", "A[a0,i0]", "x[i0] * x[i0] + x[a0] * x[a0] + x[i0] * x[i0]"])

    # A chain of sums, with other factors beside each matrix, and parentheses spread along it.
    value = f"{joint(outputs, min(3, len(outputs)))} * " * rng.randrange(2) + f"A[a0,i{length}]"
    for n in reversed(range(max(length, pairs))):
        if n < pairs:
            value = f"{rng.choice(['', 'x[a0] * 2 * '])}({first.replace('i0', f'i{min(n, length)}')} - {value})"
        if n < length:
            link = " * ".join(["A[@,#]", *beside])
            value = f"{link.replace('@', f'i{n}').replace('#', f'i{n + 1}')} * {value}"

    output = element("P", outputs + ["i0"])
    if rng.randrange(2):  # This makes it a batch.
        value += " * " + element("P", outputs + ["1-i0"])
    return f"{output} = {value}", dict(P=len(outputs) + 1, J=min(3, len(outputs)), A=2, x=1)


class Products(unittest.TestCase):
    def test_a_factor_for_each_triple_of_20_indices(self):
        routine = generate(f"{element('P', names(20))} = {joint(names(20), 3)}", dict(P=20, J=3))
        self.assertLessEqual(routine.multiplications, 322_961_392)

    def test_a_factor_for_each_four_of_24_indices(self):
        routine = generate(f"{element('P', names(24))} = {joint(names(24), 4)}", dict(P=24, J=4))
        self.assertLess(routine.multiplications, 10_625 * 2**24)

    def test_a_chain_with_more_factors_in_each_link_and_room_for_only_a_row(self):
        links = " * ".join(f"A[i{n},i{n + 1}] * 2 * x[i{n + 1}] * x[m]" for n in range(256))
        routine = generate(f"P[m,i0] = {links} * A[m,i256]", dict(P=2, A=2, x=1), max_temporary=2)
        self.assertLessEqual(routine.multiplications, 256 * 4 * 8)

    def test_any_long_product_gets_a_routine_or_a_refusal(self):
        rng, routines = random.Random(1), 0
        for number in range(60):
            formula, ranks = random_product(rng)
            with self.subTest(number), contextlib.suppress(loops.Problem):
                generate(formula, ranks, rng.choice([None, 0, 2, 2, 4]))
                routines += 1
        self.assertGreater(routines, 10)
