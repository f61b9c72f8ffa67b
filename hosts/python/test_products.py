"""Plans very long products on a stack as small as a task's."""

import concurrent.futures
import itertools
import threading
import unittest

import stet_indexloops as loops


def generate(formula, ranks, max_temporary=None, language=loops.c()):
    """Every dimension is 2, and `ranks` says how many each array has."""
    arrays = [loops.Array(name, [2] * rank) for name, rank in ranks.items()]
    usual = threading.stack_size(1 << 20)
    try:
        with concurrent.futures.ThreadPoolExecutor(1) as pool:
            return pool.submit(loops.generate, "f", formula, arrays, language, max_temporary).result()
    finally:
        threading.stack_size(usual)


def names(count, letter="a"):
    return [f"{letter}{n}" for n in range(count)]


def element(array, indices):
    return f"{array}[{','.join(indices)}]"


def joint(indices, size):
    """A factor for each set of this many of the indices."""
    return " * ".join(element("J", each) for each in itertools.combinations(indices, size))


class Products(unittest.TestCase):
    def test_a_factor_for_each_triple_of_20_indices(self):
        routine = generate(f"{element('P', names(20))} = {joint(names(20), 3)}", dict(P=20, J=3))
        self.assertLessEqual(routine.multiplications, 322_961_392)

    def test_a_factor_for_each_four_of_24_indices(self):
        routine = generate(f"{element('P', names(24))} = {joint(names(24), 4)}", dict(P=24, J=4))
        self.assertLess(routine.multiplications, 10_625 * 2**24)
