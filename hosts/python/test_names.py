"""Tries every name that a language's own tools know of, in each place that a caller can put one."""

import builtins
import json
import keyword
import pathlib
import re
import unittest

import stet_indexloops as loops
from support import run

C_HEADERS = "".join(f"#include <{name}.h>\n" for name in """
    assert complex ctype errno fenv float inttypes iso646 limits locale math setjmp signal stdarg
    stdbool stddef stdint stdio stdlib string time wchar wctype""".split())

JAVASCRIPT_WORDS = """
    abstract arguments as async await break case catch class const continue debugger default delete
    do else enum eval export extends false finally for from function get if implements import in
    instanceof interface let new null of package private protected public return set static super
    switch this throw true try typeof using var void while with yield"""

SIZE = 2100  # A temporary this long doesn't go on C's stack.


def names_in(text):
    return set(re.findall(r"\b[A-Za-z]\w*", text))


def reversal(language, routine="f", array="x", index="i"):
    """Returns a routine that reverses and doubles an array, by way of a temporary."""
    backward = loops.Array("backward", [SIZE], loops.Layout.strides([-1]), array, SIZE - 1)
    formula = f"{array}[{index}] = 2 * backward[{index}]"
    return loops.generate(routine, formula, [loops.Array(array, [SIZE]), backward], language).source


def accepted_routines(language, names):
    """Returns the name and source of each routine that isn't refused for its name."""
    routines = []
    for name in sorted(names):
        try:
            routines.append((name, reversal(language, routine=name)))
        except loops.Problem as problem:
            assert "which the language reserves" in str(problem), problem
    return routines


def routines_using(language, names):
    """Gives each name, and each that the language's templates write, to a routine and its parts."""
    names = (names | names_in(reversal(language))) - {"backward"}
    routines = accepted_routines(language, names)
    assert len(routines) > len(names) / 2, "most names should be accepted"
    for n, name in enumerate(sorted(names)):
        routines.append((f"array_{n}", reversal(language, f"array_{n}", array=name)))
        routines.append((f"index_{n}", reversal(language, f"index_{n}", index=name)))
    return routines


def compile_in_each_dialect(text):
    for flags in (["-std=c99", "-pedantic"], [], ["-std=gnu2x"]):
        run(["cc", *flags, "-Wall", "-Werror", "-fsyntax-only", "-x", "c", "-"], text)


class Names(unittest.TestCase):
    def test_c_accepts_every_name_in_its_headers(self):
        names = names_in(run(["cc", "-E", "-P", "-dD", "-D_GNU_SOURCE", "-x", "c", "-"], C_HEADERS))
        self.assertLessEqual({"div", "BIG_ENDIAN", "FD_SETSIZE"}, names)
        text = "".join(source for _, source in routines_using(loops.c(), names))
        compile_in_each_dialect(text)

    def test_no_c_routine_conflicts_with_a_built_in_function(self):
        compiler = pathlib.Path(run(["cc", "-print-prog-name=cc1"], "").strip())
        if not compiler.is_file():
            self.skipTest("only GCC's built-in functions can be listed")
        names = {name.decode() for name in re.findall(rb"__builtin_([a-z]\w*)", compiler.read_bytes())}
        self.assertLessEqual({"ceilf128", "memcpy"}, names)
        compile_in_each_dialect("".join(source for _, source in accepted_routines(loops.c(), names)))

    def test_no_c_routine_replaces_a_standard_function(self):
        declarations = run(["cc", "-E", "-P", "-std=c11", "-x", "c", "-"], C_HEADERS)
        functions = set(re.findall(r"\b([a-z]\w*) ?\(", declarations))
        self.assertLessEqual({"div", "abs", "exit", "rand"}, functions)
        self.assertEqual([name for name, _ in accepted_routines(loops.c(), functions)], [])

    def test_python(self):
        names = names_in(" ".join(keyword.kwlist + keyword.softkwlist + dir(builtins)))
        for name, source in routines_using(loops.python(), names):
            scope, x = {}, list(range(SIZE))
            exec(source, scope)
            scope[name](x)
            self.assertEqual(x, [2 * n for n in reversed(range(SIZE))], source)

    def test_javascript(self):
        known = run(["node"], "console.log(Object.getOwnPropertyNames(globalThis).join(' '))")
        routines = routines_using(loops.javascript(), names_in(f"{known} {JAVASCRIPT_WORDS}"))

        # Each is a script of its own, so that its name meets the language's globals.
        wrong = run(["node"], f"""
            for (const [name, source] of {json.dumps(routines)}) {{
              const x = Array.from({{ length: {SIZE} }}, (_, n) => n);
              require("vm").runInNewContext(`"use strict";\\n${{source}}${{name}}`)(x);
              if (x.some((value, n) => value !== 2 * ({SIZE - 1} - n))) console.log(source);
            }}""")
        self.assertEqual(wrong, "")
