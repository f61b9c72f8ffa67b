"""What the tests in hosts/ share."""

import concurrent.futures
import subprocess
import threading

import stet_indexloops as loops


def run(command, text):
    """Gives a command this text as its input, and returns what it prints."""
    return subprocess.run(command, input=text, stdout=subprocess.PIPE, text=True, check=True).stdout


def generate_on_small_stack(formula, arrays, language, max_temporary):
    """Plans a routine called f on a stack of 1 MiB, which is what a task gets."""
    usual = threading.stack_size(1 << 20)
    try:
        with concurrent.futures.ThreadPoolExecutor(1) as pool:
            return pool.submit(loops.generate, "f", formula, arrays, language, max_temporary).result()
    finally:
        threading.stack_size(usual)
