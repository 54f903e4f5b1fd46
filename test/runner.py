"""Finds and runs a script's tests. Each function of the script that has no parameters is a test."""
import inspect
import multiprocessing
import os
import random
import sys
import tempfile


def run_tests():
    tests = [
        value for value in vars(sys.modules["__main__"]).values()
        if inspect.isfunction(value) and value.__module__ == "__main__" and not inspect.signature(value).parameters
    ]
    assert tests, "the script has no tests"
    failed = [test.__name__ for test in tests if not passes(test)]
    if failed:
        sys.exit("failed: " + ", ".join(failed))


def passes(test):
    """Gives the test its own process, empty folder and random numbers, so that no other can affect it."""
    def start(folder):
        os.chdir(folder)
        random.seed(1)
        test()

    with tempfile.TemporaryDirectory(dir=os.getcwd()) as folder:
        process = multiprocessing.get_context("fork").Process(target=start, args=[folder], name=test.__name__)
        process.start()
        process.join()
    return process.exitcode == 0
