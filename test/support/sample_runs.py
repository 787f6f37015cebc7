"""The JUnit runs that several of the scripts in test/ compare."""
import re

TESTS = 10_000


def report(is_candidate):
    """In each 20 tests, one always fails, one starts to fail in its own way, and two are moved."""
    cases = []
    for n in range(TESTS):
        package = "moved" if is_candidate and n % 10 == 2 else "shop"
        message = None
        if n % 20 == 0:
            message = f"TimeoutException: no answer after {n + is_candidate} ms"
        elif n % 20 == 1 and is_candidate:
            message = f"AssertionError: expected the basket to hold {n} items, but it was empty"
        stack = "\n\tat com.shop.Basket.total(Basket.java:41)" * 20
        failure = f"<failure>{message}{stack}</failure>" if message else ""
        names = f'classname="com.{package}.Suite{n // 50}" name="handlesCase_{n}"'
        cases.append(f"<testcase {names}>{failure}</testcase>")
    return "<testsuite name='é'>\n" + "\n".join(cases) + "\n</testsuite>"


def report_files(is_candidate, count):
    opening, *cases, closing = re.split(r"\n(?=<test|</testsuite)", report(is_candidate))
    size = len(cases) // count
    return ["\n".join([opening, *cases[at : at + size], closing]) for at in range(0, TESTS, size)]
