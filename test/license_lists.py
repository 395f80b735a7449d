#!/usr/bin/env python3
"""However a filter lists 50 licenses, to find them or to leave them out, it costs only a few times
what `in` does."""
import time

from service import (
    USUAL, entry, new_organization, new_project, numbered, post_list, promptly, running
)

TESTS = [
    'license.id = "L#"', '"L#" = license.id', 'license.id in ("L#", "K#")',
    'license.id starts_with "L#"', 'license.id contains "L#"', 'license.id like "L#%"',
    'license.any(id = "L#" and ^version = "1")',
]


def filters_for(tests):
    """Each finds what passes any of the tests."""
    yield " or ".join(tests)
    yield " or ".join(f"({a} or id = 0 or {b})" for a, b in zip(tests[::2], tests[1::2]))
    yield "not (" + " and ".join(f"not {test}" for test in tests) + ")"
    yield "id > 0 and not (id = 0 or not (" + " or ".join(tests) + "))"


def seconds_for(condition):
    started = time.monotonic()
    page = promptly(admin, "/findings", {"filter": condition}, within=30)
    assert [item["project"] for item in page["items"]] == ["api"], condition
    return time.monotonic() - started


with running():
    admin = new_organization("acme")
    post_list(new_project(admin, "web"), numbered(50_000, USUAL[:3]))
    post_list(new_project(admin, "api"), [entry("a", "1", "MIT AND L49")])

    by_in = "license.id in (" + ", ".join(f'"L{i}"' for i in range(50)) + ")"
    for kinds in [[test] for test in TESTS] + [TESTS]:
        for condition in filters_for([kinds[i % len(kinds)].replace("#", str(i)) for i in range(50)]):
            # `contains` takes 5 times as long, and a pass for each test would take 30. Other scripts
            # run beside this one, so it compares the best of three.
            tries = [(seconds_for(condition), seconds_for(by_in)) for _ in range(3)]
            seconds, usual = map(min, zip(*tries))
            assert seconds < 12 * usual, f"{seconds:.2f} s, against {usual:.2f} s, for {condition}"
