#!/usr/bin/env python3
"""Runs the built server on the largest policy and lists that it accepts, and on the hardest
expressions, through a post, a re-check, a filter, an audit sheet and a conclusion. Then it does
the same with the largest `avoid`."""
import csv
import io
import itertools
import random
import urllib.parse

from service import (
    call, conclude, entry, new_organization, new_project, numbered, post_list, running, wait_until
)


def matching(admin, condition):
    return call("GET", "/findings?filter=" + urllib.parse.quote(condition), admin)["items"]


def tangle(seed):
    """Choosing for this is finding a random graph's smallest vertex cover."""
    rng = random.Random(seed)
    return "AND".join(f"(L{rng.randrange(300)} OR L{rng.randrange(300)})" for _ in range(480))


def tangles(count):
    return numbered(count, [tangle(seed) for seed in range(count)])


def check_server():
    admin = new_organization("acme")

    summary = post_list(new_project(admin, "most"), numbered(50_000, name_size=90))
    assert (summary["allowed"], summary["unsatisfiable"]) == (25_000, 25_000), summary
    post_list(new_project(admin, "too many"), numbered(50_001, ["MIT"]), 400)

    longest = " AND ".join(f"L{i}" for i in range(922))
    assert 8_180 < len(longest) <= 8_192
    summary = post_list(new_project(admin, "longest"), numbered(1_000, [longest]))
    assert summary["unsatisfiable"] == 1_000
    most_alternatives = " AND ".join(f"(A{i} OR B{i})" for i in range(6))
    summary = post_list(new_project(admin, "wordiest"), numbered(1_000, [most_alternatives]))
    assert summary["unsatisfiable"] == 1_000

    # These are quick to refuse now, and as slow as can be once their licenses are allowed.
    assert post_list(new_project(admin, "hardest"), tangles(30))["unsatisfiable"] == 30

    licenses = ["Apache-2.0"] + [f"L{i}" for i in range(110_000)]
    call("PUT", "/policy", admin, {"licenses": licenses, "pairs": []})
    wait_until("re-check", lambda: not matching(admin, "is_stale"))
    assert len(matching(admin, "is_smallest = false")) == 30
    assert not matching(admin, 'license.id = "MIT" and project != "most"')
    assert post_list(new_project(admin, "hardest again"), tangles(10))["allowed"] == 10

    rows = list(csv.DictReader(io.StringIO(call("GET", "/audit-sheet", admin), newline="")))
    assert len(rows) == 52_040
    assert sum(row["Compliant"] == "yes" for row in rows) == 12_500 + 1_000 + 40

    # A conclusion's expression is assessed once, however many findings it covers.
    for package, size, concluded in [("many", 50_000, "Apache-2.0"), ("hard", 1_000, tangle(0))]:
        key = new_project(admin, package)
        versions = [entry(package, str(i), None) for i in range(size)]
        assert post_list(key, versions)["invalid"] == size
        ending = conclude(admin, package, "", concluded)
        assert post_list(key, versions)["allowed"] == size
        call("DELETE", ending, admin, None, 204)
        assert post_list(key, versions)["invalid"] == size

    # When one ends, each spelling is assessed by itself.
    key = new_project(admin, "spellings")
    cases = itertools.islice(itertools.product(*zip("abcdefghijklmnop", "ABCDEFGHIJKLMNOP")), 50_000)
    spellings = [entry("s", "1", "".join(case)) for case in cases]
    ending = conclude(admin, "s", "abcdefghijklmnop", "Apache-2.0")
    assert post_list(key, spellings)["allowed"] == 50_000
    call("DELETE", ending, admin, None, 204)
    assert not matching(admin, 'project = "spellings" and status != "unsatisfiable"')


def check_avoiding():
    admin = new_organization("picky")
    licenses = ["MIT"] + [f"L{i}" for i in range(1_000)]
    call("PUT", "/policy", admin, {"licenses": licenses, "pairs": []})
    widest = " OR ".join(licenses[1:] + ["MIT"])
    post_list(new_project(admin, "most"), numbered(50_000, ["L0 OR MIT"]))
    post_list(new_project(admin, "widest"), numbered(100, [widest]))

    def choosing_mit():
        rows = csv.DictReader(io.StringIO(call("GET", "/audit-sheet", admin), newline=""))
        return sum(row["Chosen licenses"] == "MIT" for row in rows)

    assert choosing_mit() == 0
    avoid = [f"L{i}" for i in range(115_000)]
    policy = {"licenses": licenses, "pairs": [], "avoid": avoid}
    assert call("PUT", "/policy", admin, policy)["avoid"] == avoid
    wait_until("re-check", lambda: not matching(admin, "is_stale"))
    assert choosing_mit() == 50_100

    assert post_list(new_project(admin, "hardest"), tangles(10))["allowed"] == 10
    assert len(matching(admin, "is_smallest = false")) == 10
    conclude(admin, "p0", "L0 OR MIT", tangle(0))
    assert len(matching(admin, "is_smallest = false and is_compliant")) == 11


with running():
    check_server()
    check_avoiding()
