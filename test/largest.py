#!/usr/bin/env python3
"""Runs the built server on the largest policy and lists that it accepts, and on the hardest
expressions, through a post, a re-check, a filter, an audit sheet and a conclusion. Then it does
the same with the largest `avoid`."""
import csv
import io
import itertools
import random
import urllib.parse

from service import call, conclude, new_organization, new_project, running, wait_until


def post_list(admin, project, expressions, status=200, name_size=8):
    key = new_project(admin, project)
    dependencies = [
        {"package": str(i).rjust(name_size, "p"), "version": "1.0.0", "expression": expression}
        for i, expression in enumerate(expressions)
    ]
    return call("POST", "/pipeline/dependencies", key, {"dependencies": dependencies}, status)


def matching(admin, condition):
    return call("GET", "/findings?filter=" + urllib.parse.quote(condition), admin)["items"]


def tangle(seed):
    """Choosing for this is finding a random graph's smallest vertex cover."""
    rng = random.Random(seed)
    return "AND".join(f"(L{rng.randrange(300)} OR L{rng.randrange(300)})" for _ in range(480))


def check_server():
    admin = new_organization("acme")

    usual = ["MIT", "MIT OR Apache-2.0", "(MIT OR Apache-2.0) AND Unicode-3.0", "GPL-2.0 WITH X"]
    summary = post_list(admin, "most", usual * 12_500, name_size=90)
    assert (summary["allowed"], summary["unsatisfiable"]) == (25_000, 25_000), summary
    post_list(admin, "too many", ["MIT"] * 50_001, 400)

    longest = " AND ".join(f"L{i}" for i in range(922))
    assert 8_180 < len(longest) <= 8_192
    assert post_list(admin, "longest", [longest] * 1_000)["unsatisfiable"] == 1_000
    most_alternatives = " AND ".join(f"(A{i} OR B{i})" for i in range(6))
    assert post_list(admin, "wordiest", [most_alternatives] * 1_000)["unsatisfiable"] == 1_000

    # These are quick to refuse now, and as slow as can be once their licenses are allowed.
    assert post_list(admin, "hardest", map(tangle, range(30)))["unsatisfiable"] == 30

    licenses = ["Apache-2.0"] + [f"L{i}" for i in range(110_000)]
    call("PUT", "/policy", admin, {"licenses": licenses, "pairs": []})
    wait_until("re-check", lambda: not matching(admin, "is_stale"))
    assert len(matching(admin, "is_smallest = false")) == 30
    assert not matching(admin, 'license.id = "MIT" and project != "most"')
    assert post_list(admin, "hardest again", map(tangle, range(10)))["allowed"] == 10

    rows = list(csv.DictReader(io.StringIO(call("GET", "/audit-sheet", admin), newline="")))
    assert len(rows) == 52_040
    assert sum(row["Compliant"] == "yes" for row in rows) == 12_500 + 1_000 + 40

    # A conclusion's expression is assessed once, however many findings it covers.
    for package, size, concluded in [("many", 50_000, "Apache-2.0"), ("hard", 1_000, tangle(0))]:
        key = new_project(admin, package)
        versions = {"dependencies": [{"package": package, "version": str(i)} for i in range(size)]}
        assert call("POST", "/pipeline/dependencies", key, versions)["invalid"] == size
        ending = conclude(admin, package, "", concluded)
        assert call("POST", "/pipeline/dependencies", key, versions)["allowed"] == size
        call("DELETE", ending, admin, None, 204)
        assert call("POST", "/pipeline/dependencies", key, versions)["invalid"] == size

    # When one ends, each spelling is assessed by itself.
    key = new_project(admin, "spellings")
    cases = itertools.islice(itertools.product(*zip("abcdefghijklmnop", "ABCDEFGHIJKLMNOP")), 50_000)
    spellings = {"dependencies": [{"package": "s", "version": "1", "expression": "".join(c)} for c in cases]}
    ending = conclude(admin, "s", "abcdefghijklmnop", "Apache-2.0")
    assert call("POST", "/pipeline/dependencies", key, spellings)["allowed"] == 50_000
    call("DELETE", ending, admin, None, 204)
    assert not matching(admin, 'project = "spellings" and status != "unsatisfiable"')


def check_avoiding():
    admin = new_organization("picky")
    licenses = ["MIT"] + [f"L{i}" for i in range(1_000)]
    call("PUT", "/policy", admin, {"licenses": licenses, "pairs": []})
    widest = " OR ".join(licenses[1:] + ["MIT"])
    post_list(admin, "most", ["L0 OR MIT"] * 50_000)
    post_list(admin, "widest", [widest] * 100)

    def choosing_mit():
        rows = csv.DictReader(io.StringIO(call("GET", "/audit-sheet", admin), newline=""))
        return sum(row["Chosen licenses"] == "MIT" for row in rows)

    assert choosing_mit() == 0
    avoid = [f"L{i}" for i in range(115_000)]
    policy = {"licenses": licenses, "pairs": [], "avoid": avoid}
    assert call("PUT", "/policy", admin, policy)["avoid"] == avoid
    wait_until("re-check", lambda: not matching(admin, "is_stale"))
    assert choosing_mit() == 50_100

    assert post_list(admin, "hardest", map(tangle, range(10)))["allowed"] == 10
    assert len(matching(admin, "is_smallest = false")) == 10
    conclude(admin, "ppppppp0", "L0 OR MIT", tangle(0))
    assert len(matching(admin, "is_smallest = false and is_compliant")) == 11


with running():
    check_server()
    check_avoiding()
