#!/usr/bin/env python3
"""Posts, re-checks, lists and sheets are as prompt with thousands of conclusions as with none,
whether or not Postgres has heard of them."""
from service import (
    call, conclude, freeze_statistics, new_organization, new_project, pages, promptly, recheck,
    running, sheet, timed, update_statistics
)

LIST = [{"package": f"p{i}", "version": "1.0", "expression": "MIT License"} for i in range(50_000)]


def post(key):
    totals = call("POST", "/pipeline/dependencies", key, {"dependencies": LIST})
    return totals["allowed"], totals["invalid"]


def check_reads(admin, concluded):
    page = next(pages(admin, "/findings", license="MIT"))
    assert [item["concluded"] for item in page["items"]] == ["MIT"] * min(concluded, 100)
    rows = sheet(admin)
    assert len(rows) == 50_000
    reasons = {row["Package"]: row["Conclusion reason"] for row in rows if row["Concluded license"]}
    assert reasons == {f"p{i}": f"reason {i}" for i in range(concluded)}


with running():
    freeze_statistics()
    plain, busy = new_organization("plain"), new_organization("busy")
    plain_key, busy_key = new_project(plain, "web"), new_project(busy, "web")

    # Postgres makes its plans while it knows that there are no conclusions.
    update_statistics()
    for i in range(40):
        promptly(busy, "/findings", {"license": "MIT"})
        sheet(busy)
    for i in range(2_000):
        conclude(busy, f"p{i}", "MIT License", "MIT", f"reason {i}")

    (without, usual), (totals, seconds) = timed(post, plain_key), timed(post, busy_key)
    assert without == (0, 50_000) and totals == (2_000, 48_000)
    assert seconds < 2 * usual + 1, f"the post took {seconds:.1f} s, against {usual:.1f} s"
    check_reads(busy, 2_000)

    (_, usual), (_, seconds) = timed(recheck, plain), timed(recheck, busy)
    assert seconds < 2 * usual + 1, f"the re-check took {seconds:.1f} s, against {usual:.1f} s"

    update_statistics()
    check_reads(busy, 2_000)
    check_reads(plain, 0)
    assert sum(len(page["items"]) for page in pages(busy, "/conclusions")) == 2_000
