#!/usr/bin/env python3
"""Posts, re-checks, lists and sheets are as prompt with thousands of conclusions as with none,
whether or not Postgres has heard of them."""
from service import (
    conclude, freeze_statistics, new_organization, new_project, numbered, pages, post_list,
    promptly, recheck, running, sheet, timed, update_statistics
)

LIST = numbered(50_000, ["MIT License"])


def check_reads(admin, concluded):
    page = next(pages(admin, "/findings", license="MIT"))
    assert [item["concluded"] for item in page["items"]] == ["MIT"] * min(concluded, 100)
    rows = sheet(admin)
    assert len(rows) == 50_000
    reasons = {row["Package"]: row["Conclusion reason"] for row in rows if row["Concluded license"]}
    assert reasons == {f"p{i}": f"reason {i}" for i in range(concluded)}


with running():
    freeze_statistics()
    plain, busy = new_organization("plain"), new_organization("busy")
    plain_key, busy_key = new_project(plain, "web"), new_project(busy, "web")

    # Postgres makes its plans while it knows that there are no conclusions.
    update_statistics()
    for i in range(40):
        promptly(busy, "/findings", {"license": "MIT"})
        sheet(busy)
    for i in range(2_000):
        conclude(busy, f"p{i}", "MIT License", "MIT", f"reason {i}")

    without, usual = timed(post_list, plain_key, LIST)
    totals, seconds = timed(post_list, busy_key, LIST)
    assert (without["allowed"], without["invalid"]) == (0, 50_000)
    assert (totals["allowed"], totals["invalid"]) == (2_000, 48_000)
    assert seconds < 2 * usual + 1, f"the post took {seconds:.1f} s, against {usual:.1f} s"
    check_reads(busy, 2_000)

    (_, usual), (_, seconds) = timed(recheck, plain), timed(recheck, busy)
    assert seconds < 2 * usual + 1, f"the re-check took {seconds:.1f} s, against {usual:.1f} s"

    update_statistics()
    check_reads(busy, 2_000)
    check_reads(plain, 0)
    assert sum(len(page["items"]) for page in pages(busy, "/conclusions")) == 2_000
