#!/usr/bin/env python3
"""A new organization's longest post and its re-check are prompt once others have stored 9 million
findings. This takes a few minutes, and about 5 GB of disk."""
import pathlib
import sys

sys.path.append(str(pathlib.Path(__file__).resolve().parents[1] / "test"))
from service import (
    in_background, new_organization, new_project, numbered, post_list, recheck, running, timed
)


def fill(admin):
    for i in range(45):
        post_list(new_project(admin, f"p{i}"), numbered(50_000))


with running():
    for filling in [in_background(fill, new_organization(f"other{i}")) for i in range(4)]:
        filling.result()

    admin = new_organization("acme")
    recheck(admin, ["MIT", "Zlib", "Apache-2.0"])
    totals, seconds = timed(post_list, new_project(admin, "web"), numbered(50_000))
    assert (totals["allowed"], totals["unsatisfiable"]) == (25_000, 25_000), totals
    assert seconds < 10, f"the post took {seconds:.1f} s"
    _, seconds = timed(recheck, admin)
    assert seconds < 10, f"the re-check took {seconds:.1f} s"
