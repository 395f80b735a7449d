#!/usr/bin/env python3
"""A filter that lists 50 banned licenses takes under 5 s on 500,000 findings."""
import pathlib
import sys

sys.path.append(str(pathlib.Path(__file__).resolve().parents[1] / "test"))
from service import (
    USUAL, entry, new_organization, new_project, numbered, post_list, promptly, running
)

with running():
    admin = new_organization("acme")
    for i in range(10):
        post_list(new_project(admin, f"p{i}"), numbered(50_000, USUAL[:3]))
    post_list(new_project(admin, "last"), [entry("a", "1", "MIT AND L49")])

    for comparison in ["=", "starts_with"]:
        query = {"filter": " or ".join(f'license.id {comparison} "L{i}"' for i in range(50))}
        page = promptly(admin, "/findings", query, within=5)
        assert [item["project"] for item in page["items"]] == ["last"]
        rows = promptly(admin, "/audit-sheet", query, within=5).splitlines()
        assert [row.split(",")[0] for row in rows[1:]] == ["last"]
