#!/usr/bin/env python3
"""A new organization or project filters its findings as soon as it has posted them, while all that
Postgres knows of the tables is from before it existed."""
from service import (
    call, freeze_statistics, new_organization, new_project, numbered, pages, post_list, running,
    sheet, update_statistics
)

GPL = "GPL-2.0-only"
ODD = [f"p{i}" for i in range(1, 1_000, 2)]


def half_gpl_project(admin, project, size):
    """Returns the key of a new project, whose odd packages have the GPL."""
    key = new_project(admin, project)
    post_list(key, numbered(size, ["MIT", GPL]))
    return key


def listed(token, path, field="package", **query):
    return [item[field] for page in pages(token, path, **query) for item in page["items"]]


def is_full(page):
    return len(page["items"]) == 100 and page["next"]


with running():
    freeze_statistics()
    first = new_organization("first")
    half_gpl_project(first, "web", 20_000)
    update_statistics()

    second = new_organization("second")
    web = half_gpl_project(second, "web", 1_000)
    assert is_full(next(pages(web, "/pipeline/findings", license=GPL)))
    assert listed(web, "/pipeline/findings", license=GPL) == ODD

    assert listed(second, "/findings", project="web", status="unsatisfiable", license=GPL) == ODD
    assert listed(second, "/findings", license=GPL) == ODD

    assert [row["Package"] for row in sheet(second, license=GPL)] == sorted(ODD)
    assert len(sheet(second)) == 1_000

    copyleft = {"name": "copyleft", "filter": 'license.id starts_with "GPL" and not is_compliant'}
    filter_id = call("POST", "/filters", second, copyleft, 201)["id"]
    assert listed(second, "/findings", filter_id=filter_id) == ODD
    assert listed(second, "/findings", filter_id=filter_id, status="allowed") == []

    api = half_gpl_project(first, "api", 1_000)
    assert listed(api, "/pipeline/findings", "project", license=GPL) == ["api"] * 500

    third = new_organization("third")
    half_gpl_project(third, "web", 10_000)
    assert listed(third, "/findings", license="ISC") == []
    assert is_full(next(pages(third, "/findings", license=GPL)))
