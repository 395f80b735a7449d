#!/usr/bin/env python3
"""However findings are narrowed, and whatever Postgres believes about the tables, each page and
sheet comes promptly and has exactly the caller's findings that match. The organizations differ in
what they have many of, since a join that's planned for a few rows costs the product of two."""
import itertools
import random
import time

from service import (
    call, entry, freeze_statistics, new_organization, new_project, pages, post_list, running, sheet,
    sql, update_statistics
)

rng = random.Random(1)

# Each expression's status when MIT alone is allowed, and the licenses that it mentions.
EXPRESSIONS = {
    "MIT": ("allowed", ["MIT"]),
    "GPL-2.0-only": ("unsatisfiable", ["GPL-2.0-only"]),
    "MIT OR GPL-3.0-only": ("allowed", ["MIT", "GPL-3.0-only"]),
    "MIT WITH X AND Zlib": ("unsatisfiable", ["MIT", "Zlib"]),
    "(": ("invalid", []),
}

DEPENDENCY_COLUMNS = """fingerprint, package, version, expression, policy_version, status, licenses,
    chosen, is_smallest, alternatives, problem"""

CONDITIONS = [
    ('license.id = "zlib"', lambda f: "Zlib" in f["licenses"]),
    ('license.id = "ISC"', lambda f: False),
    ('license.id starts_with "GPL"', lambda f: "GPL" in f["expression"]),
    ("license.any(id != ^package)", lambda f: bool(f["licenses"])),
    ("license.any(^expression starts_with id)", lambda f: bool(f["licenses"])),
    ('project = "web"', lambda f: f["project"] == "web"),
    ('project contains "7"', lambda f: "7" in f["project"]),
    ('package like "p%99"', lambda f: f["package"].endswith("99")),
    ('override = "rejected"', lambda f: f["override"] == "rejected"),
    ("override = null", lambda f: f["override"] is None),
    ("is_compliant", lambda f: f["is_compliant"]),
    ("is_stale", lambda f: False),
]


def draw_condition(depth=2):
    """Returns a filter, and a function that means the same."""
    form = rng.choice(["one", "not", "and", "or"]) if depth else "one"
    if form == "one":
        return rng.choice(CONDITIONS)
    (a, is_a), (b, is_b) = draw_condition(depth - 1), draw_condition(depth - 1)
    return {
        "not": (f"not ({a})", lambda f: not is_a(f)),
        "and": (f"({a}) and ({b})", lambda f: is_a(f) and is_b(f)),
        "or": (f"({a}) or ({b})", lambda f: is_a(f) or is_b(f)),
    }[form]


class Organization:
    def __init__(self, name):
        self.name, self.admin, self.keys, self.findings = name, new_organization(name), {}, []

    def add(self, project, size, spread_over=0, overrides=0):
        """Posts a list. Its first half is then `spread_over` that many more projects, and its last
        packages get `overrides`. Those two are done in SQL, since the routes would take minutes."""
        self.keys[project] = new_project(self.admin, project)
        added = []
        for i, expression in zip(range(size), itertools.cycle(EXPRESSIONS)):
            status, licenses = EXPRESSIONS[expression]
            is_overridden = i >= size - overrides and i % 7 != 0
            override = ["accepted", "rejected"][i % 2] if is_overridden else None
            added.append({
                "project": project, "package": f"p{i}", "expression": expression, "status": status,
                "licenses": licenses, "override": override,
                "reason": f"{self.name} {project} {i}" if override else None,
                "is_compliant": override == "accepted" if override else status == "allowed",
            })
        self.post(project, added)
        for i in range(size // 2 if spread_over else 0):
            added[i]["project"] = f"{project}{i % spread_over}"
        self.findings += added

        project_id = call("GET", "/pipeline", self.keys[project])["id"]
        sql(f"""
            set enable_nestloop = off;
            create temp table added as
              select id, org, substr(package, 2)::int as i
              from dependency where project_id = {project_id};
            insert into project (org, name)
              select (select min(org) from added), '{project}' || n
              from generate_series(0, {spread_over} - 1) n;
            with moved as (
              delete from dependency d using added a, project p
              where (a.org, a.id) = (d.org, d.id) and a.i < {size // 2}
                and p.org = a.org and p.name = '{project}' || a.i % {spread_over or 1}
              returning d.id, d.org, p.id as project_id, {DEPENDENCY_COLUMNS})
            insert into dependency (id, org, project_id, {DEPENDENCY_COLUMNS}) select * from moved;
            insert into override (org, project_id, fingerprint, package, version, expression,
                decision, reason, reviewer, reviewer_id, ended_by, ended_at)
              select org, project_id, fingerprint, package, version, expression,
                (array['accepted', 'rejected'])[i % 2 + 1], '{self.name} {project} ' || i, 'ann',
                (select who from st_seat where tenant = org),
                case when i % 7 = 0 then 'ann' end, case when i % 7 = 0 then now() end
              from dependency join added using (id, org) where i >= {size - overrides}
            """)

    def post(self, project, findings):
        entries = [entry(f["package"], "1.0.0", f["expression"]) for f in findings]
        return post_list(self.keys[project], entries)

    def draw_selection(self):
        """Returns a query, and the findings that match it."""
        query, found = {}, self.findings
        if rng.random() < 0.3:
            query["project"] = rng.choice(self.findings)["project"]
            found = [f for f in found if f["project"] == query["project"]]
        if rng.random() < 0.3:
            query["license"] = rng.choice(["MIT", "GPL-2.0-only", "ISC"])
            found = [f for f in found if query["license"] in f["licenses"]]
        if rng.random() < 0.2:
            query["status"] = rng.choice(["allowed", "unsatisfiable", "invalid"])
            found = [f for f in found if f["status"] == query["status"]]
        if rng.random() < 0.7:
            query["filter"], passes = draw_condition()
            found = [f for f in found if passes(f)]
        return query, found

    def check_a_read(self):
        query, found = self.draw_selection()
        if "filter" in query and rng.random() < 0.3:
            saved = {"name": str(rng.random()), "filter": query.pop("filter")}
            query["filter_id"] = call("POST", "/filters", self.admin, saved, 201)["id"]

        route = rng.choice(["sheet", "staff"] + ([] if "filter_id" in query else ["pipeline"]))
        if route == "sheet":
            rows = sheet(self.admin, **query)
            shown = [(r["Project"], r["Package"], r["Override reason"] or None) for r in rows]
            found = sorted(found, key=lambda f: (f["project"], f["package"]))
        else:
            token, path = self.admin, "/findings"
            if route == "pipeline":
                project = rng.choice(list(self.keys))
                token, path = self.keys[project], "/pipeline/findings"
                found = [f for f in found if f["project"] == project]
            two_pages = itertools.islice(pages(token, path, **query), 2)
            items = [item for page in two_pages for item in page["items"]]
            shown = [(i["project"], i["package"], i.get("override_reason")) for i in items]
            found = found[:200]

        expected = [(f["project"], f["package"], f["reason"]) for f in found]
        assert shown == expected, (self.name, route, query, len(shown), len(expected))

    def check(self):
        for _ in range(25):
            self.check_a_read()

        # A post that changes nothing still reads the findings, for its totals.
        for project in self.keys:
            findings = [f for f in self.findings if f["project"] == project]
            started = time.monotonic()
            totals = self.post(project, findings)
            assert time.monotonic() - started < 2, f"the totals of {self.name}'s {project} were slow"
            assert totals["noncompliant"] == sum(not f["is_compliant"] for f in findings)


with running():
    freeze_statistics()

    # Postgres has no statistics at first, and then has the right ones.
    oldest = Organization("oldest")
    oldest.add("web", 20_000, spread_over=20, overrides=100)
    oldest.check()
    update_statistics()
    oldest.check()

    # It hasn't heard of these organizations, or of this project.
    newcomers = []
    for name, shape in [
        ("dependencies", {}),
        ("projects", {"spread_over": 2_000}),
        ("overrides", {"overrides": 10_000}),
    ]:
        newcomers.append(Organization(f"many-{name}"))
        newcomers[-1].add("web", 20_000, **shape)
        newcomers[-1].check()
    oldest.add("api", 10_000, overrides=5_000)
    oldest.check()

    update_statistics()
    for organization in [oldest, *newcomers]:
        organization.check()
