#!/usr/bin/env python3
"""Whatever saves findings is as prompt as on an empty database, however large Postgres takes the
tables to be. It goes by what it would cost to scan them, so raising that cost stands in for
other organizations' rows. slow/large_database.py has real ones."""
from service import (
    call, conclude, entry, freeze_statistics, new_organization, new_project, numbered, post_list,
    recheck, running, sql, timed, update_statistics
)

SIZE = 5_000


def time_each_write(name):
    admin = new_organization(name)
    key = new_project(admin, "web")
    seconds = {
        "a first post": timed(post_list, key, numbered(SIZE))[1],
        "a post that replaces it": timed(post_list, key, numbered(SIZE, version="2"))[1],
        "a re-check": timed(recheck, admin)[1],
    }

    post_list(key, [entry("a", str(i), "(MIT OR Zlib)") for i in range(SIZE)])
    ending, seconds["a conclusion"] = timed(conclude, admin, "a", "MIT OR Zlib", "ISC")
    _, seconds["its end"] = timed(call, "DELETE", ending, admin, None, 204)
    return seconds


with running():
    freeze_statistics()
    usual = time_each_write("first")

for factor in [1_000, 1_000_000]:
    update_statistics()
    sql(f'alter role current_user in database :"DBNAME" set seq_page_cost = {factor}')
    with running():
        for write, seconds in time_each_write(f"times-{factor}").items():
            assert seconds < 2 * usual[write] + 1, f"{write} took {seconds:.1f} s, against {usual[write]:.1f} s"
