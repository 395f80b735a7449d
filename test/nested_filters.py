#!/usr/bin/env python3
"""However a filter nests `license.any`, it's promptly answered or refused with the limit. Each level
multiplies the work by the number of a finding's licenses."""
import random
import time
import urllib.parse

from service import entry, new_organization, new_project, post_list, running, send

rng = random.Random(1)

# None of these changes what passes.
WRAPPERS = ["@", "not not @", "(@) and true", "false or @", "not (not @ or false)", "(@ or @)"]


def draw_filter(depth):
    """It's that deep, and no finding passes, so every combination of licenses has to be tried."""
    inner, levels = 'id = "zz"', depth
    if depth > 1:
        inner, levels = rng.choice([
            ('id = "zz" or ^id = "zz"', depth),
            ("^" * (depth - 1) + 'license.id = "zz"', depth - 1),
            ("^" * (depth - 2) + "license.id = " + "^" * (depth - 2) + "license.id and false", depth - 2),
        ])
    for level in reversed(range(levels)):
        inner = f"{'^' * level}license.any({inner})"
        if len(inner) < 300:
            inner = rng.choice(WRAPPERS).replace("@", inner)
    return inner


with running():
    admin = new_organization("acme")
    key = new_project(admin, "web")
    post_list(key, [entry("a", "1", " OR ".join(f"L{i}" for i in range(10)))])

    for number, depth in enumerate([7, 8, 13, 40] + [1, 2, 3, 4] * 15):
        condition = draw_filter(depth)
        query = urllib.parse.urlencode({"filter": condition})
        for request in [
            ("GET", f"/findings?{query}", admin, None),
            ("GET", f"/audit-sheet?{query}", admin, None),
            ("GET", f"/pipeline/findings?{query}", key, None),
            ("POST", "/filters", admin, {"name": str(number), "filter": condition}),
        ]:
            started = time.monotonic()
            reply = send(*request)
            seconds = time.monotonic() - started
            assert seconds < 2, f"{condition} took {seconds:.1f} s"
            if depth <= 2:
                assert reply.status in (200, 201) and "L9" not in reply.text, (condition, reply.text)
            else:
                assert reply.status == 400 and "at most 2 deep" in reply.text, (condition, reply.text)
