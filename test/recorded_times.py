#!/usr/bin/env python3
"""A change that has to wait for its turn is dated when it's made, and not when it was asked for."""
import datetime
import json
import re
import time

from service import (
    SHORT_LIST, call, conclude, in_background, long_post, new_organization, new_project, post_list,
    running
)


def now():
    return datetime.datetime.now(datetime.timezone.utc)


def times_shown(admin):
    paths = ["/findings", "/overrides", "/conclusions", "/policy", "/projects"]
    replies = [call("GET", path, admin) for path in paths]
    return set(map(datetime.datetime.fromisoformat, re.findall(r'_at": "(.*?)"', json.dumps(replies))))


with running():
    admin = new_organization("acme")
    web, api = new_project(admin, "web"), new_project(admin, "api")
    post_list(web, SHORT_LIST)
    override = f"/findings/{call('GET', '/findings', admin)['items'][0]['id']}/override"
    conclusion = {"package": "a", "declared": "GPL", "concluded": "MIT", "reason": "Read its LICENSE."}

    for change in [
        ("POST", override, admin, {"decision": "accepted", "reason": "Counsel agreed."}, 201),
        ("POST", override, admin, {"decision": "rejected", "reason": "It thought again."}, 201),
        ("DELETE", override, admin, None, 204),
        ("POST", "/conclusions", admin, conclusion, 201),
        ("POST", "/conclusions", admin, conclusion, 201),
        ("DELETE", conclude(admin, "b", "", "MIT"), admin, None, 204),
        ("PUT", "/policy", admin, {"licenses": ["GPL"], "pairs": []}),
        ("POST", "/pipeline/dependencies", web, {"dependencies": []}),
    ]:
        before = times_shown(admin)
        with long_post("acme", api):
            reply = in_background(call, *change)
            time.sleep(0.5)
            last_without = now()
            assert times_shown(admin) == before
        reply.result()

        added = times_shown(admin) - before
        assert len(added) == 2, f"{change[:2]} and the long post should each add one time: {added}"
        assert all(last_without < at <= now() for at in added), f"{change[:2]} left a wrong time"
