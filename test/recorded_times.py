#!/usr/bin/env python3
"""A change that has to wait for its turn is dated when it's made, and not when it was asked for."""
import datetime
import time

from service import (
    call, in_background, long_post, new_organization, new_project, post_one, running
)

with running():
    admin = new_organization("acme")
    web, api = new_project(admin, "web"), new_project(admin, "api")
    post_one(web)
    finding = f"/findings/{call('GET', '/findings', admin)['items'][0]['id']}"
    decision = {"decision": "accepted", "reason": "Counsel agreed."}

    with long_post("acme", api):
        override = in_background(call, "POST", f"{finding}/override", admin, decision, 201)
        time.sleep(0.5)
        last_without = datetime.datetime.now(datetime.timezone.utc)
        assert "override" not in call("GET", finding, admin)

    recorded_at = datetime.datetime.fromisoformat(override.result()["recorded_at"])
    assert recorded_at > last_without, f"it's dated {last_without - recorded_at} too early"
