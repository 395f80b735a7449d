#!/usr/bin/env python3
"""However busy one organization is, another is served promptly."""
import time

from service import (
    call, in_background, long_post, new_organization, new_project, post_one, running, sheet
)

with running():
    busy, quiet = new_organization("busy"), new_organization("quiet")
    keys = [new_project(busy, f"p{i}") for i in range(20)]
    post_one(new_project(quiet, "web"))

    with long_post("busy", keys[0]):
        posts = [in_background(post_one, key) for key in keys]
        time.sleep(0.5)
        assert len(sheet(quiet)) == 1

    assert all(post.result()["unsatisfiable"] == 1 for post in posts)
