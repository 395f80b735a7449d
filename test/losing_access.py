#!/usr/bin/env python3
"""Access that's taken away ends at once, however hard its holder is using it."""
import time

from service import call, in_background, long_post, new_organization, new_project, post_one, running

with running():
    admin = new_organization("acme")
    holder, key = new_project(admin, "holder"), new_project(admin, "runaway")
    keys = f"/projects/{call('GET', '/pipeline', key)['id']}/keys"
    key_path = f"{keys}/{call('GET', keys, admin)[0]['id']}"

    # Only the post that's already waiting for the lock comes before the revocation.
    with long_post("acme", holder):
        replies = [in_background(post_one, key)]
        time.sleep(0.5)
        post = ("POST", "/pipeline/dependencies", key, {"dependencies": []}, 401)
        replies += [in_background(call, *post) for _ in range(20)]
        time.sleep(0.3)
        replies.append(in_background(call, "DELETE", key_path, admin, None, 204))
        time.sleep(0.5)
    for reply in replies:
        reply.result()
