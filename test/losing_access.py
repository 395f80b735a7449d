#!/usr/bin/env python3
"""Access that's taken away ends at once, however hard its holder is using it."""
import contextlib
import threading
import time
import uuid

from service import (
    SHORT_LIST, call, hire, in_background, long_post, new_organization, new_project, numbered,
    post_list, running, send
)


def new_key(name):
    """Returns a key, and the path that revokes it."""
    key = new_project(admin, name)
    keys = f"/projects/{call('GET', '/pipeline', key)['id']}/keys"
    return key, f"{keys}/{call('GET', keys, admin)[0]['id']}"


def new_admin(name):
    """Returns their token, and their path."""
    token = hire(admin, "acme", name)
    return token, f"/staff/{call('GET', '/me', token)['id']}"


def try_posting(key):
    entries = numbered(2_000, ["MIT"], version=str(uuid.uuid4()))
    return send("POST", "/pipeline/dependencies", key, {"dependencies": entries}).status


def try_editing(token):
    edit = ("PUT", "/policy", token, {"licenses": ["MIT"], "pairs": []})
    reply = send(*edit)

    # The library may drop a call whose sender was removed as it waited, and a client then resends it.
    if reply.status == 503 and "before it started" in reply.text:
        reply = send(*edit)
        assert reply.status == 401, "a call was dropped though its sender still has access"
    return reply.status


def check_ending(write, token, ending, refusal, is_behind_long_post):
    """Eight callers write with `token` again and again, until `ending` has them all refused."""
    given_up = threading.Event()

    def keep_writing():
        while (status := write(token)) == 200 and not given_up.is_set():
            pass
        return status

    try:
        with long_post("acme", holder) if is_behind_long_post else contextlib.nullcontext():
            writers = [in_background(keep_writing) for _ in range(8)]
            # Postgres looks for a deadlock once in each wait, after a second.
            time.sleep(1.2 if is_behind_long_post else 0.3)
            ended = in_background(call, *ending, 204)
            time.sleep(0.2)
        ended.result(timeout=10)
        assert write(token) == refusal
        statuses = [writer.result(timeout=10) for writer in writers]
        assert statuses == [refusal] * 8, (ending[:2], statuses)
    finally:
        given_up.set()


with running():
    admin = new_organization("acme")
    holder = new_project(admin, "holder")

    for is_behind in [False, True]:
        key, path = new_key(f"revoked-{is_behind}")
        check_ending(try_posting, key, ("DELETE", path, admin, None), 401, is_behind)
        token, path = new_admin(f"removed-{is_behind}")
        check_ending(try_editing, token, ("DELETE", path, admin, None), 401, is_behind)
        token, path = new_admin(f"demoted-{is_behind}")
        check_ending(try_editing, token, ("PUT", path, admin, {"role": "viewer"}), 403, is_behind)

    # Only the post that's already waiting for the lock comes before the revocation.
    key, key_path = new_key("queued")
    with long_post("acme", holder):
        replies = [in_background(post_list, key, SHORT_LIST)]
        time.sleep(0.5)
        replies += [in_background(post_list, key, [], 401) for _ in range(20)]
        time.sleep(0.3)
        replies.append(in_background(call, "DELETE", key_path, admin, None, 204))
        time.sleep(0.5)
    for reply in replies:
        reply.result()
