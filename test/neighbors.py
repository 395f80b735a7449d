#!/usr/bin/env python3
"""Whatever one organization's staff and pipelines ask for at once, another is served promptly. Each
crowd is larger than the server's pool of connections, and its calls can't finish."""
import contextlib
import http.client
import os
import select
import time
import urllib.parse

from service import (
    SHORT_LIST, call, conclude, entry, hire, in_background, long_post, new_organization,
    new_project, post_list, promptly, running, sheet
)

CROWD = 20

# It tries every two of a finding's licenses, many times over, and none of them pass.
SLOW_FILTER = " or ".join(["license.any(^license.any(id < ^id and ^id < id))"] * 24)
MANY_LICENSES = " AND ".join(f"L{i}" for i in range(900))


def check_quiet():
    time.sleep(0.3)  # for the crowd to arrive
    started = time.monotonic()
    assert post_list(quiet_key, SHORT_LIST)["unsatisfiable"] == 1
    assert time.monotonic() - started < 2, "another organization's post was slow"
    assert len(promptly(quiet, "/findings", {})["items"]) == 1
    assert len(promptly(quiet_key, "/pipeline/findings", {})["items"]) == 1
    assert len(sheet(quiet)) == 1


@contextlib.contextmanager
def unanswered(calls):
    """Sends each call, with any start of a body that never ends, and hangs up after the block."""
    sockets = []
    with contextlib.ExitStack() as stack:
        for method, path, token, start in calls:
            connection = http.client.HTTPConnection(urllib.parse.urlsplit(os.environ["URL"]).netloc)
            stack.callback(connection.close)
            headers = {"authorization": f"Bearer {token}", "content-length": 2 * len(start)}
            connection.request(method, path, start, headers)
            sockets.append(connection.sock)
        yield
        assert not select.select(sockets, [], [], 0)[0], "a call was answered, so it held up nobody"


def slow_reads(path, tokens):
    return [("GET", f"{path}?filter={urllib.parse.quote(SLOW_FILTER)}", token, b"") for token in tokens]


with running():
    founder, quiet = new_organization("busy"), new_organization("quiet")
    quiet_key = new_project(quiet, "web")
    post_list(quiet_key, SHORT_LIST)

    # The calls come from many people and projects, so a limit for each wouldn't be enough.
    staff = [hire(founder, "busy", f"admin{i}") for i in range(5)] * (CROWD // 5)
    keys = [new_project(founder, f"p{i}") for i in range(CROWD)]
    holder = new_project(founder, "holder")
    post_list(holder, SHORT_LIST)
    finding = promptly(founder, "/findings", {})["items"][0]["id"]
    decision = {"decision": "accepted", "reason": "Counsel agreed."}

    # Writes wait behind a long post, and none of them is refused for that.
    writes = [
        lambda i: post_list(keys[i], [entry("a", "1", MANY_LICENSES)]),
        lambda i: call("PUT", "/policy", staff[i], {"licenses": [], "pairs": []}),
        lambda i: call("POST", "/projects", staff[i], {"name": f"q{i}"}, 201),
        lambda i: call("POST", f"/findings/{finding}/override", staff[i], decision, 201),
        lambda i: call("DELETE", "/findings/0/override", staff[i], None, 404),
        lambda i: conclude(staff[i], "b", "", "MIT"),
        lambda i: call("DELETE", "/conclusions/0", staff[i], None, 404),
        lambda i: call("POST", "/filters", staff[i], {"name": f"f{i}", "filter": "true"}, 201),
        lambda i: call("POST", "/staff", staff[i], {"name": f"s{i}", "role": "viewer"}, 201),
        lambda i: call("DELETE", "/staff/nobody", staff[i], None, 404),
    ]
    for write in writes:
        with long_post("busy", holder):
            replies = [in_background(write, i) for i in range(CROWD)]
            check_quiet()
            promptly(founder, "/findings", {"limit": 1})
        for reply in replies:
            reply.result()

    crowds = [
        slow_reads("/findings", staff),
        slow_reads("/audit-sheet", staff),
        slow_reads("/pipeline/findings", keys),
    ]
    for crowd in crowds:
        with unanswered(crowd):
            check_quiet()

    # All kinds at once.
    with long_post("busy", holder):
        replies = [in_background(write, i) for write in writes[:2] for i in range(CROWD)]
        with unanswered(sum(crowds, [])):
            check_quiet()
    for reply in replies:
        reply.result()

    # Uploads that have stalled hold up nobody, even in their own organization.
    stalled = []
    for start in [b" ", b" " * 50_000]:
        stalled += [("POST", "/pipeline/dependencies", key, start) for key in keys]
        stalled += [("PUT", "/policy", token, start) for token in staff]
    with unanswered(stalled):
        check_quiet()
        in_background(post_list, holder, SHORT_LIST).result(timeout=2)

        # Nor does a long post keep anyone from signing out.
        with long_post("busy", holder):
            replies = [in_background(post_list, key, SHORT_LIST) for key in keys]
            time.sleep(0.3)
            in_background(call, "POST", "/logout", founder, None, 204).result(timeout=2)
        for reply in replies:
            reply.result()
