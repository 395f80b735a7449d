"""Starts the built server and calls it, for the scripts in this folder."""
import concurrent.futures
import contextlib
import csv
import io
import json
import os
import subprocess
import time
import urllib.error
import urllib.parse
import urllib.request

PASSWORD = "a password for tests"


def send(method, path, token, body):
    """Returns the reply, whatever its status, with its body in `text`."""
    headers = {"content-type": "application/json"}
    if token:
        headers["authorization"] = f"Bearer {token}"
    data = None if body is None else json.dumps(body, separators=(",", ":")).encode()
    request = urllib.request.Request(os.environ["URL"] + path, data, headers, method=method)
    started = time.monotonic()
    try:
        reply = urllib.request.urlopen(request, timeout=120)
    except urllib.error.HTTPError as refusal:
        reply = refusal
    reply.text = reply.read().decode("utf-8-sig")
    seconds = time.monotonic() - started
    if seconds > 0.2:
        print(f"{method} {path}: {seconds:.1f} s, {len(data or '')} bytes in, {len(reply.text)} out")
    return reply


def call(method, path, token=None, body=None, status=200):
    reply = send(method, path, token, body)
    text = reply.text
    assert reply.status == status, (method, path, reply.status, text[:300])
    return json.loads(text) if "json" in reply.headers.get("content-type", "") else text


def wait_until(what, is_done):
    started = time.monotonic()
    while not is_done():
        assert time.monotonic() - started < 180, f"{what} didn't finish"
        time.sleep(0.2)
    print(f"{what}: {time.monotonic() - started:.1f} s")


def is_up():
    try:
        return call("GET", "/healthz") is not None
    except OSError:
        return False


@contextlib.contextmanager
def running():
    server = subprocess.Popen([os.environ["PROGRAM"]])
    try:
        wait_until("startup", is_up)
        yield
    finally:
        server.terminate()
        server.wait()


def new_organization(name):
    """Returns its admin's token. Its policy allows MIT alone."""
    founder = {"organization": name, "name": "ann", "password": PASSWORD}
    admin = call("POST", "/organizations", None, founder, 201)["token"]
    call("PUT", "/policy", admin, {"licenses": ["MIT"], "pairs": []})
    return admin


def hire(admin, organization, name):
    """Returns the token of another admin."""
    code = call("POST", "/staff", admin, {"name": name, "role": "admin"}, 201)["code"]
    call("POST", "/join", None, {"code": code, "password": PASSWORD}, 204)
    login = {"organization": organization, "name": name, "password": PASSWORD}
    return call("POST", "/login", None, login)["token"]


def new_project(admin, name):
    """Returns a key for its pipeline."""
    project_id = call("POST", "/projects", admin, {"name": name}, 201)["id"]
    new_key = {"label": "ci", "password": PASSWORD}
    return call("POST", f"/projects/{project_id}/keys", admin, new_key, 201)["key"]


def sql(statements):
    command = ["psql", "-Xq", "-v", "ON_ERROR_STOP=1", os.environ["DATABASE_URL"]]
    subprocess.run(command, input=statements, text=True, check=True)


def entry(package, version, expression):
    return {"package": package, "version": version, "expression": expression}


USUAL = ["MIT", "MIT OR Apache-2.0", "(MIT OR Apache-2.0) AND Unicode-3.0", "GPL-2.0 WITH X"]
SHORT_LIST = [entry("a", "1", "GPL")]


def numbered(size, expressions=USUAL, version="1.0.0", name_size=0):
    """Returns entries for p0, p1 and so on, with the expressions in turn. More p's pad a short name."""
    return [
        entry(f"p{i}".rjust(name_size, "p"), version, expressions[i % len(expressions)])
        for i in range(size)
    ]


def post_list(key, entries, status=200):
    return call("POST", "/pipeline/dependencies", key, {"dependencies": entries}, status)


def conclude(reviewer, package, declared, concluded, reason="Read its LICENSE."):
    """Returns the path that ends it."""
    body = {"package": package, "declared": declared, "concluded": concluded, "reason": reason}
    return f"/conclusions/{call('POST', '/conclusions', reviewer, body, 201)['id']}"


def recheck(admin, licenses=("MIT", "Zlib")):
    call("PUT", "/policy", admin, {"licenses": licenses, "pairs": []})
    wait_until("re-check", lambda: not call("GET", "/findings?filter=is_stale&limit=1", admin)["items"])


def timed(function, *args):
    started = time.monotonic()
    return function(*args), time.monotonic() - started


def in_background(function, *args):
    """Returns a future."""
    return concurrent.futures.ThreadPoolExecutor(1).submit(function, *args)


@contextlib.contextmanager
def long_post(organization, key):
    """Keeps a post unfinished, and so its organization locked, until the block ends."""
    command = ["psql", "-XqAt", "-v", "ON_ERROR_STOP=1", os.environ["DATABASE_URL"]]
    with subprocess.Popen(command, stdin=subprocess.PIPE, stdout=subprocess.PIPE, text=True) as psql:
        def ask(statement):
            print(statement, file=psql.stdin, flush=True)
            return psql.stdout.readline().strip()

        ask(f"begin; select 1 from organization where handle = '{organization}' for update;")
        post = in_background(post_list, key, SHORT_LIST)
        blocked = "select count(*) from pg_locks where pg_backend_pid() = any(pg_blocking_pids(pid));"
        wait_until("the post's start", lambda: ask(blocked) != "0")
        yield
    post.result()


TABLES = ["dependency", "project", "override", "conclusion", "policy", "st_seat"]


def freeze_statistics():
    """From now on, Postgres learns what the tables hold only at `update_statistics`."""
    sql("".join(f"alter table {table} set (autovacuum_enabled = off);" for table in TABLES))


def update_statistics():
    """Does at once what Postgres does when the service is idle for a minute or two."""
    sql(f"vacuum analyze {', '.join(TABLES)}")


def promptly(token, path, query, within=2):
    url = f"{path}?{urllib.parse.urlencode(query)}"
    started = time.monotonic()
    reply = call("GET", url, token)
    seconds = time.monotonic() - started
    assert seconds < within, f"GET {url} took {seconds:.1f} s"
    return reply


def pages(token, path, **query):
    """Yields each page, which has to come in under two seconds."""
    while True:
        page = promptly(token, path, query)
        yield page
        if not page.get("next"):
            return
        query["after"] = page["next"]


def sheet(token, **query):
    """Returns the rows below the heading, which have to come in under two seconds."""
    return list(csv.DictReader(io.StringIO(promptly(token, "/audit-sheet", query), newline="")))
