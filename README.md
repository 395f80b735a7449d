# License Expression Auditor

An HTTP service on Postgres. Build pipelines post their dependencies, and for each one it chooses the
fewest licenses that satisfy both its SPDX expression and the organization's policy, or says what
rules out each alternative. Reviewers filter the findings, override them and download audit sheets.

## Running it
It needs Postgres 14 or later. `stet run` serves it at http://127.0.0.1:8080 on a development
database, and `stet release` builds it into out/. A release reads DATABASE_URL, HOST, PORT, and HOSTS
(the names that it answers to). Any number of copies can share a database.

    url=http://127.0.0.1:8080
    field() { python3 -c "import json, sys; print(json.load(sys.stdin)['$1'])"; }
    post() { curl -s "$url$1" -H 'content-type: application/json' -d "$2" "${@:3}"; }

    token=$(post /organizations '{"organization": "acme", "name": "ann", "password": "a long passphrase"}' | field token)
    post /policy '{"licenses": ["MIT", "Zlib"],
      "pairs": [{"license": "GPL-2.0-only", "exception": "Classpath-exception-2.0"}]}' -X PUT --oauth2-bearer $token
    project=$(post /projects '{"name": "web"}' --oauth2-bearer $token | field id)
    key=$(post /projects/$project/keys '{"label": "ci", "password": "a long passphrase"}' --oauth2-bearer $token | field key)

    post /pipeline/dependencies '{"dependencies": [
      {"package": "a", "version": "1.2.0", "expression": "(Zlib OR MIT) AND (MIT OR ISC)"},
      {"package": "b", "version": "0.3.1", "expression": "GPL-2.0-only OR MIT WITH X"}]}' --oauth2-bearer $key
    curl -s "$url/findings?status=unsatisfiable" --oauth2-bearer $token
    curl -s "$url/audit-sheet?project=web" --oauth2-bearer $token

That chooses MIT alone for a. The post's reply has `"noncompliant":1`, which a build can fail on, and
b's finding has:

    "alternatives": [
      {"alternative": "GPL-2.0-only", "ruled_out_by": [{"license": "GPL-2.0-only"}]},
      {"alternative": "MIT WITH X", "ruled_out_by": [{"license": "MIT", "exception": "X"}]}]

## Routes
Send a session's token or a project's key as a bearer token. An admin may do all that a reviewer may,
and a reviewer all that a viewer may. A list has `items` and `next`, and takes `limit` and `after`.

| Who | Route | Body, or what it does |
|-|-|-|
| anyone | `POST /organizations`, `POST /login` | `organization`, `name`, `password`. Returns `token` |
| anyone | `POST /join` | An invitation's `code`, and a new `password` |
| viewer | `GET /me`, `POST /logout`, `POST /password` | The last takes `old_password`, `new_password` |
| viewer | `GET /staff`, `/projects`, `/policy`, `/policy/:version` | |
| viewer | `GET /findings`, `/findings/:id`, `/audit-sheet` | The sheet is CSV |
| viewer | `GET /overrides` | Every override, even those that have ended |
| viewer | `GET`, `POST /filters`, `DELETE /filters/:id` | `name`, `filter`. Each person has their own |
| reviewer | `POST`, `DELETE /findings/:id/override` | `decision` (`accepted` or `rejected`), `reason` |
| admin | `PUT /policy` | `licenses`, `pairs`. Queues a re-check |
| admin | `POST /staff` | `name`, `role`. Returns a `code` to hand over |
| admin | `PUT`, `DELETE /staff/:id` | `role` |
| admin | `POST /projects` | `name` |
| admin | `GET`, `POST /projects/:id/keys`, `DELETE /projects/:id/keys/:key_id` | `label`, and the admin's `password`. Returns `key`, once |
| key | `POST /pipeline/dependencies` | Replaces the project's list, and returns its totals |
| key | `GET /pipeline`, `/pipeline/findings` | Its own project, and that project's findings |

A finding's `status` is `allowed`, `unsatisfiable` or `invalid` (the expression can't be read). An
override leaves that alone, and decides `is_compliant`. `is_stale` means that it awaits a re-check.

Findings and sheets are narrowed by `project` (a name), `license`, `status`, `filter_id` (a saved
filter) and `filter`, as in `license.id starts_with "GPL" and not is_compliant`. A filter can name
`id`, `project`, `package`, `version`, `expression`, `license.id`, `status`, `override`,
`is_compliant`, `is_stale` and `is_smallest`.

## What's proved, and what's tested
These are proved, for every parsed expression and every policy:
- The chosen licenses make the expression true, each is allowed, and none can be dropped.
- If a choice says `is_smallest`, no smaller allowed set would do.
- A license with an exception is allowed exactly when that pair is listed, and a bare license exactly
  when it's listed, ignoring case.
- An expression is called unsatisfiable exactly when no set of allowed licenses and pairs satisfies it.
- The explanation's alternatives, taken together, mean the same as the expression. Each names at
  least one of its own licenses or pairs, none of which is allowed, and allowing them would be enough.

These are only tested:
- Parsing, and writing verdicts as text, JSON and CSV. Parsing and deciding are also compared with a
  model that tries every subset.
- That small expressions are split into all of their alternatives, and that ordinary ones, even long
  ones, get `is_smallest`.
- Re-checks (with crashes, lost replies and races), overrides, filters, sign-in, roles, and that
  organizations and projects are kept apart.
- That a filter finds exactly the caller's findings that match it. Drawn filters are compared with a model.
- That each page and sheet comes in under 2 s on the built server, for organizations with 20,000
  dependencies and thousands of projects or overrides, whether or not Postgres has statistics for
  them. Those scripts need `psql`. A filter that matches little reads all of the organization's
  findings, at 1 to 2 s a million.
- The largest policy and lists, on the built server. Posting 50,000 dependencies takes about 3 s.
