# License Expression Auditor

An HTTP service on Postgres. Build pipelines post their dependencies, and for each one it chooses the
fewest licenses that satisfy both its SPDX expression and the organization's policy, or says what
rules out each alternative. Reviewers filter the findings, override them, record a package's real
license and download audit sheets.

## Running it
It needs Postgres 14 or later. `stet run` serves it at http://127.0.0.1:8080 on a development
database, and `stet release` builds it into out/. A release reads DATABASE_URL, HOST, PORT, and HOSTS
(the names that it answers to). Any number of copies can share a database. Each opens up to 16
connections, of which one organization can use 10, so don't set SQL_POOL any lower. An older build
would let a new spelling get round a rejection or a conclusion, so it won't start on a database that
this one has opened. Stop any that's still running.

    url=http://127.0.0.1:8080
    field() { python3 -c "import json, sys; print(json.load(sys.stdin)['$1'])"; }
    post() { curl -s "$url$1" -H 'content-type: application/json' -d "$2" "${@:3}"; }

    token=$(post /organizations '{"organization": "acme", "name": "ann", "password": "a long passphrase"}' | field token)
    post /policy '{"licenses": ["MIT", "Zlib"],
      "pairs": [{"license": "GPL-2.0-only", "exception": "Classpath-exception-2.0"}]}' -X PUT --oauth2-bearer $token
    project=$(post /projects '{"name": "web"}' --oauth2-bearer $token | field id)
    key=$(post /projects/$project/keys '{"label": "ci", "password": "a long passphrase"}' --oauth2-bearer $token | field key)

    post /pipeline/dependencies '{"dependencies": [
      {"package": "a", "version": "1.2.0", "expression": "(Zlib OR MIT) AND (MIT OR ISC)"},
      {"package": "b", "version": "0.3.1", "expression": "GPL-2.0-only OR MIT WITH X"}]}' --oauth2-bearer $key
    curl -s "$url/findings?status=unsatisfiable" --oauth2-bearer $token
    curl -s "$url/audit-sheet?project=web" --oauth2-bearer $token

That chooses MIT alone for a. The post's reply has `"noncompliant":1`, which a build can fail on, and
b's finding has:

    "alternatives": [
      {"alternative": "GPL-2.0-only", "ruled_out_by": [{"license": "GPL-2.0-only"}]},
      {"alternative": "MIT WITH X", "ruled_out_by": [{"license": "MIT", "exception": "X"}]}]

## Routes
Send a session's token or a project's key as a bearer token. An admin may do all that a reviewer may,
and a reviewer all that a viewer may. A list has `items` and `next`, and takes `limit` and `after`.

| Who | Route | Body, or what it does |
|-|-|-|
| anyone | `POST /organizations`, `POST /login` | `organization`, `name`, `password`. Returns `token` |
| anyone | `POST /join` | An invitation's `code`, and a new `password` |
| viewer | `GET /me`, `POST /logout`, `POST /password` | The last takes `old_password`, `new_password` |
| viewer | `GET /staff`, `/projects`, `/policy`, `/policy/:version` | |
| viewer | `GET /findings`, `/findings/:id`, `/audit-sheet` | The sheet is CSV |
| viewer | `GET /overrides`, `/conclusions` | Every one, newest first, even those that have ended |
| viewer | `GET`, `POST /filters`, `DELETE /filters/:id` | `name`, `filter`. Each person has their own |
| reviewer | `POST`, `DELETE /findings/:id/override` | `decision` (`accepted` or `rejected`), `reason`, and the finding's `concluded` if it has one |
| reviewer | `POST /conclusions`, `DELETE /conclusions/:id` | `package`, an optional `version`, `declared`, `concluded`, `reason` |
| admin | `PUT /policy` | `licenses`, `pairs`, and an optional `avoid`. Queues a re-check |
| admin | `POST /staff` | `name`, `role`. Returns a `code` to hand over |
| admin | `PUT`, `DELETE /staff/:id` | `role` |
| admin | `POST /projects` | `name` |
| admin | `GET`, `POST /projects/:id/keys`, `DELETE /projects/:id/keys/:key_id` | `label`, and the admin's `password`. Returns `key`, once |
| key | `POST /pipeline/dependencies` | Replaces the project's list, and returns its totals |
| key | `GET /pipeline`, `/pipeline/findings` | Its own project, and that project's findings |

A finding's `status` is `allowed`, `unsatisfiable` or `invalid` (the expression can't be read). An
override leaves that alone, and decides `is_compliant`. `is_stale` means that it awaits a re-check.
An acceptance covers only the very text that its reviewer saw. A rejection covers that version of the
package in its project, whatever expression it's posted with, and beats any acceptance.

A policy's `avoid` lists licenses that you'd rather not take on, and allows and forbids nothing. With
`"avoid": ["GPL-3.0-only"]`, `GPL-3.0-only OR MIT` chooses MIT, if that's allowed. It only decides among
the smallest sets, so `GPL-3.0-only OR (MIT AND Zlib)` still chooses the GPL, if that's allowed.

A conclusion records a package's real license, for all projects. `declared` is the expression as
it's posted, or `""` for none:

    post /conclusions '{"package": "c", "declared": "MIT License", "concluded": "MIT",
      "reason": "Read its LICENSE."}' --oauth2-bearer $token

A posted expression matches `declared` if they're equal, ignoring the case of A to Z, and any spaces and
parentheses at the start or the end. So `MIT` matches `mit`, `(MIT)` and even `(MIT`. Any other difference
escapes the conclusion, even if it means the same: `MIT OR Zlib` doesn't match `Zlib OR MIT`,
`(MIT) OR (Zlib)`, or itself with a second space inside or a tab or a newline at the end. Packages and
versions match letter for letter, and every text is shown as it was given.

A new conclusion ends each current one that has its package and version (or none), and a matching
`declared`. One with a version beats one without. If an earlier build left several that tie, the newest
wins, and the findings that it stored follow these rules by their next post or re-check.

Each finding that a conclusion covers keeps its `id` and `expression`, and gains `concluded`, `conclusion_reason`,
`concluded_by` and `concluded_at`, which are the sheet's last four columns. Its status, choice,
explanation and licenses then come from `concluded`. An override gets 409 unless it has the finding's
`concluded`, or neither has one. An acceptance is set aside while they differ, and a rejection never is.
NOTES.md has the rules in full.

Findings and sheets are narrowed by `project` (a name), `license`, `status`, `filter_id` (a saved
filter) and `filter`, as in `license.id starts_with "GPL" and not is_compliant`. A filter can name
`id`, `project`, `package`, `version`, `expression`, `concluded` (null if there's none), `license.id`,
`status`, `override`, `is_compliant`, `is_stale` and `is_smallest`.

`/findings`, `/pipeline/findings`, `/audit-sheet`, `/overrides` and `/conclusions` answer 400 to a
parameter that's empty or that they don't take, and name it. A sheet takes no `limit` or `after`, a
pipeline no `filter_id`, and the last two only `limit` and `after`. Other routes ignore a parameter that
they don't take.

A filter gets 400, which names the value, if it uses `=`, `!=` or `in` to compare a field with a text
that it can never be. `status` is exactly `allowed`, `unsatisfiable` or `invalid`, `override` is exactly
`accepted` or `rejected`, and a license's `id` is one identifier. A project, a package, an expression or
a well-formed license that you don't have just finds nothing.

`license.any(…)` tests each of a finding's licenses, as in `license.any(^license.any(id != ^id))`, where
`^` steps out of one. It may be nested at most 2 deep, and anything deeper gets 400. Each `license.id`
counts as one, so `license.id != license.id` is 2 deep. A filter may have 50 in all, within its 4,096
bytes, and more get 400. `license.id in (…)` counts once, however long its list is.

`POST /filters` refuses the same filters. One that was saved before a rule came in gets its 400 when
it's used, and can still be listed and deleted.

## Limits
- Anyone may create an organization, within a rate limit for each address, and there are no quotas on
  what it stores. Each gets its own share of the database, so two that run slow filters can hold up
  everyone's sheets.
- Finding the fewest licenses is NP-hard, so the search has a budget. When it gives up, the choice is
  still allowed and has nothing to drop, and says `"is_smallest": false`. A contrived expression of 535
  bytes gets 24 licenses where 12 would do.
- That choice ignores `avoid` too, so it may have more avoided licenses than it needs, even in an easy
  part of the expression. The budget is 1,000 steps for each time that the expression names a license,
  and a step is one look at a license under an AND. It runs out on expressions that repeat many licenses
  across an AND, and `avoid` makes no difference to which. The filter `is_smallest = false` finds them.
- A filter that matches little reads all of the organization's findings, at 1 to 3 s a million, if they
  have about two licenses each. That includes a list of 50 `license.id` with `=` or `starts_with`, joined
  by `or`, or each negated and joined by `and`. These are slower, and a page gets 504 after 30 s:
  - Such a list with `contains`, or `like "%…"`, takes about 4 s a million.
  - Each `license.id` or `license.any` that isn't in such a list adds up to 0.5 s a million. So 50 of
    `(license.id = … and version = …)` take over 20 s a million. Write those as
    `license.any(id = … and ^version = …)`, which can be listed.
  - Each search of another field's text, as by `contains`, adds about 0.1 s a million.
  - A `license.any` inside another tries every pair of a finding's licenses. For a finding that mentions
    900, one takes 0.1 s, and 25 take half a second.
- A sheet is built in 1 GiB of memory. Past that it gets 507, and has to be narrowed. 1.2 million
  ordinary findings fit, but 1,000 with the longest explanations don't.
- An organization's posts take turns. One that takes over 30 s, counting its wait, gets 503, changes
  nothing and has to be sent again. If 24 new lists of 50,000 come at once, about 16 do.
- Recording or ending a conclusion may read all of the organization's findings, at about 0.5 s a million,
  and rewrites those that it changes, at about 2 s for 50,000. It too gets 503 after 30 s and changes
  nothing, as it does if it gives 50,000 findings an expression of 8 KB. Findings that go back to a
  spelling other than `declared` are assessed one by one, which takes a little longer than posting them.
- A post assesses the concluded expression of each new dependency. So it takes as long as if the list
  had those expressions, and one that would come to hundreds of megabytes fails whole, with 500.

NOTES.md has the limits on the size of a list and a policy, and on calls at once.

## What's proved, and what's tested
### Proved
For every policy, and every expression once it has been read:
- The chosen licenses make the expression true, each is allowed, and none can be dropped.
- If a choice says `is_smallest`, no smaller allowed set would do, and none of the same size that would
  do has fewer avoided licenses.
- A license is avoided exactly when `avoid` lists it, ignoring case and any exception. That changes
  nothing about what's allowed, and so nothing about an expression's status.
- A license with an exception is allowed exactly when that pair is listed, and a bare license exactly
  when it's listed, ignoring case.
- An expression is called unsatisfiable exactly when no set of allowed licenses and pairs satisfies it.
- An explanation names each complete way to meet the expression, and nothing else. If those ways times
  its licenses come to over 1,024, it names each branch of the outermost OR instead, or the whole
  expression if there's no such OR. Either way, the alternatives together mean the same as the expression.
- Each alternative is blamed on at least one license or pair, and allowing all that are blamed would be
  enough. They're exactly its licenses and pairs that aren't allowed, apart from any that come only
  inside an OR which the policy already satisfies.
- The result that's handed over to be saved has that same status, choice and explanation, and lists
  exactly the licenses that the expression mentions. It's `invalid` exactly when the text can't be read.

For posts, re-checks and conclusions:
- Each dependency that a post or a re-check saves is judged by its concluded expression, or else by its
  posted one, under the version of the policy that it names. That they save every dependency that needs
  it is only tested.
- A post and a re-check take a lock before they read the policy and the conclusions. A post also checks
  its key after that, and fails if the key is refused.
- Of the dependencies that a post, or a batch of a re-check, saves, those with the same package and
  version get the same conclusion if their expressions match. Which texts match is only tested.
- A conclusion is only recorded if its expression can be read, and that expression is judged under the
  policy before the call succeeds.
- Ending a conclusion also judges an expression before it succeeds. That it's the right one to fall back
  on is only tested, as is which conclusion covers which dependency, apart from the database's check below.
- Each edit of the policy queues a re-check. That works in batches, and only finishes after it has saved
  one that wasn't full. That it's started, and tried again after a failure, is only tested.

The proofs stop at the parser and at SQL. They don't say that text is read or written correctly, or
which rows a statement reads, locks or changes. SQL also works out `is_compliant` and a post's totals, so
the `noncompliant` count that a build fails on is only tested.

### Checked by the database at each write
- A policy's versions come in order, and none is changed or deleted.
- A dependency is saved only under its organization's latest policy, and its row never changes its
  id, project, package, version or expression.
- An override has a reason, names someone who was then a reviewer or an admin of its organization, and
  has the fingerprint of the package, version and expression that it records. A dependency has at
  most one current override. It can be ended once, and is never changed otherwise or deleted.
- The same goes for a conclusion, and there's at most one current for a package, a version (or none) and
  the very same declared text.
- A dependency is saved with a concluded expression only if that's from a current conclusion of its
  organization, which names its package, its version or none, and an expression that matches its own.

### Only tested
- Parsing, and writing verdicts as text, JSON and CSV. Drawn expressions in mixed case are compared
  with a model that tries every subset, and malformed ones with a second reader.
- That one license in two spellings counts once, and that ordinary expressions, even long ones, get
  `is_smallest`.
- That `avoid` changes neither an explanation nor `is_smallest`, that a tie in `A OR B` goes to A, and
  that with an empty one, drawn expressions get the choices that they got before there was `avoid`.
- That no post or conclusion lifts a rejection, even one that an earlier build saved.
- That a conclusion covers and ends exactly what matches it, and that an earlier build's findings come to
  have the right one.
- That whatever characters an entry has, its list is saved whole, or refused with the field's name.
- That a post or a re-check picks every dependency that needs it, that a finding shows what was saved
  and whether it's stale, and that it has the conclusion that covers it, and that an override applies to
  just what it covers, unless it's set aside. Drawn posts, edits, overrides, conclusions and crashes are
  compared with a model, and other tests add lost replies and races.
- Sign-in, roles, and that nobody can change another organization's data.
- That a removal succeeds exactly when what it names was there, and that a key or a person can be
  cut off even while they keep writing.
- That an override, a conclusion, a policy's version or a post is dated when it's made, even if it had to wait.
- That no reply depends on another organization's data, or a key's on another project's. Two scenes
  are played with and without that data, and outsiders must get the same bytes from every route. That
  leaves out `POST /join`, since an invitation works for whoever holds it, and how long a reply takes.
- That a filter finds exactly the caller's findings that match it, and is refused if it asks for a
  value that can't exist. Drawn filters are compared with a model.
- That each parameter of a list of findings, overrides or conclusions, or of a sheet, narrows the
  reply, and that any other, or an empty one, is refused by name.
- That each page and sheet comes in under 2 s on the built server, for organizations with 20,000
  dependencies and thousands of projects or overrides, whether or not Postgres has statistics for
  them. Those scripts need `psql`.
- That a list of 50 licenses costs only a few times what `in` does, whatever its comparisons, and with
  `=` or `starts_with` takes under 5 s on 500,000 findings.
- That with 2,000 conclusions, a post of 50,000 dependencies and its re-check take about as long as with
  none, and that its first page and its sheet come in under 2 s.
- That posts, re-checks and conclusions take about as long however large Postgres takes the tables to
  be, and that a post of 50,000 and its re-check each take under 10 s beside 9 million other findings.
- That a filter which is nested too deeply is refused in under 2 s.
- That an organization is served in under 2 s while another sends crowds of writes, slow filters or
  stalled uploads. Several busy organizations together can still hold up the rest.
- The largest policy, `avoid` and lists, on the built server. Posting 50,000 dependencies takes about 3 s.

The gate doesn't run the scripts in slow/, which have the largest databases. After `stet build`, run one by:

    DATA=$(mktemp -d) PROGRAM=tmp/main PORT=8081 URL=http://127.0.0.1:8081 kit/bin/with-database slow/banned_licenses.py
