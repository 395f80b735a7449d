# License Expression Auditor

This service helps an organization's legal and engineering staff show that every third-party dependency
is used under a license that they accept. Build pipelines post each project's dependencies, with their
SPDX license expressions. For each one, it chooses the fewest licenses that satisfy both the expression
and the organization's policy, or says what rules out each alternative. That result is a *finding*.
Reviewers can filter the findings, override them, record a package's real license and download audit
sheets for counsel. It speaks JSON over HTTP, and keeps its data in Postgres.

## Trying it
You need Stet and Postgres 14 or later, and the example also uses `curl` and `python3`. Start the server
from this folder, and leave it running. It makes its own development database, and prints `ready 8080`.

    stet run

Then run this in a second terminal, in `sh` or `bash`. It creates an organization with a policy and a
project, posts two dependencies, and reads the results. An organization's name can be taken only once, so
change `acme` to run it again.

    url=http://127.0.0.1:8080
    field() { python3 -c "import json, sys; print(json.load(sys.stdin)['$1'])"; }
    send() { route=$1 body=$2; shift 2; curl -sS "$url$route" -H 'content-type: application/json' -d "$body" "$@"; echo; }

    token=$(send /organizations '{"organization": "acme", "name": "ann", "password": "a long passphrase"}' | field token)
    send /policy '{"licenses": ["MIT", "Zlib"],
      "pairs": [{"license": "GPL-2.0-only", "exception": "Classpath-exception-2.0"}]}' -X PUT --oauth2-bearer $token
    project=$(send /projects '{"name": "web"}' --oauth2-bearer $token | field id)
    key=$(send /projects/$project/keys '{"label": "ci", "password": "a long passphrase"}' --oauth2-bearer $token | field key)

    send /pipeline/dependencies '{"dependencies": [
      {"package": "a", "version": "1.2.0", "expression": "(Zlib OR MIT) AND (MIT OR ISC)"},
      {"package": "b", "version": "0.3.1", "expression": "GPL-2.0-only OR MIT WITH X"}]}' --oauth2-bearer $key
    curl -sS "$url/findings?status=unsatisfiable" --oauth2-bearer $token; echo
    curl -sS "$url/audit-sheet?project=web" --oauth2-bearer $token

That chooses MIT alone for a. The post's reply has `"noncompliant":1`, which a build can fail on, and
b's finding has:

    "alternatives": [
      {"alternative": "GPL-2.0-only", "ruled_out_by": [{"license": "GPL-2.0-only"}]},
      {"alternative": "MIT WITH X", "ruled_out_by": [{"license": "MIT", "exception": "X"}]}]

## Routes
Send a session's token or a project's key as a bearer token. An admin may do all that a reviewer may,
and a reviewer all that a viewer may. A list has `items` and `next`, and takes `limit` and `after`.

| Who | Route | Body, or what it does |
|-|-|-|
| anyone | `POST /organizations`, `POST /login` | `organization`, `name`, `password`. Returns `token` |
| anyone | `POST /join` | An invitation's `code`, and a new `password` |
| viewer | `GET /me`, `POST /logout`, `POST /password` | The last takes `old_password`, `new_password` |
| viewer | `GET /staff`, `/projects`, `/policy`, `/policy/:version` | |
| viewer | `GET /findings`, `/findings/:id`, `/audit-sheet` | The sheet is CSV |
| viewer | `GET /overrides`, `/conclusions` | Every one, newest first, even those that have ended |
| viewer | `GET`, `POST /filters`, `DELETE /filters/:id` | `name`, `filter`. Each person has their own |
| reviewer | `POST`, `DELETE /findings/:id/override` | `decision` (`accepted` or `rejected`), `reason`, and the finding's `concluded` if it has one |
| reviewer | `POST /conclusions`, `DELETE /conclusions/:id` | `package`, an optional `version`, `declared`, `concluded`, `reason` |
| admin | `PUT /policy` | `licenses`, `pairs`, and an optional `avoid`. Queues a re-check |
| admin | `POST /staff` | `name`, `role`. Returns a `code` to hand over |
| admin | `PUT`, `DELETE /staff/:id` | `role` |
| admin | `POST /projects` | `name` |
| admin | `GET`, `POST /projects/:id/keys`, `DELETE /projects/:id/keys/:key_id` | `label`, and the admin's `password`. Returns `key`, once |
| key | `POST /pipeline/dependencies` | Replaces the project's list, and returns its totals |
| key | `GET /pipeline`, `/pipeline/findings` | Its own project, and that project's findings |

`/findings`, `/pipeline/findings`, `/audit-sheet`, `/overrides` and `/conclusions` answer 400 to a
parameter that's empty or that they don't take, and name it. A sheet takes no `limit` or `after`, a
pipeline no `filter_id`, and the last two only `limit` and `after`. Other routes ignore a parameter that
they don't take.

The sections below have the main rules, and NOTES.md has the finer ones.

## Policies and findings
A policy lists the `licenses` that you allow, and the `pairs` of a license and an exception. Editing it
queues a re-check of every stored dependency, and a finding has `is_stale` while it waits for that.

A finding's `status` is `allowed`, `unsatisfiable` or `invalid`, which means that its expression can't be
read. Unless it has an override, it `is_compliant` just when it's allowed.

## Avoiding licenses
A policy's `avoid` lists licenses that you'd rather not take on, and allows and forbids nothing. Of the
smallest sets, the service chooses one with the fewest avoided licenses, in posts, re-checks and concluded
expressions alike. With `"avoid": ["GPL-3.0-only"]`, `GPL-3.0-only OR MIT` chooses MIT, if that's allowed.
It never takes on more licenses in order to avoid one, so `GPL-3.0-only OR (MIT AND Zlib)` still chooses
the GPL, if that's allowed.

An entry covers its license in any case, with or without an exception, so `A AND A WITH X` has two avoided
licenses if A is listed. It needn't be a license that you allow.

## Overrides
A reviewer can accept or reject a finding, whatever the policy says. That decides its `is_compliant`, and
leaves its `status` alone. An override outlasts edits of the policy.

- An acceptance covers only what its reviewer saw: one project, package, version and expression, letter
  for letter. It's set aside while the finding's concluded expression, or its lack of one, differs from
  what they saw.
- A rejection covers that version of the package in its project, whatever is posted or concluded. It beats
  any acceptance, and is never set aside.
- A new override gets 409 unless it has the finding's `concluded`, or neither has one.

An override stays current after its dependency leaves the project's list, and applies again if that
returns. **It can't be withdrawn while no finding that it covers is in the list.**

## Conclusions
A conclusion records a package's real license, for stored and later dependencies in all of your projects.
`declared` is the expression as it's posted, or `""` for none. Without a `version`, it covers every version.

    send /conclusions '{"package": "c", "declared": "MIT License", "concluded": "MIT",
      "reason": "Read its LICENSE."}' --oauth2-bearer $token

Each finding that it covers keeps its `id` and `expression`, and gains `concluded`, `conclusion_reason`,
`concluded_by` and `concluded_at`, which are the sheet's last four columns. Its status, choice,
explanation and licenses then come from `concluded`.

A posted expression matches `declared` if they're equal, ignoring the case of A to Z, and any spaces and
parentheses at the start or the end. So `MIT` matches `mit`, `(MIT)` and even `(MIT`. Any other difference
escapes the conclusion, even if it means the same: `MIT OR Zlib` doesn't match `Zlib OR MIT`,
`(MIT) OR (Zlib)`, or itself with a second space inside or a tab or a newline at the end. Packages and
versions match letter for letter, and every text is shown as it was given. **A conclusion for a mistyped
package gets 201, and covers nothing,** so look at the findings afterward.

A new conclusion ends each current one that has its package and version (or none), and a matching
`declared`. One with a version beats one without. If an earlier build left several that tie, the newest
wins, and the findings that it stored follow these rules by their next post or re-check.

## Filters
Findings and sheets are narrowed by `project` (a name), `license`, `status`, `filter_id` (a saved
filter) and `filter`, as in `license.id starts_with "GPL" and not is_compliant`. A filter can name
`id`, `project`, `package`, `version`, `expression`, `concluded` (null if there's none), `license.id`,
`status`, `override`, `is_compliant`, `is_stale` and `is_smallest`.

A test of `license.id` passes if any of a finding's licenses does. **So `license.id != "X"` finds
`X AND MIT`,** as `license.id not in ("X")` does. To leave X out, write `not license.id = "X"`.

A filter gets 400, which names the value, if it uses `=`, `!=` or `in` to compare a field with a text
that it can never be. `status` is exactly `allowed`, `unsatisfiable` or `invalid`, `override` is exactly
`accepted` or `rejected`, and a license's `id` is one identifier. A project, a package, an expression or
a well-formed license that you don't have just finds nothing.

`license.any(…)` tests each of a finding's licenses, as in `license.any(^license.any(id != ^id))`, where
`^` steps out of one. It may be nested at most 2 deep, and anything deeper gets 400. Each `license.id`
counts as one, so `license.id != license.id` is 2 deep. A filter may have 50 in all, within its 4,096
bytes, and more get 400. `license.id in (…)` counts once, however long its list is.

`POST /filters` refuses the same filters. One that was saved before a rule came in gets its 400 when
it's used, and can still be listed and deleted.

## Audit sheets
A sheet is a CSV file with a row for each finding. A cell that a spreadsheet would run or change, such as
version 1.10, begins with `'`. **The sheet may put `'` at the start of a line inside a cell too,** so a
reason's line `- internal only` reaches counsel as `'- internal only`. The finding keeps the text as it
was given.

## Deploying it
`stet release` builds the server into out/. It reads DATABASE_URL, HOST, PORT, and HOSTS (the names that it
answers to). Any number of copies can share a database. Each opens up to 16 connections, of which one
organization can use 10, so don't set SQL_POOL any lower.

Early builds let a new spelling get round a rejection or a conclusion, so they won't start on a database
that this one has opened. Stop any that's still running.

## Limits
- Anyone may create an organization, within a rate limit for each address, and there are no quotas on
  what it stores. Each gets its own share of the database, so two that run slow filters can hold up
  everyone's sheets. One organization's hard expressions can also slow another's re-check. Beside 1,000
  of the hardest, a re-check of 20,000 findings took 39 s, up from under 2 s.
- Pages of findings slow down as an organization's current overrides pile up, including those whose
  dependencies have gone. Paging through 50,000 findings took 3 s with none, and 57 s with 25,000.
- Finding the fewest licenses is NP-hard, so the search has a budget. When it gives up, the choice is
  still allowed and has nothing to drop, and says `"is_smallest": false`. A contrived expression of 535
  bytes gets 24 licenses where 12 would do.
- That choice ignores `avoid` too, so it may have more avoided licenses than it needs, even in an easy
  part of the expression. The budget is 1,000 steps for each time that the expression names a license,
  and a step is one look at a license under an AND. It runs out on expressions that repeat many licenses
  across an AND, and `avoid` makes no difference to which. The filter `is_smallest = false` finds them.
- A filter that matches little reads all of the organization's findings, at 1 to 3 s a million, if they
  have about two licenses each. That includes a list of 50 `license.id` with `=` or `starts_with`, joined
  by `or`, or each negated and joined by `and`. These are slower, and a page gets 504 after 30 s:
  - Such a list with `contains`, or `like "%…"`, takes about 4 s a million.
  - Each `license.id` or `license.any` that isn't in such a list adds up to 0.5 s a million. So 50 of
    `(license.id = … and version = …)` take over 20 s a million. Write those as
    `license.any(id = … and ^version = …)`, which can be listed.
  - Each search of another field's text, as by `contains`, adds about 0.1 s a million.
  - A `license.any` inside another tries every pair of a finding's licenses. For a finding that mentions
    900, one takes 0.1 s, and 25 take half a second.
- A sheet is built in 1 GiB of memory. Past that it gets 507, and has to be narrowed. 1.2 million
  ordinary findings fit, but 1,000 with the longest explanations don't.
- An organization's posts take turns. One that takes over 30 s, counting its wait, gets 503, changes
  nothing and has to be sent again. If 24 new lists of 50,000 come at once, about 16 do.
- Recording or ending a conclusion may read all of the organization's findings, at about 0.5 s a million,
  and rewrites those that it changes, at about 2 s for 50,000. It too gets 503 after 30 s and changes
  nothing, as it does if it gives 50,000 findings an expression of 8 KB. Findings that go back to a
  spelling other than `declared` are assessed one by one, which takes a little longer than posting them.
- A post assesses the concluded expression of each new dependency. So it takes as long as if the list
  had those expressions, and one that would come to hundreds of megabytes fails whole, with 500.

NOTES.md has the limits on the size of a list and a policy, and on calls at once.

## What's proved, and what's tested
### Proved
For every policy, and every expression once it has been read:
- The chosen licenses make the expression true, each is allowed, and none can be dropped.
- If a choice says `is_smallest`, no smaller allowed set would do, and none of the same size that would
  do has fewer avoided licenses.
- A license is avoided exactly when `avoid` lists it, ignoring case and any exception. That changes
  nothing about what's allowed, and so nothing about an expression's status.
- A license with an exception is allowed exactly when that pair is listed, and a bare license exactly
  when it's listed, ignoring case.
- An expression is called unsatisfiable exactly when no set of allowed licenses and pairs satisfies it.
- An explanation names each complete way to meet the expression, and nothing else. If those ways times
  its licenses come to over 1,024, it names each branch of the outermost OR instead, or the whole
  expression if there's no such OR. Either way, the alternatives together mean the same as the expression.
- Each alternative is blamed on at least one license or pair, and allowing all that are blamed would be
  enough. They're exactly its licenses and pairs that aren't allowed, apart from any that come only
  inside an OR which the policy already satisfies.
- The result that's handed over to be saved has that same status, choice and explanation, and lists
  exactly the licenses that the expression mentions. It's `invalid` exactly when the text can't be read.

For posts, re-checks and conclusions:
- Each dependency that a post or a re-check saves is judged by its concluded expression, or else by its
  posted one, under the version of the policy that it names. That they save every dependency that needs
  it is only tested.
- A post and a re-check take a lock before they read the policy and the conclusions. A post also checks
  its key after that, and fails if the key is refused.
- Of the dependencies that a post, or a batch of a re-check, saves, those with the same package and
  version get the same conclusion if their expressions match. Which texts match is only tested.
- A conclusion is only recorded if its expression can be read, and that expression is judged under the
  policy before the call succeeds.
- Ending a conclusion also judges an expression before it succeeds. That it's the right one to fall back
  on is only tested, as is which conclusion covers which dependency, apart from the database's check below.
- Each edit of the policy queues a re-check. That works in batches, and only finishes after it has saved
  one that wasn't full. That it's started, and tried again after a failure, is only tested.

The proofs stop at the parser and at SQL. They don't say that text is read or written correctly, or
which rows a statement reads, locks or changes. SQL also works out `is_compliant` and a post's totals, so
the `noncompliant` count that a build fails on is only tested.

### Checked by the database at each write
- A policy's versions come in order, and none is changed or deleted.
- A dependency is saved only under its organization's latest policy, and its row never changes its
  id, project, package, version or expression.
- An override has a reason, names someone who was then a reviewer or an admin of its organization, and
  has the fingerprint of the package, version and expression that it records. A dependency has at
  most one current override. It can be ended once, and is never changed otherwise or deleted.
- The same goes for a conclusion, and there's at most one current for a package, a version (or none) and
  the very same declared text.
- A dependency is saved with a concluded expression only if that's from a current conclusion of its
  organization, which names its package, its version or none, and an expression that matches its own.

### Only tested
**Expressions and choices.** Reading an expression, and writing a verdict as text, JSON or CSV, are only
tested. Random expressions in mixed case are compared with a model that tries every subset, and malformed
ones with a second reader. Tests also check that one license in two spellings counts once, that ordinary
expressions get `is_smallest` even if they're long, that ties always go the same way, and that `avoid`
changes neither an explanation nor `is_smallest`.

**Posts and re-checks.** Tests check that each picks every dependency that needs it, and that a finding
shows what was saved and whether it's stale. Whatever characters an entry has, its list has to be saved
whole, or refused with the field's name. Random posts, edits, overrides, conclusions and crashes are
compared with a model, and other tests add lost replies and races.

**Overrides and conclusions.** The same model checks that each applies to just what it covers, and that no
post or conclusion lifts a rejection. Other tests check which conclusions a new one ends, and that the
rules reach what earlier builds stored. An override, a conclusion, a policy's version or a post has to be
dated when it's made, even if it had to wait.

**Filters and parameters.** Random filters are compared with a model. Each has to find exactly the caller's
findings that match it, or be refused if it asks for a value that can't exist. Each parameter of a sheet,
or of a list of findings, overrides or conclusions, has to narrow the reply or be refused by name.

**Access.** Tests check sign-in, roles, and that nobody can change another organization's data. A removal
has to succeed exactly when what it names was there, and to cut off a key or a person even while they keep
writing. No reply may depend on another organization's data, or a key's on another project's. For that,
scenes are played with and without the data, and outsiders must get the same bytes from every route. That
leaves out `POST /join`, since an invitation works for whoever holds it, and how long a reply takes.

**Speed.** Scripts check these on the built server:
- The largest policy, `avoid` and lists all work. Posting 50,000 dependencies takes about 3 s.
- Posts and re-checks take about as long with 2,000 conclusions as with none. They and conclusions take
  about as long however large Postgres takes the tables to be. Beside 9 million other findings, a post of
  50,000 and its re-check each take under 10 s.
- Each page and sheet comes in under 2 s for 20,000 dependencies with thousands of projects or overrides,
  whether or not Postgres has statistics for them. So do the first page and the sheet of 50,000 with 2,000
  conclusions.
- A filter that lists 50 licenses costs only a few times what `in` does, whatever its comparisons. With
  `=` or `starts_with`, it takes under 5 s on 500,000 findings. One that's nested too deeply is refused in
  under 2 s.
- An organization is served in under 2 s while another sends crowds of writes, slow filters or stalled
  uploads. Several busy organizations together can still hold up the rest.

### Running the checks
`stet prove --thorough` proves the claims, and `stet test --thorough --scripts` runs the tests and the
scripts in test/, which need `psql`. That leaves out the scripts in slow/, which have the largest databases.
After `stet build`, run one by:

    DATA=$(mktemp -d) PROGRAM=tmp/main PORT=8081 URL=http://127.0.0.1:8081 kit/bin/with-database slow/banned_licenses.py
