# Reviews

## 2027-01-07, of 5e0a781
One small bug, in speed. No wrong verdict, lost data, panic or leak turned up.

I tried these on the built server:
- Odd expressions, names, parameters and filters, every control character through a post, an override
  and a conclusion, and the largest policies, lists and expressions.
- 14,000 drawn posts, edits, conclusions, overrides and reads from eight callers, on two copies, of which
  one was killed eight times. Statuses, choices, conclusions, overrides and the sheet's count of compliant
  findings all agreed with a separate model that tries every subset.
- Keys and invitations after a new password, a demotion and a removal, and a key on staff's routes.
- A re-check of 450,000 findings (37 s), and one organization's calls beside another's hardest work.

### Bugs
1. **A filter with many `license.id` is up to 20 times slower than README.md says, and can time out.**
   - Input: ten projects each post 50,000 dependencies, which are in turn `MIT`, `MIT OR Apache-2.0` and
     `(MIT OR Apache-2.0) AND Unicode-3.0`. Then `GET /findings` with the filter
     `license.id = "L0" or … or license.id = "L49"`, as for a list of banned licenses.
   - Right answer: an empty page in about a second. A filter may have 50 of these, README.md gives "1 to
     3 s a million" for one that matches little, and rule 8 asks for prompt filters. The same list in
     `license.id in (…)` takes 0.9 s.
   - What it did: 28 s, and 47 s for the sheet. With `starts_with` in place of `=`, which `in` can't
     express, it got 504 after 30 s. Ten of them take 5.5 s, and 50 take 2.7 s on 50,000 findings.

### Gaps for the owner to decide
README.md or NOTES.md allows each of these, but it could hurt a user. The worst are first.
1. **A new spelling gets round a rejection.** Reject p 1 (`MIT`), and post it again as `mit`, `(MIT)` or
   `MIT ` with a space. It's compliant, and `noncompliant` goes from 1 to 0. So a new version of a
   scanner could drop rejections unnoticed. Should a rejection go by package and version alone?
2. **A stranger can hold up everyone's sheets.** Anyone may create two organizations, post 20 expressions
   of 900 licenses in each, and ask each for two sheets with test/neighbors.py's slow filter. A third
   organization's sheet of one row then took 119 s.
3. **`avoid` loses to size**, which is NOTES.md's open question. With the GPL avoided,
   `GPL-3.0-only OR (MIT AND Apache-2.0)` chooses the GPL, so counsel is told of copyleft that we didn't
   have to take on. That's what the ticket set out to stop.
4. **When the search gives up, even an obvious choice is missed.** Let T be the tangle at the end of
   src/verdict.tests, with every license allowed and the GPL avoided. `MIT OR (T)` chooses 66 licenses
   where MIT alone would do, and `(MIT OR GPL-3.0-only) AND T` chooses the GPL. Both say
   `"is_smallest": false`, but the sheet only warns of a smaller set, and not of an avoided license. For
   an AND of random choices among 30 licenses, it gave up on 0 in 100 with 20 choices, and 18 with 40.
5. **A conclusion with no version covers versions that nobody has read.** Conclude q, with no expression,
   as `MIT`, and a later q 99 with none is compliant at once.
6. **One organization's hard expressions slow another's work.** While 1,000 of test/largest.py's tangles
   were re-checked, another organization's re-check of 20,000 took 39 s, up from under 2 s. On a server
   with one core, posting those tangles took another's post of 20,000 from 1.3 s to 11 s. With four cores,
   no page, sheet or post was held up.
7. **Seven pairs of choices are explained as one alternative.** `(A0 OR B0) AND … AND (A6 OR B6)` is
   blamed on all 14 licenses, though SPEC.md has the report name each alternative.
8. **A conclusion can make a project's posts fail.** Once a package is concluded as an expression of
   8 KB, a list with 50,000 versions of it gets 500. The reply says that it "may have been done", though
   nothing is saved. No real list is likely to do this.

## 2027-01-07, of e3e4ad7
Two bugs, of which the first stops every organization's long posts once the database is large. No wrong
verdict, lost data, panic or leak turned up. The last review's bug and gaps still stand.

I looked where that review didn't, on the built server:
- A database of 9 million findings, 25,000 overrides in one organization, and a list of 50,000 replaced
  eight times over.
- An upgrade through the builds of 2e41ac2 and 8ea0896, with overrides, an invitation and a re-check under
  way, and four copies started at once on an empty database.
- The database's connections cut four times in one re-check, readers that hang up, and downloads that stall.
- Revoking a key while it sends the slowest posts. That took 24 s, and so did listing a project's keys
  while one sent the slowest filters.
- Every Unicode character in a conclusion, paging by the longest and oddest names, pages of the longest
  explanations, odd JSON, and filters at their limits of size and depth.

### Bugs
1. **Once all organizations together store about 9 million findings, nobody can post a long list.**
   - Input: four organizations allow MIT, and post 50,000 dependencies to each of about 45 projects. They
     are in turn `MIT`, `MIT OR Apache-2.0`, `(MIT OR Apache-2.0) AND Unicode-3.0` and `GPL-2.0 WITH X`.
     That takes under ten minutes, and anyone may do it. Then a new organization posts the same list,
     while the server is otherwise idle. This was on the development database, Postgres 15.
   - Right answer: 200 in about 3 s, as README.md says. A list may have 50,000 dependencies, rule 13 asks
     for prompt posts, and this organization has stored next to nothing.
   - What it did: 503 after 30 s, with nothing saved. It did the same when the list was sent again, after
     `vacuum analyze`, and after a restart of the server and the database. Shorter posts and re-checks
     slow down too, and pages don't.

     | Findings in all | Post of 5,000 | Post of 50,000 | Re-check |
     |-|-|-|-|
     | none | 0.2 s | 1.8 s | 2.5 s for 55,000 |
     | 2.7 million | 0.4 s | 5.1 s | 5.6 s for 55,000 |
     | 7.7 million | 0.5 s | 3.9 s | 5.0 s for 55,000 |
     | 9.0 million (3.3 GB) | 4.5 s | 503 | 4 to 8 s for 5,000 |

     It starts sooner when findings have long explanations. With under a million findings, many of them
     like that, a post of the list above took 4 to 6 s.
2. **A NUL in one expression has the whole list refused, and the reply doesn't say where it is.**
   - Input: post a 1 (`MIT`) and b 1 (`MIT\u0000`, as JSON writes it).
   - Right answer: 200, with a `allowed` and b `invalid`, as with `MIT\u0001`. NOTES.md says that a
     malformed expression is an `invalid` finding, and that the rest of its list is still saved.
   - What it did: 400, `a value is invalid`, with no `field`, and nothing saved. src/main.tests expects
     that 400, so it may be meant. If so, NOTES.md should say so, and the reply should name the entry, as
     it does for one that's too long.

### Gaps for the owner to decide
Each of these could hurt a user, though the documents don't rule it out. The worst are first.
1. **A new spelling gets round a stricter conclusion**, as it does a rejection. Conclude p, declared
   `MIT`, as `AGPL-3.0-only`, and post it as `(MIT)`. `noncompliant` goes from 1 to 0. A conclusion for a
   mistyped package also gets 201, and the reply doesn't say that it covers nothing.
2. **A finding can return to just what was rejected, and be compliant.** Reject p (`MIT`), conclude it as
   `Zlib`, accept that, and end the conclusion. With both allowed, it's `MIT` again and compliant. The
   acceptance replaced the rejection, and was then set aside.
3. **An acceptance outlasts a ban.** Accept an `SSPL-1.0` finding while the policy allows it, and then take
   that license out. The next post has `"unsatisfiable":1` and `"noncompliant":0`, so the build passes.
4. **A mistaken acceptance can't be withdrawn while its dependency is out of the list.** That gets 404,
   and `/overrides` still shows it as current. It applies again as soon as the dependency returns.
5. **`license.id != "GPL-2.0"` finds `GPL-2.0 AND MIT`**, and so does `not in`, since MIT isn't the GPL.
   A reviewer who wants all that's free of it needs `not license.id = "GPL-2.0"`, and README.md doesn't
   warn of that.
6. **The sheet puts ' inside cells too**, where NOTES.md has it only at the start. A reason whose lines
   begin `- internal only` reaches counsel as `'- internal only`.
7. **Each page of findings slows with all of its organization's current overrides.** Paging through 50,000
   findings took 3 s with none, 14 s with 5,000 and 57 s with 25,000. An override stays current after its
   dependency has gone, so they pile up.
