# Reviews

## 2027-01-07, of 5e0a781
One small bug, in speed. No wrong verdict, lost data, panic or leak turned up.

I tried these on the built server:
- Odd expressions, names, parameters and filters, every control character through a post, an override
  and a conclusion, and the largest policies, lists and expressions.
- 14,000 drawn posts, edits, conclusions, overrides and reads from eight callers, on two copies, of which
  one was killed eight times. Statuses, choices, conclusions, overrides and the sheet's count of compliant
  findings all agreed with a separate model that tries every subset.
- Keys and invitations after a new password, a demotion and a removal, and a key on staff's routes.
- A re-check of 450,000 findings (37 s), and one organization's calls beside another's hardest work.

### Bugs
1. **A filter with many `license.id` is up to 20 times slower than README.md says, and can time out.**
   - Input: ten projects each post 50,000 dependencies, which are in turn `MIT`, `MIT OR Apache-2.0` and
     `(MIT OR Apache-2.0) AND Unicode-3.0`. Then `GET /findings` with the filter
     `license.id = "L0" or … or license.id = "L49"`, as for a list of banned licenses.
   - Right answer: an empty page in about a second. A filter may have 50 of these, README.md gives "1 to
     3 s a million" for one that matches little, and rule 8 asks for prompt filters. The same list in
     `license.id in (…)` takes 0.9 s.
   - What it did: 28 s, and 47 s for the sheet. With `starts_with` in place of `=`, which `in` can't
     express, it got 504 after 30 s. Ten of them take 5.5 s, and 50 take 2.7 s on 50,000 findings.

### Gaps for the owner to decide
README.md or NOTES.md allows each of these, but it could hurt a user. The worst are first.
1. **A new spelling gets round a rejection.** Reject p 1 (`MIT`), and post it again as `mit`, `(MIT)` or
   `MIT ` with a space. It's compliant, and `noncompliant` goes from 1 to 0. So a new version of a
   scanner could drop rejections unnoticed. Should a rejection go by package and version alone?
2. **A stranger can hold up everyone's sheets.** Anyone may create two organizations, post 20 expressions
   of 900 licenses in each, and ask each for two sheets with test/neighbors.py's slow filter. A third
   organization's sheet of one row then took 119 s.
3. **`avoid` loses to size**, which is NOTES.md's open question. With the GPL avoided,
   `GPL-3.0-only OR (MIT AND Apache-2.0)` chooses the GPL, so counsel is told of copyleft that we didn't
   have to take on. That's what the ticket set out to stop.
4. **When the search gives up, even an obvious choice is missed.** Let T be the tangle at the end of
   src/verdict.tests, with every license allowed and the GPL avoided. `MIT OR (T)` chooses 66 licenses
   where MIT alone would do, and `(MIT OR GPL-3.0-only) AND T` chooses the GPL. Both say
   `"is_smallest": false`, but the sheet only warns of a smaller set, and not of an avoided license. For
   an AND of random choices among 30 licenses, it gave up on 0 in 100 with 20 choices, and 18 with 40.
5. **A conclusion with no version covers versions that nobody has read.** Conclude q, with no expression,
   as `MIT`, and a later q 99 with none is compliant at once.
6. **One organization's hard expressions slow another's work.** While 1,000 of test/largest.py's tangles
   were re-checked, another organization's re-check of 20,000 took 39 s, up from under 2 s. On a server
   with one core, posting those tangles took another's post of 20,000 from 1.3 s to 11 s. With four cores,
   no page, sheet or post was held up.
7. **Seven pairs of choices are explained as one alternative.** `(A0 OR B0) AND … AND (A6 OR B6)` is
   blamed on all 14 licenses, though SPEC.md has the report name each alternative.
8. **A conclusion can make a project's posts fail.** Once a package is concluded as an expression of
   8 KB, a list with 50,000 versions of it gets 500. The reply says that it "may have been done", though
   nothing is saved. No real list is likely to do this.
