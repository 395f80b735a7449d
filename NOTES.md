# Notes

## Rules that must always hold
1. The licenses chosen for a dependency are enough to use it, and our policy allows each of them.
2. We take on no more licenses than we have to: none can be dropped, and no smaller set would do
   unless the finding says `"is_smallest": false`.
3. A license with an exception is allowed only if we allowed that exact pair.
4. A dependency is called unsatisfiable exactly when nothing that we allow would do, and we're told
   what ruled out each alternative.
5. After we edit the policy, every stored dependency is checked against it, and until then its
   finding says that it's stale.
6. An acceptance covers only what its reviewer saw. A rejection covers just that version of the package
   in its project, which stays noncompliant whatever is posted or concluded, until a reviewer withdraws
   or replaces the rejection.
7. A conclusion covers only what it names, and expressions that match, by README.md's rule for
   `declared`, get the same conclusion for the same package and version.
8. Who recorded an override or a conclusion, and why, is never lost.
9. A finding is always judged by exactly the expression that it shows: its concluded one, or else its
   posted one. No order of posts, conclusions, policy edits and crashes changes that.
10. `avoid` never changes a finding's status, explanation or compliance.
11. Nobody outside our organization sees or changes our data, and our conclusions apply to nobody
    else's. A project's credential reaches only that project.
12. A filter gives exactly our own findings that match it. A list of findings, overrides or conclusions,
    or a sheet, is narrowed by all that we asked for, or we're told what's wrong with our request.
13. Our posts, re-checks, lists, filters and sheets are prompt, even with thousands of conclusions, and
    however much other organizations have stored. Filters and sheets stay so however new our organization
    or project is, and whatever any one other organization is doing.

## Other rules
- Smallest means fewest.
- WITH binds tightest, then AND, then OR. Operators and identifiers ignore case.
- Identifiers aren't checked against SPDX's list, and none stands for another. So `GPL-2.0+`,
  `GPL-2.0-or-later` and `NOASSERTION` are each allowed only if the policy lists them.
- A license with an exception counts as one license, and isn't the same one as the bare license.
- Of the smallest sets, we choose one with the fewest avoided licenses, unless the finding says
  `"is_smallest": false`. That goes for posts, re-checks and concluded expressions alike. We never take
  on more licenses in order to avoid one.
- An entry of `avoid` covers that license in any case, with or without an exception. So `A AND A WITH X`
  has two avoided licenses if A is listed. It needn't be a license that we allow.
- The same expression and policy always get the same choice. For a plain `A OR B`, a tie goes to A.
- An alternative is one complete way to meet the expression, so `(A OR B) AND C` has two. An
  expression is multiplied out if its alternatives times its licenses come to at most 1,024. A larger
  one is explained by the branches of its outermost OR, each with what rules out the choices inside it.
- An expression that's missing, malformed or nested over 100 deep is an `invalid` finding, and the
  rest of its list is still saved.
- A posted expression is taken to have U+FFFD in place of each NUL, which so counts for three bytes. A
  NUL in a package or a version gets 400, with a `field` that names it.
- A list may have 50,000 dependencies in 8 MiB, with 8,192 bytes in an expression, 1,024 in a
  package's name and 256 in a version. Past any of those it's refused whole. A policy may be 1 MiB.
- A server runs up to two posts, two other writes, three reads and two sheets at once for each
  organization. The rest wait for up to 30 s, and then get 503 and change nothing.
- Identical entries in a list count once. A package that's listed with two expressions has two findings.
- A finding keeps its id for as long as it's posted unchanged, and no later finding gets that id.
- An id doesn't tell how many rows there are. A project's is random, and a finding's, an override's, a
  conclusion's or a saved filter's rises with the time and is unique within its organization. They're
  all below 2^53.
- An organization's name is public, since it can be taken only once. Who works there isn't.
- An organization's founder is its first admin, and its other staff join only by invitation.
- A new organization's policy allows nothing. Each edit replaces the whole policy, and the last wins.
  One that leaves out `avoid` empties it.
- The `license` filter finds every finding whose concluded expression, or else its posted one, mentions
  the license, chosen or not, and with or without an exception. It takes one identifier, and anything
  else gets 400. In a URL, + is `%2B`.
- On findings, sheets, overrides and conclusions, an empty parameter gets 400 and is named.
- A filter may have 50 `license.any` in all, counting each `license.id`. A request's `filter` and its
  saved filter may each have 50, and its `license` parameter isn't counted.
- A conclusion applies in all our projects, to stored and later dependencies whose package matches
  it letter for letter, as its version does if it gives one, and whose posted expression matches `declared`
  by README.md's rule. One with a version beats one without. A `version` of `""` is a version, as it is
  in a post.
- Ending a conclusion doesn't bring back those that it replaced.
- By the time that recording or ending a conclusion is answered, every finding whose conclusion changed
  has been judged again under the latest policy.
- A conclusion's package, version and expressions have a post's limits, and its reason an override's,
  which is 4,000 characters.
- An acceptance is for one project, package, version and expression, letter for letter, and a rejection
  for one project, package and version. Each applies again if those return, and outlasts policy edits.
- A rejection beats any acceptance, and a finding shows the newest rejection that covers it.
- An acceptance applies only while its finding has the concluded expression that its reviewer saw, or
  still has none. Otherwise it's set aside until that returns. A rejection is never set aside, however
  old it is, and applies until it's withdrawn or replaced.
- A new override of a finding, or a withdrawal, ends its last one, even one that's set aside or beaten,
  and every rejection that covers it. So that lifts the rejection from the version's other findings too.
- Projects aren't deleted. To retire one, post an empty list and revoke its keys.
- A project's key works until it's revoked, even if the admin who made it has left. It's revoked by its
  `id`, and anything that isn't one of that project's keys gets 404.
- An invitation works once, for a week, and only while whoever sent it is an admin.
- Admins can't change their own role or remove themselves, so an organization always has one.
- No mail is sent. Someone who forgets their password is removed and invited again, so keep two admins.
- In an audit sheet, a cell that a spreadsheet would run or change, such as version 1.10, begins with '.
- The idempotency-key header is ignored.
