# Notes

## Rules that must always hold
1. The licenses chosen for a dependency are enough to use it, and our policy allows each of them.
2. We take on no more licenses than we have to: none can be dropped, and no smaller set would do
   unless the finding says `"is_smallest": false`.
3. A license with an exception is allowed only if we allowed that exact pair.
4. A dependency is called unsatisfiable exactly when nothing that we allow would do, and we're told
   what ruled out each alternative.
5. After we edit the policy, every stored dependency is checked against it, and until then its
   finding says that it's stale.
6. An acceptance covers only what its reviewer saw. A rejection covers just that version of the package
   in its project, which stays noncompliant whatever is posted or concluded, until a reviewer withdraws
   or replaces the rejection.
7. A conclusion covers only what it names, and expressions that match, by README.md's rule for
   `declared`, get the same conclusion for the same package and version.
8. Who recorded an override or a conclusion, and why, is never lost.
9. A finding is always judged by exactly the expression that it shows: its concluded one, or else its
   posted one. No order of posts, conclusions, policy edits and crashes changes that.
10. `avoid` never changes a finding's status, explanation or compliance.
11. Nobody outside our organization sees or changes our data, and our conclusions apply to nobody
    else's. A project's credential reaches only that project.
12. A filter gives exactly our own findings that match it. A list of findings, overrides or conclusions,
    or a sheet, is narrowed by all that we asked for, or we're told what's wrong with our request.
13. Our posts, re-checks, lists, filters and sheets are prompt, even with thousands of conclusions, and
    however much other organizations have stored. Filters and sheets stay so however new our organization
    or project is, and whatever any one other organization is doing.

## Other rules
These are the ones that neither SPEC.md nor README.md gives.

### Expressions and policies
- WITH binds tightest, then AND, then OR. Operators and identifiers ignore case.
- Identifiers aren't checked against SPDX's list, and none stands for another. So `GPL-2.0+`,
  `GPL-2.0-or-later` and `NOASSERTION` are each allowed only if the policy lists them.
- A license with an exception counts as one license, and isn't the same one as the bare license.
- The same expression and policy always get the same choice. For a plain `A OR B`, a tie goes to A.
- A new organization's policy allows nothing. Each edit replaces the whole policy, and the last wins.
  One that leaves out `avoid` empties it. A policy may be 1 MiB.

### Posts
- An expression that's missing, malformed or nested over 100 deep is an `invalid` finding, and the
  rest of its list is still saved.
- A posted expression is taken to have U+FFFD in place of each NUL, which so counts for three bytes. A
  NUL in a package or a version gets 400, with a `field` that names it.
- A list may have 50,000 dependencies in 8 MiB, with 8,192 bytes in an expression, 1,024 in a
  package's name and 256 in a version. Past any of those it's refused whole.
- Identical entries in a list count once. A package that's listed with two expressions has two findings.
- A finding keeps its id for as long as it's posted unchanged, and no later finding gets that id.

### Overrides and conclusions
- A finding shows the newest rejection that covers it.
- A new override of a finding, or a withdrawal, ends its last one, even one that's set aside or beaten,
  and every rejection that covers it. So that lifts the rejection from the version's other findings too.
- A conclusion's `version` of `""` is a version, as it is in a post.
- Ending a conclusion doesn't bring back those that it replaced.
- By the time that recording or ending a conclusion is answered, every finding whose conclusion changed
  has been judged again under the latest policy.
- A conclusion's package, version and expressions have a post's limits, and its reason an override's,
  which is 4,000 characters.

### Filters
- The `license` filter finds every finding whose concluded expression, or else its posted one, mentions
  the license, chosen or not, and with or without an exception. It takes one identifier, and anything
  else gets 400. In a URL, + is `%2B`.
- A request's `filter` and its saved filter may each have 50 `license.any`, and its `license` parameter
  isn't counted.

### Organizations, staff and keys
- An organization's name is public, since it can be taken only once. Who works there isn't.
- An organization's founder is its first admin, and its other staff join only by invitation.
- An invitation works once, for a week, and only while whoever sent it is an admin.
- Admins can't change their own role or remove themselves, so an organization always has one.
- No mail is sent. Someone who forgets their password is removed and invited again, so keep two admins.
- Projects aren't deleted. To retire one, post an empty list and revoke its keys.
- A project's key works until it's revoked, even if the admin who made it has left. It's revoked by its
  `id`, and anything that isn't one of that project's keys gets 404.

### Every route
- A server runs up to two posts, two other writes, three reads and two sheets at once for each
  organization. The rest wait for up to 30 s, and then get 503 and change nothing.
- An id doesn't tell how many rows there are. A project's is random, and a finding's, an override's, a
  conclusion's or a saved filter's rises with the time and is unique within its organization. They're
  all below 2^53.
- The idempotency-key header is ignored.
