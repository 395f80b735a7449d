# Notes

## Open questions about the spec
- **Does "smallest" mean the fewest licenses?** It's taken to, which is more than "none can be
  dropped". Finding the fewest is NP-hard, so the search has a budget. An expression that outruns it
  still gets an allowed set from which nothing can be dropped, marked `"is_smallest": false`.
- **What is an "alternative"?** It's taken to be one complete way to meet the expression, so
  `(A OR B) AND C` has two. There can be billions, so a large expression is explained by the
  branches of its outermost OR instead, each with the licenses that rule out the choices inside it.
- **Who may create an organization?** Anyone who can reach the service, within a limit for each
  address. Its other staff join only by invitation.

## Rules that must always hold
1. The licenses chosen for a dependency are enough to use it, and our policy allows each of them.
2. We take on no more licenses than we have to: none can be dropped, and no smaller set would do.
3. A license with an exception is allowed only if we allowed that exact pair.
4. A dependency is called unsatisfiable exactly when nothing that we allow would do, and we're told
   what ruled out each alternative.
5. After we edit the policy, every stored dependency is checked against it, and until then its
   finding says that it's stale.
6. An override covers only what its reviewer saw, and who recorded it and why is never lost.
7. Nobody outside our organization sees or changes our data, and a project's credential reaches only
   that project.
