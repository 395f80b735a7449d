# License Expression Auditor

An HTTP service on Postgres that checks each dependency's license expression against an
organization's policy. SPEC.md describes it.
