# Release notice service

An HTTP service on Postgres for a county records office. SPEC.md describes it.
