# Parish reorganization and stipends

An HTTP service on Postgres for a diocese's stipend office. SPEC.md says what it's for.
