# Liquid Helium Orders

An HTTP service on Postgres for a cryogenics lab. SPEC.md says what it's for.
