# Service in Both Languages

An HTTP service on Postgres that tests whether Welsh and English speakers wait equally long for a
council's replies. SPEC.md has the brief, and NOTES.md the rules.
