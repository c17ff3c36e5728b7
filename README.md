# Permit Conditions Sheet

An HTTP service that keeps the oversize-load permits that a permitting office posts. SPEC.md says what it's for.
