# coilcheck

Checks the circuits of a cooling coil. SPEC.md says what it's for.
