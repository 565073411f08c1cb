# Valve Procedure Editor
A full-screen editor for water main shutdown instructions. SPEC.md says what it's for.
