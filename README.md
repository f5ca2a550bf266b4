# frontier

A parallel breadth-first search, as a Stet package. SPEC.md says what it's for, and NOTES.md has its rules.
