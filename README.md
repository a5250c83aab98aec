# Room occupancy and exits
Checks a building's doors against everyone who passes through them on the way out. SPEC.md has the
brief, and NOTES.md the rules.
