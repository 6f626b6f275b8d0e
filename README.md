# cheesemake

A Stet package that drives a cheese recipe's steps from the clock and the curd's pH. SPEC.md says what it's for, and NOTES.md has its rules.
