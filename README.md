# Finding a Thesis Adviser

A relay that runs rounds of short interviews between students and faculty, and then makes a stable match from their private rankings. SPEC.md describes it.
