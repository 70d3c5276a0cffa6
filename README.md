# regroup
Regroups a flat list of values into records with a known order of fields. SPEC.md describes it.
