// Regroups a flat list of values into records with a known order of fields, and recovers its place
// after missing, repeated or stray values.

pub module

part field, penalty
