// Regroups a flat list of values into records with a known order of fields, and recovers its place
// after missing, repeated or stray values.

pub module

part damage, field, penalty, reading, rules, search, proofs/choices, proofs/least

// Returns the reading of the whole list that has the lowest penalty. There always is one, since any
// value can be skipped. Each field's test is called once on each value.
pub fn read<Name: Copy, Value: Copy + Equal>(
  values: [Value],
  fields: [Field<Name, Value>],
  costs: Costs = Costs {},
) -> Reading<Name, Value> {
  claim is_allowed(values, fields, result.places)
  claim are_records_of(values, fields, result.places, result.records)
  claim are_skipped_by(values, result.places, result.skipped)
  claim result.penalty.score() == score_of(values, fields, costs, result.places)
  claim every other: List<Place> {
    if is_allowed(values, fields, other) {
      result.penalty.score().is_at_most(score_of(values, fields, costs, other))
    }
  }

  Assignment { places, penalty } = cheapest_assignment(values, fields, costs)
  Reading {
    records: gather_records(values, fields, places),
    skipped: gather_skipped(values, places),
    damage: find_damage(values, fields, places),
    places,
    penalty,
  }
}
