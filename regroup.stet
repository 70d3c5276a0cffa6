// Regroups a flat list of values into records with a known order of fields, and recovers its place
// after missing, repeated or stray values.

pub module

part field, penalty, search

pub data Reading {
  // Where each value went.
  places: List<Place>,
  penalty: Penalty,
}

// Returns the reading of the whole list that has the lowest penalty.
pub fn read<Name, Value: Equal>(
  values: [Value],
  fields: [Field<Name, Value>],
  costs: Costs = Costs {},
) -> Reading {
  Assignment { places, penalty } = cheapest_assignment(values, fields, costs)
  Reading { places, penalty }
}
