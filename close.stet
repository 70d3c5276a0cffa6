// What `assess` has to say, in the terms that its claims use. None of this is compiled.

part of regroup

// An allowed reading's damage times the list's weight, plus its doubt.
pub spec fn total_of<Name, Value: Equal>(
  values: [Value],
  fields: [Field<Name, Value>],
  costs: Costs,
  places: [Place],
) -> Int {
  score_of(values, fields, costs, places).total(weight_of(values, fields))
}

pub spec fn has_lowest_total<Name, Value: Equal>(
  values: [Value],
  fields: [Field<Name, Value>],
  costs: Costs,
  places: [Place],
) -> Bool {
  every other: List<Place> {
    if is_allowed(values, fields, other) {
      total_of(values, fields, costs, places) <= total_of(values, fields, costs, other)
    }
  }
}

// Whether a reading wins if clean ones have no privilege: by total, then damage, then its places.
pub spec fn is_first_by_total<Name, Value: Equal>(
  values: [Value],
  fields: [Field<Name, Value>],
  costs: Costs,
  places: [Place],
) -> Bool {
  score = score_of(values, fields, costs, places)
  is_allowed(values, fields, places) and every other: List<Place> {
    if is_allowed(values, fields, other) {
      rival = score_of(values, fields, costs, other)
      score.weighs_at_most(rival, weight_of(values, fields))
        and (rival != score or wins_tie(places, other))
    }
  }
}
