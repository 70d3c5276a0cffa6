// What `assess` has to say, in the terms that its claims use. None of this is compiled.

part of regroup

// An allowed reading's damage times the list's weight, plus its doubt.
pub spec fn total_of<Name, Value: Equal>(
  values: [Value],
  fields: [Field<Name, Value>],
  costs: Costs,
  places: [Place],
) -> Int {
  score_of(values, fields, costs, places).total(weight_of(values, fields))
}

pub spec fn has_lowest_total<Name, Value: Equal>(
  values: [Value],
  fields: [Field<Name, Value>],
  costs: Costs,
  places: [Place],
) -> Bool {
  every other: List<Place> {
    if is_allowed(values, fields, other) {
      total_of(values, fields, costs, places) <= total_of(values, fields, costs, other)
    }
  }
}

// Whether a reading wins if clean ones have no privilege: by total, then damage, then its places.
pub spec fn is_first_by_total<Name, Value: Equal>(
  values: [Value],
  fields: [Field<Name, Value>],
  costs: Costs,
  places: [Place],
) -> Bool {
  score = score_of(values, fields, costs, places)
  is_allowed(values, fields, places) and every other: List<Place> {
    if is_allowed(values, fields, other) {
      rival = score_of(values, fields, costs, other)
      score.weighs_at_most(rival, weight_of(values, fields))
        and (rival != score or wins_tie(places, other))
    }
  }
}

// Whether a reading's total is at most the lowest of all, plus the leeway times the weight.
pub spec fn is_close<Name, Value: Equal>(
  values: [Value],
  fields: [Field<Name, Value>],
  costs: Costs,
  leeway: Leeway,
  places: [Place],
) -> Bool {
  opaque

  is_allowed(values, fields, places) and every other: List<Place> {
    if is_allowed(values, fields, other) {
      total_of(values, fields, costs, places)
        <= total_of(values, fields, costs, other) + leeway * weight_of(values, fields)
    }
  }
}

// The positions of the unsure values before `end`, in order.
pub spec fn unsure_positions<Name, Value: Equal>(
  values: [Value],
  fields: [Field<Name, Value>],
  costs: Costs,
  leeway: Leeway,
  places: [Place],
  end: Int,
) -> [Int] {
  range_list(0, end)
    .filter(position => is_unsure_value(values, fields, costs, leeway, places, position))
}

// The indexes of the unsure records before `end`, in order.
pub spec fn unsure_indexes<Name, Value: Equal>(
  values: [Value],
  fields: [Field<Name, Value>],
  costs: Costs,
  leeway: Leeway,
  places: [Place],
  end: Int,
) -> [Int] {
  range_list(0, end)
    .filter(record => is_unsure_record(values, fields, costs, leeway, places, record))
}

// Whether some close reading gives a value another place.
pub spec fn is_unsure_value<Name, Value: Equal>(
  values: [Value],
  fields: [Field<Name, Value>],
  costs: Costs,
  leeway: Leeway,
  places: [Place],
  position: Int,
) -> Bool {
  opaque

  any other: List<Place> {
    is_close(values, fields, costs, leeway, other) and other.get(position) != places.get(position)
  }
}

// Whether an unsure value has the right second choice and lead.
pub spec fn has_second_choice<Name, Value: Equal>(
  values: [Value],
  fields: [Field<Name, Value>],
  costs: Costs,
  places: [Place],
  unsure: UnsureValue,
) -> Bool {
  opaque

  any kept: List<Place> {
    any moved: List<Place> {
      are_rivals(values, fields, costs, places, unsure, kept, moved)
    }
  }
}

// Whether `kept` is the best reading that leaves a value where it is, `moved` is the best that
// doesn't, and those give the value its second choice and its lead.
spec fn are_rivals<Name, Value: Equal>(
  values: [Value],
  fields: [Field<Name, Value>],
  costs: Costs,
  places: [Place],
  unsure: UnsureValue,
  kept: [Place],
  moved: [Place],
) -> Bool {
  position = unsure.position
  kept_total = total_of(values, fields, costs, kept)
  moved_total = total_of(values, fields, costs, moved)
  position < places.size == values.size
    and is_allowed(values, fields, kept)
    and is_allowed(values, fields, moved)
    and kept[position] == places[position]
    and moved[position] != places[position]
    and unsure.second_choice == moved[position]
    and unsure.lead == moved_total - kept_total
    and every other: List<Place> {
      if is_allowed(values, fields, other) {
        total = total_of(values, fields, costs, other)
        if other[position] == places[position] {
          kept_total <= total
        } else {
          moved_total < total
            or (moved_total == total and not other[position].is_preferred_to(moved[position]))
        }
      }
    }
}

// Whether some close reading doesn't have a record, which is given by its index.
pub spec fn is_unsure_record<Name, Value: Equal>(
  values: [Value],
  fields: [Field<Name, Value>],
  costs: Costs,
  leeway: Leeway,
  places: [Place],
  record: Int,
) -> Bool {
  opaque

  any other: List<Place> {
    is_close(values, fields, costs, leeway, other) and not has_record(other, places, record)
  }
}

// Whether another reading has a record, at any index, with the same positions in the same fields.
spec fn has_record(other: [Place], places: [Place], record: Int) -> Bool {
  opaque

  any index in 0..started_before(other, other.size) { is_same_record(other, index, places, record) }
}

spec fn is_same_record(other: [Place], index: Int, places: [Place], record: Int) -> Bool {
  every position in 0..places.size {
    field_in(other, index, position) == field_in(places, record, position)
  }
}

// The field that a value has in a record, or none if it isn't in that record.
spec fn field_in(places: [Place], record: Int, position: Int) -> Int? {
  slot = try slot_of(places, position)
  if slot.record == record { slot.field } else { none }
}
