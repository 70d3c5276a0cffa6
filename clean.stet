// Finds out whether a list can be read without damage. This goes backward over the values as the
// search does, but only asks yes or no. A second search would take too long.

part of regroup

fn has_clean_reading<Name, Value: Equal>(
  values: [Value],
  fields: [Field<Name, Value>],
  costs: Costs,
  doubts: [List<Doubt?>],
) -> Bool {
  proved require values.size <= max_size and fields.size <= max_size
  proved require are_doubts_of(values, fields, doubts)

  closing = closing_damage(fields, costs)
  var is_clean = closing.map(damage => damage == 0)
  for position in reverse 0..values.size {
    is_clean = clean_stage(fields, doubts[position], closing, is_clean)
  }

  is_clean[0]
}

// For each `passed`, whether a value and those after it can be read without damage. `later` says
// the same for the next value.
fn clean_stage<Name, Value>(
  fields: [Field<Name, Value>],
  doubts: [Doubt?],
  closing: [Int],
  later: [Bool],
) -> List<Bool> {
  // Whether they can if the value goes in a given field or a later one.
  var onward = List.filled(fields.size + 1, false)
  for field in reverse 0..fields.size {
    onward[field] =
      can_fill(doubts, later, field) or (fields[field].is_optional and onward[field + 1])
  }

  List.filled_by(fields.size + 1, passed => {
    can_repeat =
      passed > 0 and fields[passed - 1].is_repeatable and can_fill(doubts, later, passed - 1)
    can_repeat or onward[passed] or (closing[passed] == 0 and onward[0])
  })
}

fn can_fill(doubts: [Doubt?], later: [Bool], field: Size) -> Bool {
  doubts[field] is not none and later[field + 1]
}
