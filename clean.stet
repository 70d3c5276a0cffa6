// Finds out whether a list can be read without damage. This goes backward over the values as the
// search does, but only asks yes or no. A second search would take too long.

part of regroup

fn has_clean_reading<Name, Value: Equal>(
  values: [Value],
  fields: [Field<Name, Value>],
  costs: Costs,
  doubts: [List<Doubt?>],
) -> Bool {
  proved require values.size <= max_size and fields.size <= max_size
  proved require are_doubts_of(values, fields, doubts)
  claim result == (least(values, fields, costs, prohibitive_weight, 0, 0).damage == 0)

  endings = ending_costs(fields, costs)
  var is_clean = endings.map(damage => damage == 0)
  for position in reverse 0..values.size {
    // For each `passed`, this says whether the values that are done can be read without damage.
    invariant are_clean(values, fields, costs, position, is_clean)

    is_clean = clean_stage(values, fields, costs, position, doubts[position], endings, is_clean)
  }

  is_clean[0]
}

// For each `passed`, whether a value and those after it can be read without damage. `later` says
// the same for the next value.
fn clean_stage<Name, Value: Equal>(
  values: [Value],
  fields: [Field<Name, Value>],
  costs: Costs,
  position: Size,
  doubts: [Doubt?],
  endings: [Int],
  later: [Bool],
) -> List<Bool> {
  proved require position < values.size <= max_size
  proved require is_row_of(values[position], fields, doubts)
  proved require are_endings(fields, costs, endings)
  proved require are_clean(values, fields, costs, position + 1, later)
  claim are_clean(values, fields, costs, position, result)

  prove every field in 0..fields.size {
    can_fill(doubts, later, field)
      == is_undamaged(least_filled(values, fields, costs, prohibitive_weight, position, field))
  }

  // Whether they can if the value goes in a given field or a later one.
  var onward = List.filled(fields.size + 1, false)
  for field in reverse 0..fields.size {
    invariant onward.size == fields.size + 1 and every done in field..onward.size {
      onward[done]
        == is_undamaged(least_onward(values, fields, costs, prohibitive_weight, position, done))
    }

    onward[field] =
      can_fill(doubts, later, field) or (fields[field].is_optional and onward[field + 1])
  }

  List.filled_by(fields.size + 1, passed => {
    can_repeat =
      passed > 0 and fields[passed - 1].is_repeatable and can_fill(doubts, later, passed - 1)
    can_repeat or onward[passed] or (endings[passed] == 0 and onward[0])
  })
}

fn can_fill(doubts: [Doubt?], later: [Bool], field: Size) -> Bool {
  proved require field < doubts.size < later.size

  doubts[field] is not none and later[field + 1]
}
