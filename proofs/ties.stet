// Why a tie goes to the reading that README.md says it does.

part of regroup

// No field before the next stop costs as little as the stop does.
proof fn next_stop_is_earliest<Name, Value: Equal>(
  values: [Value],
  fields: [Field<Name, Value>],
  costs: Costs,
  weight: Weight,
  position: Int,
  row: [Choice],
  first: Int,
  field: Int,
) {
  require are_best(values, fields, costs, weight, position, row), 0 <= first <= field < fields.size
  require every passed in first..=field { not row[passed].is_stop }
  claim if least_filled(values, fields, costs, weight, position, field) is some(filled) {
    least_onward(values, fields, costs, weight, position, first) is some(onward)
      and not filled.plus(Score { damage: gap_cost(fields, costs, first, field), doubt: 0 })
        .weighs_at_most(onward, weight)
  }

  decreases field - first

  if first < field {
    next_stop_is_earliest(values, fields, costs, weight, position, row, first + 1, field)

    // Passing one more field adds the same to both sides. The proof is slow to find without this.
    if least_onward(values, fields, costs, weight, position, first + 1) is some(next)
        and least_filled(values, fields, costs, weight, position, field) is some(filled) {
      passing_keeps_order(fields, costs, weight, first, field, next, filled)
    }
  }
}

proof fn best_choice_wins_ties<Name, Value: Equal>(
  values: [Value],
  fields: [Field<Name, Value>],
  costs: Costs,
  weight: Weight,
  position: Int,
  row: [Choice],
  passed: Int,
  chosen: Place,
  other: Place,
) {
  require 0 <= position < values.size, may_go(values[position], fields, passed, other)
  require are_best(values, fields, costs, weight, position, row), is_chosen(row, passed, chosen)
  require least_via(values, fields, costs, weight, position, passed, other)
    == least(values, fields, costs, weight, position, passed)
  claim chosen == other or chosen.is_preferred_to(other)

  if other is :starts(field) {
    start_is_between(values, fields, costs, weight, position, passed, field)

    if chosen is :starts(stop) and field < stop {
      next_stop_is_earliest(values, fields, costs, weight, position, row, 0, field)
    }
  }

  if other is :joins(field) and field >= passed {
    onward_is_least(values, fields, costs, weight, position, passed, field)
    if chosen is :joins(stop) and field < stop {
      next_stop_is_earliest(values, fields, costs, weight, position, row, passed, field)
    }
  }
}

// From any position on, a reading costs at least what `least` promised there.
proof fn no_ending_is_cheaper<Name, Value: Equal>(
  values: [Value],
  fields: [Field<Name, Value>],
  costs: Costs,
  weight: Weight,
  places: [Place],
  position: Int,
) {
  require is_allowed(values, fields, places), 0 <= position <= values.size
  claim score_before(values, fields, costs, places, position)
    .plus(least(values, fields, costs, weight, position, passed_before(places, position)))
    .weighs_at_most(score_of(values, fields, costs, places), weight)
  decreases values.size - position

  if position < values.size {
    no_ending_is_cheaper(values, fields, costs, weight, places, position + 1)
    no_place_is_cheaper(
      values,
      fields,
      costs,
      weight,
      position,
      passed_before(places, position),
      places[position],
    )
  }
}

proof fn best_choices_win_ties<Name, Value: Equal>(
  values: [Value],
  fields: [Field<Name, Value>],
  costs: Costs,
  weight: Weight,
  choices: [List<Choice>],
  places: [Place],
  other: [Place],
) {
  require choices.size == values.size, places.size == values.size, follows(choices, places)
  require every position in 0..values.size {
    are_best(values, fields, costs, weight, position, choices[position])
  }

  require is_allowed(values, fields, other)
  require score_of(values, fields, costs, other) == least(values, fields, costs, weight, 0, 0)
  claim wins_tie(places, other)

  prove every position in 0..values.size {
    if every earlier in 0..position { places[earlier] == other[earlier] } {
      places[position] == other[position] or places[position].is_preferred_to(other[position])
    }
  } by {
    passed = passed_before(other, position)
    no_reading_is_cheaper(values, fields, costs, weight, other, position)
    no_place_is_cheaper(values, fields, costs, weight, position, passed, other[position])
    no_ending_is_cheaper(values, fields, costs, weight, other, position + 1)
    best = least(values, fields, costs, weight, position, passed)
    via = least_via(values, fields, costs, weight, position, passed, other[position])
    adding_keeps_order(score_before(values, fields, costs, other, position), via, best, weight)
    best_choice_wins_ties(
      values,
      fields,
      costs,
      weight,
      position,
      choices[position],
      passed,
      places[position],
      other[position],
    )
  }
}
