// What the search's lists hold, and why following its choices gives a reading that costs `least`.

part of regroup

spec fn maybe_score(penalty: Penalty?) -> Score? { (try penalty).score() }

spec fn is_nonnegative(penalty: Penalty?) -> Bool {
  if penalty is some(each) { each.damage >= 0 and each.doubt >= 0 } else { true }
}

spec fn is_row_of<Name, Value>(value: Value, fields: [Field<Name, Value>], row: [Doubt?]) -> Bool {
  row.size == fields.size
    and every field in 0..fields.size { row[field] == doubt_in(value, fields, field) }
}

spec fn are_doubts_of<Name, Value>(
  values: [Value],
  fields: [Field<Name, Value>],
  doubts: [List<Doubt?>],
) -> Bool {
  doubts.size == values.size
    and every position in 0..values.size { is_row_of(values[position], fields, doubts[position]) }
}

spec fn are_endings<Name, Value>(
  fields: [Field<Name, Value>],
  costs: Costs,
  endings: [Int],
) -> Bool {
  endings.size == fields.size + 1 and every passed in 0..endings.size {
    endings[passed] == ending_score(fields, costs, passed).damage
  }
}

spec fn are_least<Name, Value: Equal>(
  values: [Value],
  fields: [Field<Name, Value>],
  costs: Costs,
  weight: Weight,
  position: Int,
  penalties: [Penalty],
) -> Bool {
  penalties.size == fields.size + 1 and every passed in 0..penalties.size {
    penalties[passed].score() == least(values, fields, costs, weight, position, passed)
  }
}

spec fn filled_score(doubt: Doubt?, rest: Penalty) -> Score? {
  rest.score().plus(Score { damage: 0, doubt: try doubt })
}

// The items from `first` on each hold the cheaper of filling a field and passing it.
spec fn are_onward<Name, Value>(
  fields: [Field<Name, Value>],
  costs: Costs,
  weight: Weight,
  doubts: [Doubt?],
  later: [Penalty],
  onward: [Onward],
  first: Int,
) -> Bool {
  first >= 0
    and doubts.size == fields.size
    and later.size == fields.size + 1
    and onward.size == fields.size + 1
    and onward[fields.size] == Onward { is_stop: false, penalty: none }
    and every field in first..fields.size {
      here = filled_score(doubts[field], later[field + 1])
      beyond = passing(fields[field], costs, maybe_score(onward[field + 1].penalty))
      maybe_score(onward[field].penalty) == either(here, beyond, weight)
        and if onward[field].is_stop {
          here is not none and either(here, beyond, weight) == here
        } else {
          either(here, beyond, weight) == beyond and (here is none or here != beyond)
        }
    }
}

spec fn are_best<Name, Value: Equal>(
  values: [Value],
  fields: [Field<Name, Value>],
  costs: Costs,
  weight: Weight,
  position: Int,
  row: [Choice],
) -> Bool {
  row.size == fields.size + 1 and every passed in 0..row.size {
    is_best_move(values, fields, costs, weight, position, passed, row[passed].move)
      and is_best_stop(values, fields, costs, weight, position, passed, row[passed].is_stop)
  }
}

// Whether a move is the first that achieves the least penalty.
spec fn is_best_move<Name, Value: Equal>(
  values: [Value],
  fields: [Field<Name, Value>],
  costs: Costs,
  weight: Weight,
  position: Int,
  passed: Int,
  move: Move,
) -> Bool {
  best = least(values, fields, costs, weight, position, passed)
  can_repeat = 0 < passed <= fields.size
    and fields[passed - 1].is_repeatable
    and least_filled(values, fields, costs, weight, position, passed - 1) == best
  can_advance = passed > 0 and least_onward(values, fields, costs, weight, position, passed) == best
  can_start = least_onward(values, fields, costs, weight, position, 0) is some(start)
    and ending_score(fields, costs, passed).plus(start) == best

  0 <= position < values.size and match move {
    :repeat => can_repeat
    :advance => can_advance and not can_repeat
    :start => can_start and not (can_repeat or can_advance)
    :skip => least_via(values, fields, costs, weight, position, passed, :skipped) == best
      and not (can_repeat or can_advance or can_start)
  }
}

spec fn is_best_stop<Name, Value: Equal>(
  values: [Value],
  fields: [Field<Name, Value>],
  costs: Costs,
  weight: Weight,
  position: Int,
  field: Int,
  is_stop: Bool,
) -> Bool {
  if not (0 <= field < fields.size) { return not is_stop }
  best = least_onward(values, fields, costs, weight, position, field)
  if is_stop {
    best is not none and best == least_filled(values, fields, costs, weight, position, field)
  } else {
    best == passing(
      fields[field],
      costs,
      least_onward(values, fields, costs, weight, position, field + 1),
    ) and (best is none or best != least_filled(values, fields, costs, weight, position, field))
  }
}

spec fn is_next_stop(row: [Choice], first: Int, stop: Int) -> Bool {
  0 <= first <= stop < row.size
    and row[stop].is_stop
    and every field in first..stop { not row[field].is_stop }
}

spec fn has_stop(row: [Choice], first: Int) -> Bool {
  first >= 0 and any field in first..row.size - 1 { row[field].is_stop }
}

// Whether the move that's chosen leads somewhere.
spec fn can_follow(row: [Choice], passed: Int) -> Bool {
  0 <= passed < row.size and match row[passed].move {
    :repeat => passed > 0
    :advance => has_stop(row, passed)
    :start => has_stop(row, 0)
    :skip => true
  }
}

proof fn onward_has_stop<Name, Value: Equal>(
  values: [Value],
  fields: [Field<Name, Value>],
  costs: Costs,
  weight: Weight,
  position: Int,
  row: [Choice],
  first: Int,
) {
  require are_best(values, fields, costs, weight, position, row), 0 <= first <= fields.size
  claim if least_onward(values, fields, costs, weight, position, first) is not none {
    has_stop(row, first)
  }

  decreases fields.size - first

  if first < fields.size {
    onward_has_stop(values, fields, costs, weight, position, row, first + 1)
  }
}

proof fn best_move_can_be_followed<Name, Value: Equal>(
  values: [Value],
  fields: [Field<Name, Value>],
  costs: Costs,
  weight: Weight,
  position: Int,
  row: [Choice],
  passed: Int,
) {
  require are_best(values, fields, costs, weight, position, row), 0 <= passed <= fields.size
  claim can_follow(row, passed)

  onward_has_stop(values, fields, costs, weight, position, row, 0)
  onward_has_stop(values, fields, costs, weight, position, row, passed)
}

spec fn is_chosen(row: [Choice], passed: Int, place: Place) -> Bool {
  0 <= passed < row.size and match row[passed].move {
    :repeat => place is :joins(field) and field == passed - 1
    :advance => place is :joins(field) and is_next_stop(row, passed, field)
    :start => place is :starts(field) and is_next_stop(row, 0, field)
    :skip => place is :skipped
  }
}

spec fn follows(choices: [List<Choice>], places: [Place]) -> Bool {
  places.size <= choices.size and every position in 0..places.size {
    is_chosen(choices[position], passed_before(places, position), places[position])
  }
}

proof fn next_stop_costs_least<Name, Value: Equal>(
  values: [Value],
  fields: [Field<Name, Value>],
  costs: Costs,
  weight: Weight,
  position: Int,
  row: [Choice],
  first: Int,
  stop: Int,
) {
  require are_best(values, fields, costs, weight, position, row), is_next_stop(row, first, stop)
  claim least_filled(values, fields, costs, weight, position, stop) is some(filled)
    and least_onward(values, fields, costs, weight, position, first)
      == filled.plus(Score { damage: gap_cost(fields, costs, first, stop), doubt: 0 })
  decreases stop - first

  if first < stop {
    next_stop_costs_least(values, fields, costs, weight, position, row, first + 1, stop)
  }
}

proof fn best_choice_costs_least<Name, Value: Equal>(
  values: [Value],
  fields: [Field<Name, Value>],
  costs: Costs,
  weight: Weight,
  position: Int,
  row: [Choice],
  passed: Int,
  place: Place,
) {
  require 0 <= position < values.size
  require are_best(values, fields, costs, weight, position, row), is_chosen(row, passed, place)
  claim may_go(values[position], fields, passed, place)
  claim least_via(values, fields, costs, weight, position, passed, place)
    == least(values, fields, costs, weight, position, passed)

  if place is :starts(field) {
    next_stop_costs_least(values, fields, costs, weight, position, row, 0, field)
  }

  if place is :joins(field) and field >= passed {
    next_stop_costs_least(values, fields, costs, weight, position, row, passed, field)
  }
}

// The first `count` places are allowed, and keep the least penalty within reach.
proof fn best_choices_cost_least<Name, Value: Equal>(
  values: [Value],
  fields: [Field<Name, Value>],
  costs: Costs,
  weight: Weight,
  choices: [List<Choice>],
  places: [Place],
  count: Int,
) {
  require 0 <= count <= values.size, choices.size == values.size, places.size == values.size
  require follows(choices, places)
  require every position in 0..values.size {
    are_best(values, fields, costs, weight, position, choices[position])
  }

  claim every position in 0..count {
    may_go(values[position], fields, passed_before(places, position), places[position])
  }

  claim least(values, fields, costs, weight, 0, 0)
    == score_before(values, fields, costs, places, count)
      .plus(least(values, fields, costs, weight, count, passed_before(places, count)))
  decreases count

  if count > 0 {
    last = count - 1
    passed = passed_before(places, last)
    best_choices_cost_least(values, fields, costs, weight, choices, places, last)
    best_choice_costs_least(
      values,
      fields,
      costs,
      weight,
      last,
      choices[last],
      passed,
      places[last],
    )
  }
}
