// Why the scale of a caller's doubts doesn't matter. The weight grows with them, so every total
// grows by the same factor, and the readings keep their order.

part of regroup

spec fn Score.scaled(self, factor: Int) -> Score {
  Score { damage: @damage, doubt: @doubt * factor }
}

proof fn score_is_scaled<Name, Value: Equal>(
  values: [Value],
  fields: [Field<Name, Value>],
  scaled: [Field<Name, Value>],
  costs: Costs,
  factor: Int,
  places: [Place],
  position: Int,
) {
  require are_scaled(values, fields, scaled, factor), 0 <= position <= places.size == values.size
  claim score_before(values, scaled, costs, places, position)
    == score_before(values, fields, costs, places, position).scaled(factor)
  decreases position

  if position > 0 {
    last = position - 1
    passed = passed_before(places, last)
    score_is_scaled(values, fields, scaled, costs, factor, places, last)

    prove step_score(values, scaled, costs, last, passed, places[last])
      == step_score(values, fields, costs, last, passed, places[last]).scaled(factor)
  }
}

proof fn reading_is_scaled<Name, Value: Equal>(
  values: [Value],
  fields: [Field<Name, Value>],
  scaled: [Field<Name, Value>],
  costs: Costs,
  factor: Int,
  places: [Place],
) {
  require are_scaled(values, fields, scaled, factor), places.size == values.size
  claim is_allowed(values, scaled, places) == is_allowed(values, fields, places)
  claim score_of(values, scaled, costs, places)
    == score_of(values, fields, costs, places).scaled(factor)

  score_is_scaled(values, fields, scaled, costs, factor, places, places.size)
}

spec fn has_no_doubt<Name, Value>(values: [Value], fields: [Field<Name, Value>]) -> Bool {
  every value in values { highest_doubt(value, fields, fields.size) == 0 }
}

proof fn no_doubt_is_placed<Name, Value: Equal>(
  values: [Value],
  fields: [Field<Name, Value>],
  costs: Costs,
  places: [Place],
  position: Int,
) {
  require has_no_doubt(values, fields), 0 <= position <= places.size == values.size
  claim score_before(values, fields, costs, places, position).doubt == 0
  decreases position

  if position > 0 {
    no_doubt_is_placed(values, fields, costs, places, position - 1)
  }
}

proof fn highest_is_scaled<Name, Value>(
  values: [Value],
  fields: [Field<Name, Value>],
  scaled: [Field<Name, Value>],
  factor: Int,
  position: Int,
  end: Int,
) {
  require are_scaled(values, fields, scaled, factor),
    0 <= position < values.size,
    0 <= end <= fields.size
  claim highest_doubt(values[position], scaled, end)
    == highest_doubt(values[position], fields, end) * factor
  decreases end

  if end > 0 {
    highest_is_scaled(values, fields, scaled, factor, position, end - 1)
  }
}

// If there are no doubts, both weights are 1.
proof fn weight_is_scaled<Name, Value>(
  values: [Value],
  fields: [Field<Name, Value>],
  scaled: [Field<Name, Value>],
  factor: Int,
) {
  require are_scaled(values, fields, scaled, factor)
  claim if has_no_doubt(values, fields) {
    weight_of(values, fields) == 1 and weight_of(values, scaled) == 1
  } else {
    weight_of(values, scaled) == weight_of(values, fields) * factor
  }

  decreases values.size

  if values.size > 0 {
    weight_is_scaled(values[..values.size - 1], fields, scaled, factor)
    highest_is_scaled(values, fields, scaled, factor, values.size - 1, fields.size)
  }
}

proof fn scaling_keeps_order(a: Score, b: Score, weight: Int, scaled_weight: Int, factor: Int) {
  require weight >= 1, factor >= 1, scaled_weight >= 1
  require scaled_weight == weight * factor or (a.doubt == 0 and b.doubt == 0)
  claim if a.is_as_good_as(b, weight)
      and b.scaled(factor).is_as_good_as(a.scaled(factor), scaled_weight) {
    a == b
  }
}

proof fn only_one_wins_tie(places: [Place], other: [Place], count: Int) {
  require wins_tie(places, other), wins_tie(other, places), 0 <= count <= places.size
  claim every position in 0..count { places[position] == other[position] }
  decreases count

  if count > 0 { only_one_wins_tie(places, other, count - 1) }
}

// Each reading is as good as the other, and wins their tie.
proof fn winners_are_the_same<Name, Value: Equal>(
  values: [Value],
  fields: [Field<Name, Value>],
  scaled: [Field<Name, Value>],
  costs: Costs,
  factor: Int,
  first: List<Place>,
  second: List<Place>,
) {
  require are_scaled(values, fields, scaled, factor)
  require beats(values, fields, costs, first, second), beats(values, scaled, costs, second, first)
  claim first == second

  reading_is_scaled(values, fields, scaled, costs, factor, first)
  reading_is_scaled(values, fields, scaled, costs, factor, second)
  weight_is_scaled(values, fields, scaled, factor)
  a = score_of(values, fields, costs, first)
  b = score_of(values, fields, costs, second)
  if has_no_doubt(values, fields) {
    no_doubt_is_placed(values, fields, costs, first, values.size)
  }

  scaling_keeps_order(a, b, weight_of(values, fields), weight_of(values, scaled), factor)
  only_one_wins_tie(first, second, values.size)
}

proof fn scaling_keeps_margin(
  a: Score,
  b: Score,
  leeway: Int,
  weight: Int,
  scaled_weight: Int,
  factor: Int,
) {
  require factor >= 1
  require scaled_weight == weight * factor
    or (scaled_weight == weight and a.doubt == 0 and b.doubt == 0)
  claim (a.total(weight) <= b.total(weight) + leeway * weight)
    == (a.scaled(factor).total(scaled_weight)
      <= b.scaled(factor).total(scaled_weight) + leeway * scaled_weight)
}

proof fn the_same_are_close<Name, Value: Equal>(
  values: [Value],
  fields: [Field<Name, Value>],
  scaled: [Field<Name, Value>],
  costs: Costs,
  leeway: Leeway,
  factor: Int,
  places: [Place],
) {
  require are_scaled(values, fields, scaled, factor), places.size == values.size
  claim is_close(values, scaled, costs, leeway, places)
    == is_close(values, fields, costs, leeway, places)

  weight = weight_of(values, fields)
  scaled_weight = weight_of(values, scaled)
  reading_is_scaled(values, fields, scaled, costs, factor, places)
  weight_is_scaled(values, fields, scaled, factor)
  prove every other: List<Place> {
    if other.size == values.size {
      is_allowed(values, scaled, other) == is_allowed(values, fields, other)
        and (total_of(values, fields, costs, places)
            <= total_of(values, fields, costs, other) + leeway * weight)
          == (total_of(values, scaled, costs, places)
            <= total_of(values, scaled, costs, other) + leeway * scaled_weight)
    }
  } by {
    reading_is_scaled(values, fields, scaled, costs, factor, other)

    // Then the weight doesn't grow, but neither reading has a doubt to multiply.
    if has_no_doubt(values, fields) {
      no_doubt_is_placed(values, fields, costs, places, values.size)
      no_doubt_is_placed(values, fields, costs, other, values.size)
    }

    a = score_of(values, fields, costs, places)
    b = score_of(values, fields, costs, other)
    scaling_keeps_margin(a, b, leeway, weight, scaled_weight, factor)
  }
}

proof fn the_same_are_unsure<Name, Value: Equal>(
  values: [Value],
  fields: [Field<Name, Value>],
  scaled: [Field<Name, Value>],
  costs: Costs,
  leeway: Leeway,
  places: [Place],
  end: Int,
) {
  require end >= 0,
    every other: List<Place> {
      is_close(values, scaled, costs, leeway, other)
        == is_close(values, fields, costs, leeway, other)
    }

  claim unsure_positions(values, scaled, costs, leeway, places, end)
    == unsure_positions(values, fields, costs, leeway, places, end)
  claim unsure_indexes(values, scaled, costs, leeway, places, end)
    == unsure_indexes(values, fields, costs, leeway, places, end)
  decreases end

  // These steps keep the proof quick.
  if end > 0 {
    last = end - 1
    the_same_are_unsure(values, fields, scaled, costs, leeway, places, last)
    prove is_unsure_value(values, scaled, costs, leeway, places, last)
      == is_unsure_value(values, fields, costs, leeway, places, last)
    prove is_unsure_record(values, scaled, costs, leeway, places, last)
      == is_unsure_record(values, fields, costs, leeway, places, last)
  }
}

// What proved.stet needs to compare two calls of `assess`. `first` and `second` are their places.
pub proof fn scaling_keeps_unsure<Name, Value: Equal>(
  values: [Value],
  fields: [Field<Name, Value>],
  scaled: [Field<Name, Value>],
  costs: Costs,
  leeway: Leeway,
  factor: Int,
  first: List<Place>,
  second: List<Place>,
) {
  require are_scaled(values, fields, scaled, factor)
  require beats(values, fields, costs, first, second), beats(values, scaled, costs, second, first)

  spec records = started_before(first, first.size)
  claim first == second
  claim unsure_positions(values, scaled, costs, leeway, first, values.size)
    == unsure_positions(values, fields, costs, leeway, first, values.size)
  claim unsure_indexes(values, scaled, costs, leeway, first, records)
    == unsure_indexes(values, fields, costs, leeway, first, records)

  winners_are_the_same(values, fields, scaled, costs, factor, first, second)
  prove every other: List<Place> {
    is_close(values, scaled, costs, leeway, other) == is_close(values, fields, costs, leeway, other)
  } by {
    if other.size == values.size {
      the_same_are_close(values, fields, scaled, costs, leeway, factor, other)
    }
  }

  the_same_are_unsure(values, fields, scaled, costs, leeway, first, values.size)
  the_same_are_unsure(
    values,
    fields,
    scaled,
    costs,
    leeway,
    first,
    started_before(first, first.size),
  )
}
