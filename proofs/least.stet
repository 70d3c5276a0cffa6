// Why the search finds the cheapest reading. Its penalties equal `least`, which none can beat.

part of regroup

// The least that the values from a position on can cost.
spec fn least<Name, Value: Equal>(
  values: [Value],
  fields: [Field<Name, Value>],
  costs: Costs,
  weight: Weight,
  position: Int,
  passed: Int,
) -> Score {
  spec left = max(values.size - position, 0)
  claim result.is_within(left + fields.size, left)
  claim result.weighs_within(left + fields.size, weight)

  decreases (max(values.size - position, 0), fields.size + 2)

  ending = ending_score(fields, costs, passed)
  if not (0 <= position < values.size) {
    // These steps keep the proof quick, since an importer repeats it for its own types.
    proof damage_weighs_within(ending, max(values.size - position, 0) + fields.size, weight)
    return ending
  }

  skip = step_score(values, fields, costs, position, passed, :skipped)
  rest = least(values, fields, costs, weight, position + 1, passed)
  var best = skip.plus(rest)

  if least_onward(values, fields, costs, weight, position, 0) is some(start) {
    best = lesser(ending.plus(start), best, weight)
  }

  if 0 < passed <= fields.size {
    if least_onward(values, fields, costs, weight, position, passed) is some(advance) {
      best = lesser(advance, best, weight)
    }

    if fields[passed - 1].is_repeatable
        and least_filled(values, fields, costs, weight, position, passed - 1) is some(repeat) {
      best = lesser(repeat, best, weight)
    }
  }

  // The best weighs no more than skipping does, and that limits its damage.
  proof skipping_weighs_within(best, skip, rest, values.size - position + fields.size, weight)
  best
}

// The same, if the first of them goes in a given field or a later one.
spec fn least_onward<Name, Value: Equal>(
  values: [Value],
  fields: [Field<Name, Value>],
  costs: Costs,
  weight: Weight,
  position: Int,
  field: Int,
) -> Score? {
  claim if result is some(score) {
    score.is_within(values.size - position + 2 * fields.size - field, values.size - position)
  }

  decreases (max(values.size - position, 0), max(fields.size + 1 - field, 0))

  if not (0 <= field < fields.size) { return none }
  either(
    least_filled(values, fields, costs, weight, position, field),
    passing(fields[field], costs, least_onward(values, fields, costs, weight, position, field + 1)),
    weight,
  )
}

// The same, if the first of them goes in a given field.
spec fn least_filled<Name, Value: Equal>(
  values: [Value],
  fields: [Field<Name, Value>],
  costs: Costs,
  weight: Weight,
  position: Int,
  field: Int,
) -> Score? {
  claim if result is some(score) {
    score.is_within(values.size - position + fields.size, values.size - position)
  }

  decreases (max(values.size - position, 0), 0)

  if not (0 <= position < values.size) { return none }
  doubt = try doubt_in(values[position], fields, field)
  least(values, fields, costs, weight, position + 1, field + 1).plus(Score { damage: 0, doubt })
}

// Whether a score is no more than so many faults and so many doubts could add up to.
spec fn Score.is_within(self, faults: Int, doubts: Int) -> Bool {
  0 <= @damage <= 65_535 * faults and 0 <= @doubt <= 65_535 * doubts
}

// Whether a score's total is no more than so many faults could add up to.
spec fn Score.weighs_within(self, faults: Int, weight: Weight) -> Bool {
  opaque

  @total(weight) <= 65_535 * faults * weight
}

proof fn damage_weighs_within(score: Score, faults: Int, weight: Weight) {
  require score.is_within(faults, 0)
  claim score.weighs_within(faults, weight)
}

proof fn skipping_weighs_within(
  best: Score,
  skip: Score,
  rest: Score,
  faults: Int,
  weight: Weight,
) {
  require skip.is_within(1, 0), rest.weighs_within(faults - 1, weight)
  require best.doubt >= 0, best.total(weight) <= skip.plus(rest).total(weight)
  claim best.weighs_within(faults, weight) and best.damage <= 65_535 * faults
}

spec fn lesser(a: Score, b: Score, weight: Weight) -> Score {
  if a.weighs_at_most(b, weight) { a } else { b }
}

spec fn either(a: Score?, b: Score?, weight: Weight) -> Score? {
  first = a else return b
  if b is some(second) { lesser(first, second, weight) } else { first }
}

// Adds the cost of leaving a field empty.
spec fn passing<Name, Value>(field: Field<Name, Value>, costs: Costs, rest: Score?) -> Score? {
  (try rest).plus(Score { damage: if field.is_optional { 0 } else { costs.missing }, doubt: 0 })
}

proof fn adding_keeps_order(extra: Score, a: Score, b: Score, weight: Weight) {
  claim extra.plus(a).weighs_at_most(extra.plus(b), weight) == a.weighs_at_most(b, weight)
}

proof fn passing_keeps_order<Name, Value>(
  fields: [Field<Name, Value>],
  costs: Costs,
  weight: Weight,
  first: Int,
  field: Int,
  next: Score,
  filled: Score,
) {
  require 0 <= first < field < fields.size

  spec near = filled.plus(Score { damage: gap_cost(fields, costs, first + 1, field), doubt: 0 })
  spec far = filled.plus(Score { damage: gap_cost(fields, costs, first, field), doubt: 0 })
  claim passing(fields[first], costs, next) is some(beyond)
    and beyond.weighs_at_most(far, weight) == next.weighs_at_most(near, weight)
    and far.weighs_at_most(beyond, weight) == near.weighs_at_most(next, weight)
}

// Leaving out fields to reach a later one is among the ways that `least_onward` tries.
proof fn onward_is_least<Name, Value: Equal>(
  values: [Value],
  fields: [Field<Name, Value>],
  costs: Costs,
  weight: Weight,
  position: Int,
  first: Int,
  field: Int,
) {
  require 0 <= first <= field < fields.size
  claim if least_filled(values, fields, costs, weight, position, field) is some(filled) {
    least_onward(values, fields, costs, weight, position, first) is some(onward)
      and onward.weighs_at_most(
        filled.plus(Score { damage: gap_cost(fields, costs, first, field), doubt: 0 }),
        weight,
      )
  }

  decreases field - first

  if first < field {
    onward_is_least(values, fields, costs, weight, position, first + 1, field)

    // Passing one more field adds the same to both sides. The proof is slow to find without this.
    if least_onward(values, fields, costs, weight, position, first + 1) is some(next)
        and least_filled(values, fields, costs, weight, position, field) is some(filled) {
      passing_keeps_order(fields, costs, weight, first, field, next, filled)
    }
  }
}

// What the values from a position on cost at least, if the first of them goes in a given place.
spec fn least_via<Name, Value: Equal>(
  values: [Value],
  fields: [Field<Name, Value>],
  costs: Costs,
  weight: Weight,
  position: Int,
  passed: Int,
  place: Place,
) -> Score {
  require 0 <= position < values.size

  step_score(values, fields, costs, position, passed, place)
    .plus(least(values, fields, costs, weight, position + 1, passed_after(passed, place)))
}

// The cheapest way to start a record costs at least `least`, and at most what a given way does.
proof fn start_is_between<Name, Value: Equal>(
  values: [Value],
  fields: [Field<Name, Value>],
  costs: Costs,
  weight: Weight,
  position: Int,
  passed: Int,
  field: Size,
) {
  require 0 <= position < values.size, may_go(values[position], fields, passed, :starts(field))

  spec ending = ending_score(fields, costs, passed)
  claim least_onward(values, fields, costs, weight, position, 0) is some(start)
    and least(values, fields, costs, weight, position, passed)
      .weighs_at_most(ending.plus(start), weight)
    and ending.plus(start).weighs_at_most(
      least_via(values, fields, costs, weight, position, passed, :starts(field)),
      weight,
    )

  onward_is_least(values, fields, costs, weight, position, 0, field)
  if least_onward(values, fields, costs, weight, position, 0) is some(start)
      and least_filled(values, fields, costs, weight, position, field) is some(filled) {
    direct = filled.plus(Score { damage: gap_cost(fields, costs, 0, field), doubt: 0 })
    adding_keeps_order(ending, start, direct, weight)
  }
}

proof fn no_place_is_cheaper<Name, Value: Equal>(
  values: [Value],
  fields: [Field<Name, Value>],
  costs: Costs,
  weight: Weight,
  position: Int,
  passed: Int,
  place: Place,
) {
  require 0 <= position < values.size, may_go(values[position], fields, passed, place)
  claim least(values, fields, costs, weight, position, passed)
    .weighs_at_most(least_via(values, fields, costs, weight, position, passed, place), weight)

  if place is :starts(field) {
    start_is_between(values, fields, costs, weight, position, passed, field)
  }

  if place is :joins(field) and field >= passed {
    onward_is_least(values, fields, costs, weight, position, passed, field)
  }
}

// No reading of the first values leads to a lower total than `least` promised at the start.
proof fn no_reading_is_cheaper<Name, Value: Equal>(
  values: [Value],
  fields: [Field<Name, Value>],
  costs: Costs,
  weight: Weight,
  places: [Place],
  position: Int,
) {
  require is_allowed(values, fields, places), 0 <= position <= values.size
  claim least(values, fields, costs, weight, 0, 0).weighs_at_most(
    score_before(values, fields, costs, places, position)
      .plus(least(values, fields, costs, weight, position, passed_before(places, position))),
    weight,
  )
  decreases position

  if position > 0 {
    last = position - 1
    no_reading_is_cheaper(values, fields, costs, weight, places, last)
    no_place_is_cheaper(
      values,
      fields,
      costs,
      weight,
      last,
      passed_before(places, last),
      places[last],
    )
  }
}
