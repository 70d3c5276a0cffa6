// Why the verdicts, which come from the prices, say what the close readings do.

part of regroup

spec fn are_prices_of<Name, Value: Equal>(
  values: [Value],
  fields: [Field<Name, Value>],
  costs: Costs,
  prices: Prices,
) -> Bool {
  weight = weight_of(values, fields)
  are_doubts_of(values, fields, prices.doubts)
    and prices.absences.size == fields.size
    and every position in 0..values.size {
      prices.skips[position]
        == (if is_copy_at(values, position) { costs.duplicate } else { costs.stray }) * weight
    }
    and every field in 0..fields.size {
      prices.absences[field] == (if fields[field].is_optional { 0 } else { costs.missing * weight })
        and prices.is_repeatable[field] == fields[field].is_repeatable
    }
    and every passed in 0..=fields.size {
      prices.endings[passed] == ending_score(fields, costs, passed).damage * weight
    }
}

proof fn gaps_are_priced<Name, Value: Equal>(
  values: [Value],
  fields: [Field<Name, Value>],
  costs: Costs,
  prices: Prices,
  first: Int,
  end: Int,
) {
  require are_prices_of(values, fields, costs, prices), 0 <= first <= end <= fields.size
  claim prices.gap(end) - prices.gap(first)
    == gap_cost(fields, costs, first, end) * weight_of(values, fields)
  decreases end - first

  if first < end {
    gaps_are_priced(values, fields, costs, prices, first + 1, end)
  }
}

proof fn step_is_priced<Name, Value: Equal>(
  values: [Value],
  fields: [Field<Name, Value>],
  costs: Costs,
  prices: Prices,
  position: Int,
  passed: Int,
  place: Place,
) {
  require are_prices_of(values, fields, costs, prices)
  require 0 <= position < values.size, 0 <= passed <= fields.size
  claim prices.allows(position, passed, place) == may_go(values[position], fields, passed, place)
  claim if prices.allows(position, passed, place) {
    prices.price(position, passed, place)
      == step_score(values, fields, costs, position, passed, place).total(weight_of(values, fields))
  }

  if place is :starts(field) and field < fields.size {
    gaps_are_priced(values, fields, costs, prices, 0, field)
  }

  if place is :joins(field) and passed <= field < fields.size {
    gaps_are_priced(values, fields, costs, prices, passed, field)
  }
}

proof fn start_is_priced<Name, Value: Equal>(
  values: [Value],
  fields: [Field<Name, Value>],
  costs: Costs,
  prices: Prices,
  places: [Place],
  count: Int,
) {
  require are_prices_of(values, fields, costs, prices), 0 <= count <= places.size
  require is_allowed(values, fields, places) or prices.is_whole(places)
  claim passed_before(places, count) <= fields.size
  claim every position in 0..count {
    prices.allows(position, passed_before(places, position), places[position])
      and may_go(values[position], fields, passed_before(places, position), places[position])
  }

  claim prices.spent(places, count)
    == score_before(values, fields, costs, places, count).total(weight_of(values, fields))
  decreases count

  if count > 0 {
    last = count - 1
    passed = passed_before(places, last)
    start_is_priced(values, fields, costs, prices, places, last)
    step_is_priced(values, fields, costs, prices, last, passed, places[last])
  }
}

proof fn reading_is_priced<Name, Value: Equal>(
  values: [Value],
  fields: [Field<Name, Value>],
  costs: Costs,
  prices: Prices,
  places: [Place],
) {
  require are_prices_of(values, fields, costs, prices)
  require is_allowed(values, fields, places) or prices.is_whole(places)
  claim is_allowed(values, fields, places) and prices.is_whole(places)
  claim total_of(values, fields, costs, places) == prices.total(places)

  start_is_priced(values, fields, costs, prices, places, places.size)
}

// The highest total that a close reading can have.
spec fn limit_of<Name, Value>(
  values: [Value],
  fields: [Field<Name, Value>],
  leeway: Leeway,
  prices: Prices,
) -> Int {
  claim result < impossible

  prices.rest(0, 0) + leeway * weight_of(values, fields)
}

proof fn close_is_within_limit<Name, Value: Equal>(
  values: [Value],
  fields: [Field<Name, Value>],
  costs: Costs,
  leeway: Leeway,
  prices: Prices,
  places: [Place],
) {
  require are_prices_of(values, fields, costs, prices)
  claim is_close(values, fields, costs, leeway, places)
    == (prices.is_whole(places)
      and prices.total(places) <= limit_of(values, fields, leeway, prices))

  best: List<Place> = prices.finished([])
  reading_is_priced(values, fields, costs, prices, best)
  prove every other: List<Place> {
    if is_allowed(values, fields, other) {
      total_of(values, fields, costs, other) >= prices.rest(0, 0)
    }
  } by {
    reading_is_priced(values, fields, costs, prices, other)
    no_rest_is_lower(prices, other, 0)
  }

  if is_allowed(values, fields, places) or prices.is_whole(places) {
    reading_is_priced(values, fields, costs, prices, places)
  }
}

// A winner either has the lowest total or is clean, which is why a lead fits in an Int.
spec fn Prices.could_win(self, places: [Place]) -> Bool {
  @is_whole(places) and @total(places) <= max(@rest(0, 0), 65_535 * max_size)
}

proof fn winner_could_win<Name, Value: Equal>(
  values: [Value],
  fields: [Field<Name, Value>],
  costs: Costs,
  prices: Prices,
  places: [Place],
) {
  require are_prices_of(values, fields, costs, prices), is_winner(values, fields, costs, places)
  claim prices.could_win(places)

  best: List<Place> = prices.finished([])
  reading_is_priced(values, fields, costs, prices, best)
  reading_is_priced(values, fields, costs, prices, places)
}

spec fn Prices.is_judgment(
  self,
  position: Int,
  place: Place,
  limit: Int,
  unsure: UnsureValue?,
) -> Bool {
  value = unsure else return every other: Place { other == place or @via(position, other) > limit }
  total = @via(position, value.second_choice)
  value.position == position
    and @is_second(position, place, value.second_choice)
    and total <= limit
    and value.lead == total - @via(position, place)
}

proof fn unsure_value_is_found<Name, Value: Equal>(
  values: [Value],
  fields: [Field<Name, Value>],
  costs: Costs,
  leeway: Leeway,
  prices: Prices,
  places: [Place],
  position: Int,
  unsure: UnsureValue?,
) {
  spec limit = limit_of(values, fields, leeway, prices)

  require are_prices_of(values, fields, costs, prices), 0 <= position < places.size == values.size
  require prices.is_judgment(position, places[position], limit, unsure)

  claim is_unsure_value(values, fields, costs, leeway, places, position) == (unsure is not none)

  if unsure is some(value) {
    moved: List<Place> = prices.best_via(position, value.second_choice)
    close_is_within_limit(values, fields, costs, leeway, prices, moved)
  } else {
    prove every other: List<Place> {
      if is_close(values, fields, costs, leeway, other) {
        other.get(position) == places.get(position)
      }
    } by {
      close_is_within_limit(values, fields, costs, leeway, prices, other)
      no_way_via_is_lower(prices, other, position)
    }
  }
}

proof fn second_choice_is_right<Name, Value: Equal>(
  values: [Value],
  fields: [Field<Name, Value>],
  costs: Costs,
  prices: Prices,
  places: [Place],
  limit: Int,
  unsure: UnsureValue,
) {
  require are_prices_of(values, fields, costs, prices), prices.could_win(places)
  require unsure.position < places.size, limit < impossible
  require prices.is_judgment(unsure.position, places[unsure.position], limit, unsure)
  claim has_second_choice(values, fields, costs, places, unsure)

  position = unsure.position
  no_way_via_is_lower(prices, places, position)
  kept: List<Place> = prices.best_via(position, places[position])
  moved: List<Place> = prices.best_via(position, unsure.second_choice)
  reading_is_priced(values, fields, costs, prices, kept)
  reading_is_priced(values, fields, costs, prices, moved)
  prove every other: List<Place> {
    if is_allowed(values, fields, other) {
      prices.via(position, other[position]) <= total_of(values, fields, costs, other)
    }
  } by {
    reading_is_priced(values, fields, costs, prices, other)

    // No reading beats the best one that gives the value the same place.
    no_way_via_is_lower(prices, other, position)
  }

  prove are_rivals(values, fields, costs, places, unsure, kept, moved)
}

// Whether the verdicts are what the prices say.
spec fn Prices.are_verdicts(self, places: [Place], limit: Int, verdicts: [Verdict]) -> Bool {
  verdicts.size <= places.size and every position, verdict in verdicts {
    @is_judgment(position, places[position], limit, verdict.unsure)
      and verdict.can_be_joined == @is_joinable(position, places[position], limit)
  }
}

spec fn Prices.is_joinable(self, position: Int, place: Place, limit: Int) -> Bool {
  place is :starts(field) | :joins(field)
    and @prior(position + 1, field + 1) + @joining(position + 1, field + 1) <= limit
}
