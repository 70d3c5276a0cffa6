// What the lists in totals.stet hold. These follow the code, and routes.stet says what they mean.

part of regroup

// The lowest total of the values from a position on.
spec fn Prices.rest(self, position: Int, passed: Int) -> Int {
  claim 0 <= result <= max_price + max_fault_price * max(@skips.size - max(position, 0), 0)
  decreases (max(@skips.size - position, 0), @absences.size + 3)

  if not (0 <= position and 0 <= passed < @endings.size) { return 0 }
  if position >= @skips.size { return @endings[passed] }
  skipped = @skips[position] + @rest(position + 1, passed)
  started = @endings[passed] + @onward(position, 0)
  min(if passed > 0 { min(skipped, @joined(position, passed)) } else { skipped }, started)
}

// The same, if the first of them that isn't skipped joins the open record.
spec fn Prices.joining(self, position: Int, passed: Int) -> Int {
  claim 0 <= result <= impossible + max_fault_price * max(@skips.size - max(position, 0), 0)
  decreases max(@skips.size - position, 0)

  if not (0 <= position < @skips.size) { return impossible }
  skipped = @skips[position] + @joining(position + 1, passed)
  if passed > 0 { min(skipped, @joined(position, passed)) } else { skipped }
}

// The same, if the very first joins it.
spec fn Prices.joined(self, position: Int, passed: Int) -> Int {
  claim 0 <= result <= 2 * impossible
  decreases (max(@skips.size - position, 0), @absences.size + 2)

  if not (0 < passed <= @absences.size) { return impossible }
  onward = @onward(position, passed)
  if @is_repeatable[passed - 1] { min(@filled(position, passed - 1), onward) } else { onward }
}

// The same, if it goes in a given field or a later one.
spec fn Prices.onward(self, position: Int, field: Int) -> Int {
  claim 0 <= result <= 2 * impossible
  decreases (max(@skips.size - position, 0), max(@absences.size + 1 - max(field, 0), 0))

  if not (0 <= field < @absences.size) { return impossible }
  min(@filled(position, field), @absences[field] + @onward(position, field + 1))
}

// The same, if it goes in a given field.
spec fn Prices.filled(self, position: Int, field: Int) -> Int {
  claim 0 <= result <= 2 * impossible
  decreases (max(@skips.size - position, 0), 0)

  if not (0 <= position < @skips.size) { return impossible }
  @doubt(position, field) + @rest(position + 1, field + 1)
}

spec fn Prices.doubt(self, position: Int, field: Int) -> Int {
  if not (0 <= position < @doubts.size and 0 <= field < @doubts[position].size) {
    return impossible
  }

  if @doubts[position][field] is some(doubt) { doubt } else { impossible }
}

// The price of leaving all the fields before `end` empty.
spec fn Prices.gap(self, end: Int) -> Int {
  claim 0 <= result <= max_fault_price * max(end, 0)

  if 0 < end <= @absences.size { @gap(end - 1) + @absences[end - 1] } else { 0 }
}

// The lowest total of the values before a position, if they leave `passed` fields passed.
spec fn Prices.prior(self, position: Int, passed: Int) -> Int {
  claim 0 <= result <= impossible + max_fault_price * min(max(position, 0), @skips.size)
  decreases (max(position, 0), 0)

  if not (0 < position <= @skips.size) {
    return if passed == 0 { 0 } else { impossible }
  }

  last = position - 1
  skipped = @prior(last, passed) + @skips[last]
  if not (0 < passed <= @absences.size) { return skipped }
  min(skipped, min(@by_joining(last, passed - 1), @by_starting(last, passed - 1)))
}

// The lowest total of the values up to and including one, if it joins the open record in a field.
spec fn Prices.by_joining(self, position: Int, field: Int) -> Int {
  claim 0 <= result <= 3 * impossible
  decreases (max(position, 0), @absences.size + 3)

  if not (0 <= field < @absences.size) { return impossible }
  open = @open(position, field)
  @doubt(position, field)
    + if @is_repeatable[field] { min(@prior(position, field + 1), open) } else { open }
}

// The same, if it starts a record in that field.
spec fn Prices.by_starting(self, position: Int, field: Int) -> Int {
  claim 0 <= result <= 3 * impossible
  decreases (max(position, 0), @absences.size + 3)

  if not (0 <= field < @absences.size) { return impossible }
  @ended(position, @endings.size) + @gap(field) + @doubt(position, field)
}

// The lowest total of the values before a position, with a field due next in the open record.
spec fn Prices.open(self, position: Int, field: Int) -> Int {
  claim 0 <= result <= 2 * impossible
  decreases (max(position, 0), min(max(field, 0), @absences.size) + 1)

  if not (0 < field <= @absences.size) { return impossible }
  min(@open(position, field - 1) + @absences[field - 1], @prior(position, field))
}

// The same with their last record ended, for any `passed` below `count`.
spec fn Prices.ended(self, position: Int, count: Int) -> Int {
  claim 0 <= result <= impossible
  decreases (max(position, 0), min(max(count, 0), @endings.size) + 1)

  if not (0 < count <= @endings.size) { return impossible }
  min(@ended(position, count - 1), @prior(position, count - 1) + @endings[count - 1])
}

// The lowest total of a whole reading that skips a value, for any `passed` below `count`.
spec fn Prices.skipping(self, position: Int, count: Int) -> Int {
  claim 0 <= result <= impossible

  if not (0 <= position < @skips.size and count > 0) { return impossible }
  min(
    @skipping(position, count - 1),
    @prior(position, count - 1) + @skips[position] + @rest(position + 1, count - 1),
  )
}

// The lowest total of a whole reading that gives a value a certain place.
spec fn Prices.via(self, position: Int, place: Place) -> Int {
  match place {
    :joins(field) => @by_joining(position, field) + @rest(position + 1, field + 1)
    :starts(field) => @by_starting(position, field) + @rest(position + 1, field + 1)
    :skipped => @skipping(position, @endings.size)
  }
}

spec fn Prices.is_rest(self, rest: Rest) -> Bool {
  rest.position <= @skips.size
    and rest.totals.size == @endings.size
    and rest.joining.size == @endings.size
    and every passed in 0..@endings.size {
      rest.totals[passed] == @rest(rest.position, passed)
        and rest.joining[passed] == @joining(rest.position, passed)
    }
}

// Whether the rests are all right, from `first` on, and in order with the nearest last.
spec fn Prices.are_rests(self, rests: [Rest], first: Int) -> Bool {
  every index, rest in rests {
    @is_rest(rest)
      and rest.position >= first
      and every earlier in 0..index { rests[earlier].position > rest.position }
  }
}

spec fn Prices.are_priors(self, position: Int, totals: [i128]) -> Bool {
  totals.size == @endings.size
    and every passed in 0..totals.size { totals[passed] == @prior(position, passed) }
}

spec fn Prices.are_arrivals(self, position: Int, arrivals: Arrivals) -> Bool {
  arrivals.joins.size == @absences.size
    and arrivals.starts.size == @absences.size
    and every field in 0..@absences.size {
      arrivals.joins[field] == @by_joining(position, field)
        and arrivals.starts[field] == @by_starting(position, field)
    }
}

spec fn Prices.is_junction(self, junction: Junction) -> Bool {
  junction.position < @skips.size
    and @are_arrivals(junction.position, junction.arrivals)
    and junction.later.size == @endings.size
    and every passed in 0..@endings.size {
      junction.later[passed] == @rest(junction.position + 1, passed)
    }
    and junction.skipped == @via(junction.position, :skipped)
}

spec fn Prices.has_place(self, place: Place) -> Bool {
  if place is :starts(field) | :joins(field) { field < @absences.size } else { true }
}

// The inverse of `place_of_rank`.
spec fn rank_of(place: Place, field_count: Int) -> Int {
  match place {
    :joins(field) => field
    :starts(field) => field_count + field
    :skipped => 2 * field_count
  }
}

// Whether no place but the chosen one allows a lower total than `second`, or wins a tie with it.
spec fn Prices.is_second(self, position: Int, chosen: Place, second: Place) -> Bool {
  second != chosen and every other: Place {
    if other != chosen and other != second {
      @via(position, second) < @via(position, other)
        or (@via(position, second) == @via(position, other) and second.is_preferred_to(other))
    }
  }
}
