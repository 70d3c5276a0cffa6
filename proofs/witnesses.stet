// Why each total in totals.stet is that of a real reading, unless it's impossible. These build one.

part of regroup

proof fn extending_keeps_the_start(prices: Prices, start: [Place], place: Place, count: Int) {
  require 0 <= count <= start.size
  claim every position in 0..=count {
    passed_before(start + [place], position) == passed_before(start, position)
  }

  claim prices.spent(start + [place], count) == prices.spent(start, count)
  decreases count

  if count > 0 { extending_keeps_the_start(prices, start, place, count - 1) }
}

// Whether a route has `position` places, leaves `passed` fields passed, and has a certain price.
spec fn Prices.reaches(self, route: [Place], position: Int, passed: Int, spent: Int) -> Bool {
  @is_route(route)
    and route.size == position
    and passed_before(route, position) == passed
    and @spent(route, position) == spent
}

spec fn Prices.extended(self, start: [Place], place: Place) -> [Place] {
  opaque

  spec passed = passed_before(start, start.size)
  claim result == start + [place]
  claim if @is_route(start) and @allows(start.size, passed, place) {
    @reaches(
      result,
      start.size + 1,
      passed_after(passed, place),
      @spent(start, start.size) + @price(start.size, passed, place),
    )
  }

  proof extending_keeps_the_start(self, start, place, start.size)
  start + [place]
}

// The field that gives `onward` its total.
spec fn Prices.best_field(self, position: Int, first: Int) -> Size {
  claim if @onward(position, first) < impossible {
    first <= result < @absences.size
      and @doubt(position, result) < impossible
      and @onward(position, first) == @gap(result) - @gap(first) + @filled(position, result)
  }

  decreases max(@absences.size - first, 0)

  if not (0 <= first < @absences.size) { return 0 }
  if @onward(position, first) == @filled(position, first) { return first }
  @best_field(position, first + 1)
}

// The place that gives `joined` its total.
spec fn Prices.best_join(self, position: Int, passed: Int) -> Place {
  opaque

  claim if @joined(position, passed) < impossible {
    result is :joins(field)
      and @allows(position, passed, result)
      and @joined(position, passed)
        == @price(position, passed, result) + @rest(position + 1, field + 1)
  }

  if 0 < passed <= @absences.size and @joined(position, passed) != @onward(position, passed) {
    return :joins(passed - 1)
  }

  :joins(@best_field(position, passed))
}

// The place that gives `rest` its total.
spec fn Prices.best_place(self, position: Int, passed: Int) -> Place {
  opaque

  require 0 <= position < @skips.size, 0 <= passed < @endings.size
  claim @allows(position, passed, result)
  claim @rest(position, passed)
    == @price(position, passed, result) + @rest(position + 1, passed_after(passed, result))

  total = @rest(position, passed)
  if total == @joined(position, passed) { return @best_join(position, passed) }
  if total == @skips[position] + @rest(position + 1, passed) { return :skipped }
  :starts(@best_field(position, 0))
}

// A route, with the best places for the rest of the values.
spec fn Prices.finished(self, start: [Place]) -> [Place] {
  opaque

  require @is_route(start)
  claim @is_whole(result)
    and every position in 0..start.size { result[position] == start[position] }
  claim @total(result) == @total(start)
  decreases @skips.size - start.size

  if start.size == @skips.size { return start }
  proof passed_is_in_range(self, start, start.size)
  @finished(@extended(start, @best_place(start.size, passed_before(start, start.size))))
}

// The same, if the next value that isn't skipped has to join the open record.
spec fn Prices.finished_by_joining(self, start: [Place]) -> [Place] {
  opaque

  spec joining = @joining(start.size, passed_before(start, start.size))

  require @is_route(start), joining < impossible

  claim @is_whole(result)
    and every position in 0..start.size { result[position] == start[position] }
  claim @total(result) == @spent(start, start.size) + joining and joins_next(result, start.size)

  decreases @skips.size - start.size

  proof passed_is_in_range(self, start, start.size)
  passed = passed_before(start, start.size)
  if @joining(start.size, passed) == @joined(start.size, passed) {
    @finished(@extended(start, @best_join(start.size, passed)))
  } else {
    @finished_by_joining(@extended(start, :skipped))
  }
}

// The `passed` that gives `open` its total.
spec fn Prices.best_to_join(self, position: Int, field: Int) -> Int {
  claim if @open(position, field) < impossible {
    0 < result <= field
      and @prior(position, result) <= @open(position, field)
      and @open(position, field) == @prior(position, result) + @gap(field) - @gap(result)
  }

  if field <= 0 or @open(position, field) == @prior(position, field) { return field }
  @best_to_join(position, field - 1)
}

// The one that gives `ended` its total.
spec fn Prices.best_to_end(self, position: Int, count: Int) -> Int {
  claim if @ended(position, count) < impossible {
    0 <= result < @endings.size
      and @ended(position, count) == @prior(position, result) + @endings[result]
  }

  if count <= 0 or @ended(position, count) != @ended(position, count - 1) { return count - 1 }
  @best_to_end(position, count - 1)
}

// The one that gives `skipping` its total.
spec fn Prices.best_to_skip(self, position: Int, count: Int) -> Int {
  claim if @skipping(position, count) < impossible {
    0 <= result < count
      and 0 <= position < @skips.size
      and @skipping(position, count)
        == @prior(position, result) + @skips[position] + @rest(position + 1, result)
  }

  if count <= 0 or @skipping(position, count) != @skipping(position, count - 1) { return count - 1 }
  @best_to_skip(position, count - 1)
}

// The one that gives `via` its total.
spec fn Prices.best_passed(self, position: Int, place: Place) -> Int {
  opaque

  require 0 <= position < @skips.size
  claim if @via(position, place) < impossible or @arrival(position, place) < impossible {
    @allows(position, result, place)
      and @prior(position, result) < impossible
      and @via(position, place)
        == @prior(position, result)
          + @price(position, result, place)
          + @rest(position + 1, passed_after(result, place))
  }

  match place {
    :skipped => @best_to_skip(position, @endings.size)
    :starts(_) => @best_to_end(position, @endings.size)
    :joins(field) => {
      is_repeat = @by_joining(position, field) != @doubt(position, field) + @open(position, field)
      if is_repeat { field + 1 } else { @best_to_join(position, field) }
    }
  }
}

spec fn Prices.arrival(self, position: Int, place: Place) -> Int {
  match place {
    :joins(field) => @by_joining(position, field)
    :starts(field) => @by_starting(position, field)
    :skipped => impossible
  }
}

// The route that gives `prior` its total.
spec fn Prices.best_start(self, position: Int, passed: Int) -> [Place] {
  opaque

  require 0 <= position <= @skips.size, 0 <= passed < @endings.size
  require @prior(position, passed) < impossible
  claim @reaches(result, position, passed, @prior(position, passed))
  decreases position

  if position == 0 { return [] }
  last = position - 1
  total = @prior(position, passed)
  if total == @prior(last, passed) + @skips[last] {
    return @extended(@best_start(last, passed), :skipped)
  }

  field = passed - 1
  place: Place = if total == @by_joining(last, field) { :joins(field) } else { :starts(field) }
  @extended(@best_start(last, @best_passed(last, place)), place)
}

// The reading that gives `via` its total.
spec fn Prices.best_via(self, position: Int, place: Place) -> [Place] {
  opaque

  require 0 <= position < @skips.size, @via(position, place) < impossible
  claim @is_whole(result) and result[position] == place and @total(result) == @via(position, place)

  @finished(@extended(@best_start(position, @best_passed(position, place)), place))
}

proof fn no_via_is_below_the_lowest(prices: Prices, position: Int, place: Place) {
  require 0 <= position < prices.skips.size
  claim prices.rest(0, 0) <= prices.via(position, place)

  if prices.via(position, place) < impossible {
    no_rest_is_lower(prices, prices.best_via(position, place), 0)
  }
}
