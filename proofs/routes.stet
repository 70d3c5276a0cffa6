// Why no reading has a lower total than totals.stet says. A route is the first few places of a
// reading. It only needs the prices, so an importer doesn't repeat these proofs for its own types.

part of regroup

spec fn Prices.allows(self, position: Int, passed: Int, place: Place) -> Bool {
  0 <= position < @skips.size and 0 <= passed < @endings.size and match place {
    :skipped => true
    :starts(field) => field < @absences.size and @doubt(position, field) < impossible
    :joins(field) => field < @absences.size
      and @doubt(position, field) < impossible
      and passed > 0
      and (field >= passed or (field == passed - 1 and @is_repeatable[field]))
  }
}

spec fn Prices.price(self, position: Int, passed: Int, place: Place) -> Int {
  if not @allows(position, passed, place) { return impossible }
  match place {
    :skipped => @skips[position]
    :starts(field) => @endings[passed] + @gap(field) + @doubt(position, field)
    :joins(field) => @gap(max(field, passed)) - @gap(passed) + @doubt(position, field)
  }
}

spec fn Prices.is_route(self, places: [Place]) -> Bool {
  places.size <= @skips.size and every position in 0..places.size {
    @allows(position, passed_before(places, position), places[position])
  }
}

spec fn Prices.is_whole(self, places: [Place]) -> Bool {
  places.size == @skips.size and @is_route(places)
}

// The price of the places before a position.
spec fn Prices.spent(self, places: [Place], position: Int) -> Int {
  if not (0 < position <= places.size) { return 0 }
  last = position - 1
  @spent(places, last) + @price(last, passed_before(places, last), places[last])
}

spec fn Prices.total(self, places: [Place]) -> Int {
  @spent(places, places.size) + @rest(places.size, passed_before(places, places.size))
}

// Whether the first value from a position on that isn't skipped joins the open record.
spec fn joins_next(places: [Place], position: Int) -> Bool {
  decreases max(places.size - position, 0)

  if not (0 <= position < places.size) { return false }
  places[position] is :joins(_)
    or (places[position] is :skipped and joins_next(places, position + 1))
}

proof fn passed_is_in_range(prices: Prices, places: [Place], position: Int) {
  require prices.is_route(places), 0 <= position <= places.size
  claim passed_before(places, position) < prices.endings.size
}

proof fn onward_is_lowest(prices: Prices, position: Int, first: Int, field: Int) {
  require 0 <= first <= field < prices.absences.size
  claim prices.onward(position, first)
    <= prices.gap(field) - prices.gap(first) + prices.filled(position, field)
  decreases field - first

  if first < field { onward_is_lowest(prices, position, first + 1, field) }
}

proof fn no_step_back_is_lower(prices: Prices, position: Int, passed: Int, place: Place) {
  require prices.allows(position, passed, place)

  spec total =
    prices.price(position, passed, place) + prices.rest(position + 1, passed_after(passed, place))
  claim prices.rest(position, passed) <= total
  claim if place is :joins(_) { prices.joining(position, passed) <= total }

  if place is :starts(field) { onward_is_lowest(prices, position, 0, field) }
  if place is :joins(field) and field >= passed {
    onward_is_lowest(prices, position, passed, field)
  }
}

proof fn no_rest_is_lower(prices: Prices, places: [Place], position: Int) {
  require prices.is_whole(places), 0 <= position <= places.size

  spec passed = passed_before(places, position)
  spec left = prices.total(places) - prices.spent(places, position)
  claim prices.rest(position, passed) <= left
  claim if joins_next(places, position) { prices.joining(position, passed) <= left }

  decreases places.size - position

  if position < places.size {
    no_rest_is_lower(prices, places, position + 1)
    no_step_back_is_lower(prices, position, passed_before(places, position), places[position])
  }
}

proof fn open_is_lowest(prices: Prices, position: Int, passed: Int, field: Int) {
  require 0 < passed <= field <= prices.absences.size
  claim prices.open(position, field)
    <= prices.prior(position, passed) + prices.gap(field) - prices.gap(passed)
  decreases field

  if passed < field { open_is_lowest(prices, position, passed, field - 1) }
}

proof fn ended_is_lowest(prices: Prices, position: Int, passed: Int, count: Int) {
  require 0 <= position < prices.skips.size, 0 <= passed < count <= prices.endings.size
  claim prices.ended(position, count) <= prices.prior(position, passed) + prices.endings[passed]
  claim prices.skipping(position, count)
    <= prices.prior(position, passed) + prices.skips[position] + prices.rest(position + 1, passed)
  decreases count

  if passed < count - 1 { ended_is_lowest(prices, position, passed, count - 1) }
}

proof fn no_step_forward_is_lower(prices: Prices, position: Int, passed: Int, place: Place) {
  require prices.allows(position, passed, place)

  spec total = prices.prior(position, passed) + prices.price(position, passed, place)
  spec after = passed_after(passed, place)
  claim prices.prior(position + 1, after) <= total
  claim prices.via(position, place) <= total + prices.rest(position + 1, after)

  ended_is_lowest(prices, position, passed, prices.endings.size)
  if place is :joins(field) and field >= passed { open_is_lowest(prices, position, passed, field) }
}

proof fn no_prior_is_lower(prices: Prices, places: [Place], position: Int) {
  require prices.is_route(places), 0 <= position <= places.size
  claim prices.prior(position, passed_before(places, position)) <= prices.spent(places, position)
  decreases position

  if position > 0 {
    last = position - 1
    no_prior_is_lower(prices, places, last)
    no_step_forward_is_lower(prices, last, passed_before(places, last), places[last])
  }
}

proof fn no_way_via_is_lower(prices: Prices, places: [Place], position: Int) {
  require prices.is_whole(places), 0 <= position < places.size
  claim prices.via(position, places[position]) <= prices.total(places)

  no_prior_is_lower(prices, places, position)
  no_step_forward_is_lower(prices, position, passed_before(places, position), places[position])
  no_rest_is_lower(prices, places, position + 1)
}
