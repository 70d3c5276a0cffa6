// The lowest total of the readings that give a value a certain place. As in search.stet, all that
// earlier values mean to later ones is `passed`. So it's the lowest total of the values up to that
// one, which is found going forward, plus that of the rest, which is found going backward.

part of regroup

// The lowest totals of the values from a position on, indexed by `passed`.
type Rest {
  position: Size,
  totals: List<i128>,
  // The same, if the first of them that isn't skipped joins the open record.
  joining: List<i128>,
}

// The lowest totals of the values up to and including one, indexed by the field that it goes in.
type Arrivals { joins: List<i128>, starts: List<i128> }

// Rests are worked out backward but used forward, and they'd take several times the memory of
// `read` if all were kept. So this keeps one in every `stride`, and the few that are due next, with
// the nearest last. No rest is worked out more than twice if the positions are asked for in order.
fn Prices.rest_at(self, position: Size, edit kept: List<Rest>) -> Rest {
  stride = @value_count().isqrt() + 1
  var rest = kept.pop() else @last_rest()
  while rest.position > position {
    before = @rest_before(rest)
    if rest.position % stride == 0 or rest.position - position < stride { kept.push(rest) }
    rest = before
  }

  rest
}

fn Prices.last_rest(self) -> Rest {
  Rest {
    position: @value_count(),
    totals: @endings.map(price => i128(price)),
    joining: List.filled(@field_count() + 1, impossible),
  }
}

fn Prices.rest_before(self, later: Rest) -> Rest {
  position = later.position - 1
  doubts = @doubts[position]
  skip = @skips[position]
  var totals = later.totals.map(total => skip + total)
  var joining = later.joining.map(total => skip + total)

  // The lowest total if the value goes in a field that's done, with those up to it all due.
  var onward = impossible
  for field in reverse 0..@field_count() {
    filled = doubt_price(doubts[field]) + later.totals[field + 1]
    joined = if @is_repeatable[field] { min(filled, onward) } else { onward }
    totals[field + 1] = min(totals[field + 1], joined)
    joining[field + 1] = min(joining[field + 1], joined)
    onward = min(filled, @absences[field] + onward)
  }

  for passed in 0..totals.size {
    totals[passed] = min(totals[passed], @endings[passed] + onward)
  }

  Rest { position, totals, joining }
}

// `earlier` has the lowest totals of the values before this one, indexed by `passed`.
fn Prices.arrivals(self, position: Size, earlier: [i128]) -> Arrivals {
  // The lowest totals with a field due next, in a new record and in the open one.
  var in_new = impossible, in_open = impossible
  for passed, total in earlier { in_new = min(in_new, total + @endings[passed]) }

  var joins = List.filled(@field_count(), impossible), starts = copy joins
  for field, answer in @doubts[position] {
    joined = if @is_repeatable[field] { min(earlier[field + 1], in_open) } else { in_open }
    joins[field] = joined + doubt_price(answer)
    starts[field] = in_new + doubt_price(answer)
    in_open = min(in_open + @absences[field], earlier[field + 1])
    in_new += @absences[field]
  }

  Arrivals { joins, starts }
}

// What `earlier` is for the next value.
fn Prices.totals_after(self, position: Size, earlier: [i128], arrivals: Arrivals) -> List<i128> {
  skip = @skips[position]
  List.filled_by(earlier.size, passed => {
    skipped = earlier[passed] + skip
    if passed == 0 { return skipped }
    min(skipped, min(arrivals.joins[passed - 1], arrivals.starts[passed - 1]))
  })
}

// All that's needed to try one value in each place.
type Junction { earlier: [i128], arrivals: Arrivals, skip: Price, later: [i128] }

// The lowest total of a whole reading that gives the value this place.
fn Junction.total_via(self, place: Place) -> i128 {
  match place {
    :joins(field) => @arrivals.joins[field] + @later[field + 1]
    :starts(field) => @arrivals.starts[field] + @later[field + 1]
    :skipped => {
      var lowest = impossible
      for passed, total in @earlier { lowest = min(lowest, total + @skip + @later[passed]) }
      lowest
    }
  }
}

// The other place that allows the lowest total, and that total, which is impossible if there's
// none.
fn Junction.second_choice(self, chosen: Place) -> (Place, i128) {
  field_count = @arrivals.joins.size
  var best = (chosen, impossible)
  for rank in 0..2 * field_count + 1 {
    place = place_of_rank(rank, field_count)
    total = @total_via(place)
    if total < best.1 and place != chosen { best = (place, total) }
  }

  best
}

// Counts through the places in the order in which they win a tie.
fn place_of_rank(rank: Int, field_count: Size) -> Place {
  if rank < field_count {
    :joins(rank)
  } else if rank < 2 * field_count {
    :starts(rank - field_count)
  } else {
    :skipped
  }
}
