// The lowest total of the readings that give a value a certain place. As in search.stet, all that
// earlier values mean to later ones is `passed`. So it's the lowest total of the values up to that
// one, which is found going forward, plus that of the rest, which is found going backward.

part of regroup

// The lowest totals of the values from a position on, indexed by `passed`.
type Rest {
  position: Size,
  totals: List<i128>,
  // The same, if the first of them that isn't skipped joins the open record.
  joining: List<i128?>,
}

// The lowest totals of the values up to and including one, indexed by the field that it goes in.
type Arrivals { joins: List<i128?>, starts: List<i128?> }

// Rests are worked out backward but used forward, and they'd take several times the memory of
// `read` if all were kept. So this keeps one in every `stride`, and the few that are due next, with
// the nearest last. No rest is worked out more than twice if the positions are asked for in order.
fn Prices.rest_at(self, position: Size, edit kept: List<Rest>) -> Rest {
  stride = @value_count().isqrt() + 1
  var rest = kept.pop() else @last_rest()
  while rest.position > position {
    before = @rest_before(rest)
    if rest.position % stride == 0 or rest.position - position < stride { kept.push(rest) }
    rest = before
  }

  rest
}

fn Prices.last_rest(self) -> Rest {
  Rest {
    position: @value_count(),
    totals: List.filled_by(@field_count() + 1, passed => @ending(passed)),
    joining: List.filled(@field_count() + 1, none),
  }
}

fn Prices.rest_before(self, later: Rest) -> Rest {
  position = later.position - 1
  doubts = @doubts[position]

  // For each `passed`, the lowest total if the value joins the open record.
  var joined = List<i128?>.filled(@field_count() + 1, none)

  // The lowest total if it starts a record in one of the fields that are done.
  var started: i128? = none
  for field in reverse 0..@field_count() {
    filled = doubts[field].map(doubt => later.totals[field + 1] + doubt)
    repeated = if @is_repeatable[field] { filled } else { none }
    joined[field + 1] = lower(repeated, added(started, -@gaps[field + 1]))
    started = lower(added(filled, @gaps[field]), started)
  }

  totals = List.filled_by(@field_count() + 1, passed => {
    skipped = @skips[position] + later.totals[passed]
    placed = lower(joined[passed], added(started, @ending(passed)))
    if placed is some(total) { min(total, skipped) } else { skipped }
  })

  joining = List.filled_by(@field_count() + 1, passed => {
    lower(joined[passed], added(later.joining[passed], @skips[position]))
  })

  Rest { position, totals, joining }
}

// `earlier` has the lowest totals of the values before this one, indexed by `passed`.
fn Prices.arrivals(self, position: Size, earlier: [i128?]) -> Arrivals {
  var ended: i128? = none
  for passed, total in earlier { ended = lower(ended, added(total, @ending(passed))) }

  var joins = List<i128?>.filled(@field_count(), none), starts = copy joins

  // The lowest total with a record open, and its next value due in this field.
  var advanced: i128? = none
  for field, answer in @doubts[position] {
    if answer is some(doubt) {
      repeated = if @is_repeatable[field] { earlier[field + 1] } else { none }
      joins[field] = added(lower(repeated, advanced), doubt)
      starts[field] = added(ended, @gaps[field] + doubt)
    }

    advanced = lower(added(advanced, @gaps[field + 1] - @gaps[field]), earlier[field + 1])
  }

  Arrivals { joins, starts }
}

// What `earlier` is for the next value.
fn Prices.totals_after(self, position: Size, earlier: [i128?], arrivals: Arrivals) -> List<i128?> {
  List.filled_by(earlier.size, passed => {
    skipped = added(earlier[passed], @skips[position])
    if passed == 0 { return skipped }
    lower(skipped, lower(arrivals.joins[passed - 1], arrivals.starts[passed - 1]))
  })
}

// All that's needed to try one value in each place.
type Junction { earlier: [i128?], arrivals: Arrivals, skip: Price, later: [i128] }

// The lowest total of a whole reading that gives the value this place, or none if there's none.
fn Junction.total_via(self, place: Place) -> i128? {
  match place {
    :joins(field) => added(@arrivals.joins[field], @later[field + 1])
    :starts(field) => added(@arrivals.starts[field], @later[field + 1])
    :skipped => {
      var lowest: i128? = none
      for passed, total in @earlier { lowest = lower(lowest, added(total, @later[passed])) }
      added(lowest, @skip)
    }
  }
}

// The other place that allows the lowest total, and that total. It's none if there's no other.
fn Junction.second_choice(self, chosen: Place) -> (Place, i128)? {
  field_count = @arrivals.joins.size
  var best: (Place, i128)? = none
  for rank in 0..2 * field_count + 1 {
    place = place_of_rank(rank, field_count)
    if place != chosen and @total_via(place) is some(total) {
      if best is not some((_, lowest)) or total < lowest { best = (place, total) }
    }
  }

  best
}

// Counts through the places in the order in which they win a tie.
fn place_of_rank(rank: Int, field_count: Size) -> Place {
  if rank < field_count {
    :joins(rank)
  } else if rank < 2 * field_count {
    :starts(rank - field_count)
  } else {
    :skipped
  }
}
