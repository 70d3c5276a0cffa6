// The lowest total of the readings that give a value a certain place. As in search.stet, all that
// earlier values mean to later ones is `passed`. So it's the lowest total of the values up to that
// one, which is found going forward, plus that of the rest, which is found going backward.

part of regroup

// The lowest totals of the values from a position on, indexed by `passed`.
type Rest {
  position: Size,
  totals: List<i128>,
  // The same, if the first of them that isn't skipped joins the open record.
  joining: List<i128>,
}

// The lowest totals of the values up to and including one, indexed by the field that it goes in.
type Arrivals { joins: List<i128>, starts: List<i128> }

// Rests are worked out backward but used forward, and they'd take several times the memory of
// `read` if all were kept. So this keeps one in every `stride`, and the few that are due next, with
// the nearest last. No rest is worked out more than twice if the positions are asked for in order.
fn Prices.rest_at(self, position: Size, edit kept: List<Rest>) -> Rest {
  proved require position <= @skips.size, @are_rests(kept, position)
  claim @is_rest(result) and result.position == position and @are_rests(kept, position + 1)

  stride = @value_count().isqrt() + 1
  var rest = kept.pop() else @last_rest()
  nearest = rest.position
  for done in reverse position..nearest {
    invariant @is_rest(rest) and rest.position == done and @are_rests(kept, done + 1)

    before = @rest_before(rest)
    if rest.position % stride == 0 or rest.position - position < stride { kept.push(rest) }
    rest = before
  }

  rest
}

fn Prices.last_rest(self) -> Rest {
  claim @is_rest(result) and result.position == @skips.size

  Rest {
    position: @value_count(),
    totals: @endings.map(price => i128(price)),
    joining: List.filled(@field_count() + 1, impossible),
  }
}

fn Prices.rest_before(self, later: Rest) -> Rest {
  proved require @is_rest(later), later.position > 0
  claim @is_rest(result) and result.position == later.position - 1

  position = later.position - 1
  doubts = @doubts[position]
  skip = @skips[position]
  var totals = later.totals.map(total => skip + total)
  var joining = later.joining.map(total => skip + total)

  // The lowest total if the value goes in one of the fields that are done, and the first is due.
  var onward = impossible
  for field in reverse 0..@field_count() {
    invariant onward == @onward(position, field)
    invariant totals.size == @endings.size and every passed in 0..totals.size {
      skipped = skip + @rest(position + 1, passed)
      totals[passed]
        == if passed > field { min(skipped, @joined(position, passed)) } else { skipped }
    }

    invariant joining.size == @endings.size and every passed in 0..joining.size {
      joining[passed]
        == if passed > field { @joining(position, passed) } else { skip + later.joining[passed] }
    }

    filled = doubt_price(doubts[field]) + later.totals[field + 1]
    joined = if @is_repeatable[field] { min(filled, onward) } else { onward }
    totals[field + 1] = min(totals[field + 1], joined)
    joining[field + 1] = min(joining[field + 1], joined)
    onward = min(filled, @absences[field] + onward)
  }

  for passed in 0..totals.size {
    totals[passed] = min(totals[passed], @endings[passed] + onward)
  }

  Rest { position, totals, joining }
}

// `earlier` has the lowest totals of the values before this one, indexed by `passed`.
fn Prices.arrivals(self, position: Size, earlier: [i128]) -> Arrivals {
  proved require position < @skips.size, @are_priors(position, earlier)
  claim @are_arrivals(position, result)

  // The lowest totals with a field due next, in a new record and in the open one.
  var in_new = impossible, in_open = impossible
  for passed, total in earlier {
    invariant in_new == @ended(position, passed)

    in_new = min(in_new, total + @endings[passed])
  }

  var joins = List.filled(@field_count(), impossible), starts = copy joins
  for field, answer in @doubts[position] {
    invariant in_new == @ended(position, @endings.size) + @gap(field)
    invariant in_open == @open(position, field)
    invariant every done in 0..field {
      joins[done] == @by_joining(position, done) and starts[done] == @by_starting(position, done)
    }

    joined = if @is_repeatable[field] { min(earlier[field + 1], in_open) } else { in_open }
    joins[field] = joined + doubt_price(answer)
    starts[field] = in_new + doubt_price(answer)
    in_open = min(in_open + @absences[field], earlier[field + 1])
    in_new += @absences[field]
  }

  Arrivals { joins, starts }
}

// What `earlier` is for the next value.
fn Prices.totals_after(self, position: Size, earlier: [i128], arrivals: Arrivals) -> List<i128> {
  proved require position < @skips.size
  proved require @are_priors(position, earlier), @are_arrivals(position, arrivals)
  claim @are_priors(position + 1, result)

  skip = @skips[position]
  List.filled_by(earlier.size, passed => {
    skipped = earlier[passed] + skip
    if passed == 0 { return skipped }
    min(skipped, min(arrivals.joins[passed - 1], arrivals.starts[passed - 1]))
  })
}

fn Prices.total_if_skipped(self, earlier: [i128], later: Rest) -> i128 {
  spec position = later.position - 1
  proved require position >= 0, @are_priors(position, earlier), @is_rest(later)
  claim result == @via(position, :skipped)

  skip = @skips[later.position - 1]
  var lowest = impossible
  for passed, total in earlier { lowest = min(lowest, total + skip + later.totals[passed]) }

  lowest
}

// All that's needed to try one value in each place.
type Junction { position: Size, arrivals: Arrivals, later: [i128], skipped: i128 }

// The lowest total of a whole reading that gives the value this place.
fn Prices.total_via(self, junction: Junction, place: Place) -> i128 {
  proved require @is_junction(junction), @has_place(place)
  claim result == @via(junction.position, place)

  match place {
    :joins(field) => junction.arrivals.joins[field] + junction.later[field + 1]
    :starts(field) => junction.arrivals.starts[field] + junction.later[field + 1]
    :skipped => junction.skipped
  }
}

// The other place that allows the lowest total, and that total. If there's none, it's impossible.
fn Prices.second_choice(self, junction: Junction, chosen: Place) -> (Place, i128) {
  spec position = junction.position
  proved require @is_junction(junction)
  claim every other: Place { other == chosen or result.1 <= @via(position, other) }
  claim if result.1 < impossible {
    @is_second(position, chosen, result.0) and result.1 == @via(position, result.0)
  }

  var best = (chosen, impossible)
  for rank in 0..2 * @field_count() + 1 {
    invariant best.1 == impossible
      or (best.1 < impossible
        and best.0 != chosen
        and @has_place(best.0)
        and best.1 == @via(position, best.0)
        and rank_of(best.0, @absences.size) < rank)
    invariant every other: Place {
      if other != chosen and @has_place(other) and rank_of(other, @absences.size) < rank {
        best.1 < @via(position, other)
          or (best.1 == @via(position, other)
            and (best.1 == impossible or other == best.0 or best.0.is_preferred_to(other)))
      }
    }

    place = place_of_rank(rank, @field_count())
    total = @total_via(junction, place)
    if total < best.1 and place != chosen { best = (place, total) }
  }

  best
}

// Counts through the places in the order in which they win a tie.
fn place_of_rank(rank: Int, field_count: Size) -> Place {
  proved require 0 <= rank <= 2 * field_count

  if rank < field_count {
    :joins(rank)
  } else if rank < 2 * field_count {
    :starts(rank - field_count)
  } else {
    :skipped
  }
}
