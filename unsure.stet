// Finds the values that a close reading puts elsewhere, and the records that one doesn't have.

part of regroup

// How much more than the lowest total a close reading may have, in the units of the costs.
pub type Leeway = u16

pub data UnsureValue {
  position: Size,
  // The other place that allows the lowest total.
  second_choice: Place,
  // That total, minus the lowest of the readings that leave the value where it is. So 0 is a tie,
  // and a negative lead means that there's a better fit.
  lead: Int,
}

// What the close readings make of one value.
type Verdict {
  unsure: UnsureValue?,
  // Whether one of them has just filled this value's field too, and adds to that record.
  can_be_joined: Bool,
}

// Has a verdict for each value. `margin` is the leeway times the weight.
fn judge_values(prices: Prices, places: [Place], margin: Int) -> List<Verdict> {
  proved require places.size == prices.skips.size, every place in places { prices.has_place(place) }

  var rests = List<Rest>()
  limit = prices.rest_at(0, edit rests).totals[0] + margin

  var earlier = List.filled(prices.field_count() + 1, impossible)
  earlier[0] = 0
  var verdicts = List<Verdict>()
  for position, place in places {
    invariant prices.are_priors(position, earlier) and prices.are_rests(rests, position + 1)

    later = prices.rest_at(position + 1, edit rests)
    arrivals = prices.arrivals(position, earlier)
    next = prices.totals_after(position, earlier, arrivals)
    skipped = prices.total_if_skipped(earlier, later)
    junction = Junction { position, arrivals, later: later.totals, skipped }
    verdicts.push(Verdict {
      unsure: unsure_value(prices, junction, place, limit),
      can_be_joined: can_be_joined(place, next, later, limit),
    })

    earlier = next
  }

  verdicts
}

// `limit` is the highest total that a close reading can have.
fn unsure_value(prices: Prices, junction: Junction, place: Place, limit: i128) -> UnsureValue? {
  proved require prices.is_junction(junction), prices.has_place(place)

  (second_choice, total) = prices.second_choice(junction, place)
  if total > limit { return none }
  lead = Int(total - prices.total_via(junction, place))
  UnsureValue { position: junction.position, second_choice, lead }
}

fn can_be_joined(place: Place, earlier: [i128], later: Rest, limit: i128) -> Bool {
  :starts(field) | :joins(field) = place else return false
  earlier[field + 1] + later.joining[field + 1] <= limit
}

// A reading has a record if it gives the same places to all the values from its first to its last,
// even the skipped ones, and lets no later value join it.
fn find_unsure_records<Name, Value>(
  records: [Record<Name, Value>],
  verdicts: [Verdict],
) -> List<Size> {
  var unsure = List<Size>()
  for index, record in records {
    first = record.cells[0].position
    last = record.cells[record.cells.size - 1].position
    if verdicts[first..last + 1].any(verdict => verdict.unsure is not none)
        or verdicts[last].can_be_joined {
      unsure.push(index)
    }
  }

  unsure
}
