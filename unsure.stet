// Finds the values that a close reading puts elsewhere, and the records that one doesn't have.

part of regroup

// How much more than the lowest total a close reading may have, in the units of the costs.
pub type Leeway = u16

pub data UnsureValue {
  position: Size,
  // The other place that allows the lowest total.
  second_choice: Place,
  // That total, minus the lowest of the readings that leave the value where it is. So 0 is a tie,
  // and a negative lead means that there's a better fit.
  lead: Int,
}

// What the close readings make of one value.
type Verdict {
  unsure: UnsureValue?,
  // Whether one of them has just filled this value's field too, and adds to that record.
  can_be_joined: Bool,
}

// Returns the unsure values, and the indexes of the unsure records.
fn find_unsure<Name, Value: Equal>(
  values: [Value],
  fields: [Field<Name, Value>],
  costs: Costs,
  leeway: Leeway,
  weight: Weight,
  doubts: [List<Doubt?>],
  reading: Reading<Name, Value>,
) -> (List<UnsureValue>, List<Size>) {
  spec places = reading.places
  proved require values.size <= max_size and fields.size <= max_size
  proved require are_doubts_of(values, fields, doubts) and weight == weight_of(values, fields)
  proved require is_winner(values, fields, costs, places)
  proved require is_reading_of(values, fields, costs, reading)
  proved require every record in reading.records { ends_at_last(record) }
  claim result.0.map(unsure => Int(unsure.position))
    == unsure_positions(values, fields, costs, leeway, places, values.size)

  claim every unsure in result.0 { has_second_choice(values, fields, costs, places, unsure) }
  claim result.1.map(index => Int(index))
    == unsure_indexes(values, fields, costs, leeway, places, reading.records.size)

  prices = list_prices(values, fields, costs, weight, doubts)
  proof winner_could_win(values, fields, costs, prices, places)
  verdicts = judge_values(prices, reading.places, margin: leeway * weight)
  spec limit = limit_of(values, fields, leeway, prices)
  prove every position, verdict in verdicts {
    is_unsure_value(values, fields, costs, leeway, places, position) == (verdict.unsure is not none)
      and if verdict.unsure is some(unsure) {
        unsure.position == position and has_second_choice(values, fields, costs, places, unsure)
      }
  } by {
    unsure_value_is_found(values, fields, costs, leeway, prices, places, position, verdict.unsure)
    if verdict.unsure is some(unsure) {
      second_choice_is_right(values, fields, costs, prices, places, limit, unsure)
    }
  }

  var unsure_values = List<UnsureValue>()
  for position, verdict in verdicts {
    invariant unsure_values.map(unsure => Int(unsure.position))
      == unsure_positions(values, fields, costs, leeway, places, position)
    invariant every unsure in unsure_values {
      has_second_choice(values, fields, costs, places, unsure)
    }

    if verdict.unsure is some(unsure) { unsure_values.push(unsure) }
  }

  var unsure_records = List<Size>()
  for index, record in reading.records {
    invariant unsure_records.map(each => Int(each))
      == unsure_indexes(values, fields, costs, leeway, places, index)

    proof cells_give_the_span(values, fields, places, reading.records, index)
    first = record.cells[0].position
    last = record.cells[record.cells.size - 1].position
    proof unsure_record_is_flagged(
      values, fields, costs, leeway, prices, places, verdicts, index, first, last,
    )
    if is_span_unsure(verdicts, first, last) { unsure_records.push(index) }
  }

  (unsure_values, unsure_records)
}

// Has a verdict for each value. `margin` is the leeway times the weight.
fn judge_values(prices: Prices, places: [Place], margin: Int) -> List<Verdict> {
  proved require prices.could_win(places), 0 <= margin <= max_fault_price
  claim result.size == places.size
  claim prices.are_verdicts(places, prices.rest(0, 0) + margin, result)

  var rests = List<Rest>()
  limit = prices.rest_at(0, edit rests).totals[0] + margin

  var earlier = List.filled(prices.field_count() + 1, impossible)
  earlier[0] = 0
  var verdicts = List<Verdict>()
  for position, place in places {
    // The totals meet at this value.
    invariant prices.are_priors(position, earlier) and prices.are_rests(rests, position + 1)

    // The verdicts on those before it are right.
    invariant verdicts.size == position and prices.are_verdicts(places, limit, verdicts)

    proof no_way_via_is_lower(prices, places, position)
    later = prices.rest_at(position + 1, edit rests)
    arrivals = prices.arrivals(position, earlier)
    next = prices.totals_after(position, earlier, arrivals)
    skipped = prices.total_if_skipped(earlier, later)
    junction = Junction { position, arrivals, later: later.totals, skipped }
    verdicts.push(Verdict {
      unsure: unsure_value(prices, junction, place, limit),
      can_be_joined: can_be_joined(prices, place, next, later, limit),
    })

    earlier = next
  }

  verdicts
}

// `limit` is the highest total that a close reading can have.
fn unsure_value(prices: Prices, junction: Junction, place: Place, limit: i128) -> UnsureValue? {
  proved require prices.is_junction(junction), prices.has_place(place)
  proved require prices.via(junction.position, place) <= max(prices.rest(0, 0), 65_535 * max_size)
  proved require limit <= prices.rest(0, 0) + max_fault_price
  claim prices.is_judgment(junction.position, place, limit, result)

  (second_choice, total) = prices.second_choice(junction, place)
  if total > limit { return none }
  proof no_via_is_below_the_lowest(prices, junction.position, place)
  proof no_via_is_below_the_lowest(prices, junction.position, second_choice)
  lead = Int(total - prices.total_via(junction, place))
  UnsureValue { position: junction.position, second_choice, lead }
}

fn can_be_joined(prices: Prices, place: Place, earlier: [i128], later: Rest, limit: i128) -> Bool {
  proved require prices.has_place(place)
  proved require prices.are_priors(later.position, earlier), prices.is_rest(later)
  claim result == prices.is_joinable(later.position - 1, place, limit)

  :starts(field) | :joins(field) = place else return false
  earlier[field + 1] + later.joining[field + 1] <= limit
}

// A reading has a record if it gives the same places to all the values from its first to its last,
// even the skipped ones, and lets no later value join it.
fn is_span_unsure(verdicts: [Verdict], first: Size, last: Size) -> Bool {
  proved require first <= last < verdicts.size
  claim result == is_flagged(verdicts, first, last)

  verdicts[last].can_be_joined
    or verdicts[first..last + 1].any(verdict => verdict.unsure is not none)
}
