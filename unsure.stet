// Finds the values that a close reading puts elsewhere.

part of regroup

// How much more than the lowest total a close reading may have, in the units of the costs.
pub type Leeway = u16

pub data UnsureValue {
  position: Size,
  // The other place that allows the lowest total.
  second_choice: Place,
  // That total, minus the lowest of the readings that leave the value where it is. So 0 is a tie,
  // and a negative lead means that there's a better fit.
  lead: Int,
}

// `margin` is the leeway times the weight.
fn find_unsure(prices: Prices, places: [Place], margin: Int) -> List<UnsureValue> {
  var rests: List<Rest> = [prices.last_rest()]
  for _ in places { rests.push(prices.rest_before(rests[rests.size - 1])) }
  limit = rests[places.size].totals[0] + margin

  var earlier = List<i128?>.filled(prices.field_count() + 1, none)
  earlier[0] = 0
  var unsure = List<UnsureValue>()
  for position, place in places {
    later = rests[places.size - position - 1]
    arrivals = prices.arrivals(position, earlier)
    next = prices.totals_after(position, earlier, arrivals)
    junction = Junction { earlier, arrivals, skip: prices.skips[position], later: later.totals }
    if junction.second_choice(place) is some((second_choice, total)) and total <= limit {
      kept = junction.total_via(place) else panic("the reading itself gives the value this place")
      unsure.push(UnsureValue { position, second_choice, lead: Int(total - kept) })
    }

    earlier = next
  }

  unsure
}
