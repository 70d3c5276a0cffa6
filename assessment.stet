// A second way to read a list, which also says how far the reading can be trusted.

part of regroup

pub data Assessment<Name, Value> {
  // Just what `read` returns.
  reading: Reading<Name, Value>,
  // The values that some close reading gives another place, in order.
  unsure_values: List<UnsureValue>,
  // The indexes of the records that some close reading doesn't have, in order.
  unsure_records: List<Size>,
  // The reading with the lowest total, if `reading` is clean and has a higher one.
  better_fit: Reading<Name, Value>?,
}

// Reads a list as `read` does, and compares that reading with the close ones. A reading is close if
// its total is at most the lowest total of all, plus the leeway times the list's weight. Each
// field's test is called once on each value.
pub fn assess<Name: Copy, Value: Copy + Equal>(
  values: [Value],
  fields: [Field<Name, Value>],
  costs: Costs = Costs {},
  leeway: Leeway = 1,
) -> Assessment<Name, Value> {
  claim terminates
  claim if succeeds { run_test.calls.size == values.size * fields.size }

  // Asking never changes the reading.
  claim if read(values, fields, costs) returns plain { identical(result.reading, plain) }
  claim is_reading_of(values, fields, costs, result.reading)
  claim is_winner(values, fields, costs, result.reading.places)

  // The unsure values are just those that some close reading puts elsewhere, in order.
  claim result.unsure_values.map(unsure => Int(unsure.position))
    == unsure_positions(values, fields, costs, leeway, result.reading.places, values.size)

  claim every unsure in result.unsure_values {
    has_second_choice(values, fields, costs, result.reading.places, unsure)
  }

  // The unsure records are just those that some close reading doesn't have, in order.
  claim result.unsure_records.map(index => Int(index)) == unsure_indexes(
    values, fields, costs, leeway, result.reading.places, result.reading.records.size,
  )

  // There's a better fit exactly when some reading has a lower total. That only happens to a clean
  // reading.
  claim (result.better_fit is none)
    == has_lowest_total(values, fields, costs, result.reading.places)
  claim if result.better_fit is some(better) {
    result.reading.damage.is_empty()
      and not better.damage.is_empty()
      and is_reading_of(values, fields, costs, better)
      and is_first_by_total(values, fields, costs, better.places)
  }

  check_sizes(values.size, fields.size)
  doubts = run_tests(values, fields)
  weight = list_weight(values, fields, doubts)
  reading = gather_reading(values, fields, costs, best_assignment(values, fields, costs, doubts))
  (unsure_values, unsure_records) =
    find_unsure(values, fields, costs, leeway, weight, doubts, reading)

  // A damaged reading already has the lowest total.
  better_fit = if reading.penalty.damage == 0 {
    cheapest_if_damaged(values, fields, costs, weight, doubts)
  } else {
    none
  }

  // This step keeps the proof quick.
  prove if reading.penalty.damage > 0 { has_lowest_total(values, fields, costs, reading.places) }
  Assessment { reading, unsure_values, unsure_records, better_fit }
}

// Of equal totals the one with less damage wins, so this beats every clean reading outright.
fn cheapest_if_damaged<Name: Copy, Value: Copy + Equal>(
  values: [Value],
  fields: [Field<Name, Value>],
  costs: Costs,
  weight: Weight,
  take doubts: List<List<Doubt?>>,
) -> Reading<Name, Value>? {
  proved require values.size <= max_size and fields.size <= max_size
  proved require are_doubts_of(values, fields, doubts) and weight == weight_of(values, fields)
  claim if result is some(cheapest) {
    cheapest.penalty.damage > 0
      and is_reading_of(values, fields, costs, cheapest)
      and is_first_by_total(values, fields, costs, cheapest.places)
  }

  claim if result is none {
    every places: List<Place> {
      if is_winner(values, fields, costs, places) {
        has_lowest_total(values, fields, costs, places)
      }
    }
  }

  cheapest = cheapest_assignment(values, fields, costs, weight, doubts)
  if cheapest.penalty.damage == 0 { none } else { gather_reading(values, fields, costs, cheapest) }
}
