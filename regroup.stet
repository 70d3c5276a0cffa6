// Regroups a flat list of values into records with a known order of fields, and recovers its place
// after missing, repeated or stray values.

pub module

// What a caller passes in: the fields, and the costs of damage.
part field, penalty

// What `read` gives back, and the code that builds its records, its reports and its table.
part reading, damage, rows

// How `read` chooses. It runs the fields' tests, asks whether any reading is clean, and then
// searches for the best one.
part doubts, clean, search

// `assess`, and how it finds what's unsure. It prices each place, works out the lowest total with
// a value in each, and compares those.
part assessment, prices, totals, unsure

// The terms that the claims are written in. Each file is named for the one whose results it
// describes, and none of them is compiled.
part terms/reading, terms/damage, terms/rows, terms/assessment

// Why the claims of `read` and `rows` hold. Only the prover needs these.
part proofs/choices, proofs/clean, proofs/least, proofs/reports, proofs/scale, proofs/ties
part proofs/rows

// The same for `assess`.
part proofs/records, proofs/routes, proofs/totals, proofs/verdicts, proofs/witnesses

// Returns the clean reading with the least doubt. If none is clean, it returns the reading with the
// lowest total, which is its damage times the list's weight, plus its doubt. The weight is the
// highest doubt that any field gives to any value, and at least 1. There always is a reading, since
// any value can be skipped. Each field's test is called once on each value.
pub fn read<Name: Copy, Value: Copy + Equal>(
  values: [Value],
  fields: [Field<Name, Value>],
  costs: Costs = Costs {},
) -> Reading<Name, Value> {
  claim terminates
  claim if succeeds { run_test.calls.size == values.size * fields.size }

  // The result is a true reading of the list, and no other is better. Both are spelled out below.
  claim is_reading_of(values, fields, costs, result)
  claim is_winner(values, fields, costs, result.places)

  // A list that can be read without damage is never called damaged.
  claim every other: List<Place> {
    if is_allowed(values, fields, other) and score_of(values, fields, costs, other).damage == 0 {
      result.damage.is_empty()
    }
  }

  check_sizes(values.size, fields.size)
  assignment = best_assignment(values, fields, costs, run_tests(values, fields))
  gather_reading(values, fields, costs, assignment)
}

// What holds of any reading that `read` or `assess` returns, whatever it costs.
pub spec fn is_reading_of<Name, Value: Equal>(
  values: [Value],
  fields: [Field<Name, Value>],
  costs: Costs,
  reading: Reading<Name, Value>,
) -> Bool {
  places = reading.places
  faults = faults_of(values, fields, places)

  // The places make a reading, and the rest of the result describes that reading.
  is_allowed(values, fields, places)
    and are_records_of(values, fields, places, reading.records)
    and are_numbered(places, places.size, reading.records)
    and are_skipped_by(values, places, reading.skipped)
    and reading.penalty.score() == score_of(values, fields, costs, places)
    and cost_of_damage(reading.damage, costs) == reading.penalty.damage
    // Each of its faults is reported once, in order, and nothing else is.
    and every fault: Fault { faults.has(fault) == is_fault(values, fields, places, fault) }
    and are_in_order(faults)
    and are_reports_of(fields, faults, reading.damage)
    // The reports agree with the skipped list, and with the gaps in the records.
    and skips_match_reports(reading.skipped, reading.damage)
    and gaps_are_reported(fields, places, reading.records, reading.damage)
    and reported_gaps_are_real(fields, places, reading.records, reading.damage)
    // No value is lost or made up.
    and reading.records.sum(record => record.cells.size) + reading.skipped.size == values.size
    and every record in reading.records {
      // A record's fields are in order, and only a repeatable one has several values.
      is_in_field_order(fields, places, record)
        // It has no value under the name of a field that rejects it.
        and every cell in record.cells { is_accepted(fields, cell) }
    }
}

// Whether a reading beats all the others.
spec fn is_winner<Name, Value: Equal>(
  values: [Value],
  fields: [Field<Name, Value>],
  costs: Costs,
  places: [Place],
) -> Bool {
  is_allowed(values, fields, places)
    and every other: List<Place> { beats(values, fields, costs, places, other) }
}

// Whether a reading is as good as another, and comes first if they cost the same.
pub spec fn beats<Name, Value: Equal>(
  values: [Value],
  fields: [Field<Name, Value>],
  costs: Costs,
  places: [Place],
  other: [Place],
) -> Bool {
  score = score_of(values, fields, costs, places)
  rival = score_of(values, fields, costs, other)
  is_allowed(values, fields, places)
    and if is_allowed(values, fields, other) {
      score.is_as_good_as(rival, weight_of(values, fields))
        and (rival != score or wins_tie(places, other))
    } else {
      true
    }
}

// Multiplying all the doubts by the same positive whole number moves no value.
pub proof fn scaling_moves_no_value<Name: Copy, Value: Copy + Equal>(
  values: [Value],
  fields: [Field<Name, Value>],
  scaled: [Field<Name, Value>],
  costs: Costs,
  factor: Int,
) {
  require are_scaled(values, fields, scaled, factor)
  claim if read(values, fields, costs) returns first {
    if read(values, scaled, costs) returns second { first.places == second.places }
  }

  if read(values, fields, costs) returns first {
    if read(values, scaled, costs) returns second {
      winners_are_the_same(values, fields, scaled, costs, factor, first.places, second.places)
    }
  }
}
