// Regroups a flat list of values into records with a known order of fields, and recovers its place
// after missing, repeated or stray values.

pub module

// What a caller passes in: the fields, and the costs of damage.
part field, penalty

// What `read` gives back, and the code that builds its records, its reports and its table.
part reading, damage, rows

// How `read` chooses. It runs the fields' tests, asks whether any reading is clean, and then
// searches for the best one.
part doubts, clean, search

// `assess`, and how it finds what's unsure. It prices each place, works out the lowest total with
// a value in each, and compares those.
part assessment, prices, totals, unsure

// The terms that the claims are written in. Each file is named for the one whose results it
// describes, and none of them is compiled.
part terms/reading, terms/damage, terms/rows, terms/assessment

// Why the claims of `read` and `rows` hold. Only the prover needs these.
part proofs/choices, proofs/clean, proofs/least, proofs/reports, proofs/scale, proofs/ties
part proofs/rows

// The same for `assess`.
part proofs/records, proofs/routes, proofs/totals, proofs/verdicts, proofs/witnesses

// Returns the clean reading with the least doubt. If none is clean, it returns the reading with the
// lowest total, which is its damage times the list's weight, plus its doubt. The weight is the
// highest doubt that any field gives to any value, and at least 1. There always is a reading, since
// any value can be skipped. Each field's test is called once on each value.
pub fn read<Name: Copy, Value: Copy + Equal>(
  values: [Value],
  fields: [Field<Name, Value>],
  costs: Costs = Costs {},
) -> Reading<Name, Value> {
  claim terminates
  claim if succeeds { run_test.calls.size == values.size * fields.size }

  // The places make a reading, and the rest of the result describes that reading.
  claim is_allowed(values, fields, result.places)
  claim are_records_of(values, fields, result.places, result.records)
  claim are_skipped_by(values, result.places, result.skipped)
  claim result.penalty.score() == score_of(values, fields, costs, result.places)
  claim cost_of_damage(result.damage, costs) == result.penalty.damage

  // Each of the reading's faults is reported once, in order, and nothing else is.
  claim every fault: Fault {
    faults_of(values, fields, result.places).has(fault)
      == is_fault(values, fields, result.places, fault)
  }

  claim are_in_order(faults_of(values, fields, result.places))
  claim are_reports_of(fields, faults_of(values, fields, result.places), result.damage)

  // The reports agree with the skipped list, and with the gaps in the records.
  claim skips_match_reports(result.skipped, result.damage)
  claim gaps_are_reported(fields, result.places, result.records, result.damage)
  claim reported_gaps_are_real(fields, result.places, result.records, result.damage)

  // No reading is better.
  claim every other: List<Place> {
    if is_allowed(values, fields, other) {
      result.penalty.score()
        .is_as_good_as(score_of(values, fields, costs, other), weight_of(values, fields))
    }
  }

  // Of those that cost the same, it's the first.
  claim every other: List<Place> {
    if is_allowed(values, fields, other)
        and score_of(values, fields, costs, other) == result.penalty.score() {
      wins_tie(result.places, other)
    }
  }

  // A list that can be read without damage is never called damaged.
  claim every other: List<Place> {
    if is_allowed(values, fields, other) and score_of(values, fields, costs, other).damage == 0 {
      result.damage.is_empty()
    }
  }

  // A record's fields are in order, and only a repeatable one has several values.
  claim every record in result.records { is_in_field_order(fields, result.places, record) }

  // No value is lost or made up.
  claim result.records.sum(record => record.cells.size) + result.skipped.size == values.size

  // No record has a value under the name of a field that rejects it.
  claim every record in result.records {
    every cell in record.cells { is_accepted(fields, cell) }
  }

  check_sizes(values.size, fields.size)
  assignment = best_assignment(values, fields, costs, run_tests(values, fields))
  gather_reading(values, fields, costs, assignment)
}

// Multiplying all the doubts by the same positive whole number moves no value.
pub proof fn scaling_moves_no_value<Name: Copy, Value: Copy + Equal>(
  values: [Value],
  fields: [Field<Name, Value>],
  scaled: [Field<Name, Value>],
  costs: Costs,
  factor: Int,
) {
  require are_scaled(values, fields, scaled, factor)
  claim if read(values, fields, costs) returns first {
    if read(values, scaled, costs) returns second { first.places == second.places }
  }

  if read(values, fields, costs) returns first {
    if read(values, scaled, costs) returns second {
      winners_are_the_same(values, fields, scaled, costs, factor, first.places, second.places)
    }
  }
}
