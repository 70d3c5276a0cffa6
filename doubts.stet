// Runs the fields' tests. They may be slow, so each runs just once on each value.

part of regroup

// Has a row for each value, with each field's answer.
fn run_tests<Name, Value>(values: [Value], fields: [Field<Name, Value>]) -> List<List<Doubt?>> {
  claim are_doubts_of(values, fields, result)

  var doubts = List<List<Doubt?>>()
  doubts.reserve(values.size)
  for value in values { doubts.push(test_value(value, fields)) }
  doubts
}

fn test_value<Name, Value>(value: Value, fields: [Field<Name, Value>]) -> List<Doubt?> {
  claim is_row_of(value, fields, result)

  var row = List<Doubt?>.filled(fields.size, none)
  for field in 0..fields.size { row[field] = run_test(fields[field], value) }
  row
}

// The highest doubt that any field gives to any value, and at least 1.
fn list_weight<Name, Value>(
  values: [Value],
  fields: [Field<Name, Value>],
  doubts: [List<Doubt?>],
) -> Weight {
  proved require are_doubts_of(values, fields, doubts)
  claim result == weight_of(values, fields)

  var weight: Weight = 1
  for position in 0..values.size {
    // This is the weight of the values that are done.
    invariant weight == weight_of(values[..position], fields)

    for field, answer in doubts[position] {
      invariant weight == max(
        weight_of(values[..position], fields),
        highest_doubt(values[position], fields, field),
      )

      if answer is some(doubt) and doubt > weight { weight = doubt }
    }
  }

  weight
}
