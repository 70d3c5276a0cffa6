// Runs the fields' tests. They may be slow, so each runs once on each value, and the answers are
// kept.

part of regroup

// Has a row for each value, with each field's answer.
fn run_tests<Name, Value>(values: [Value], fields: [Field<Name, Value>]) -> List<List<Doubt?>> {
  claim are_doubts_of(values, fields, result)

  var doubts = List<List<Doubt?>>()
  doubts.reserve(values.size)
  for value in values { doubts.push(test_value(value, fields)) }
  doubts
}

fn test_value<Name, Value>(value: Value, fields: [Field<Name, Value>]) -> List<Doubt?> {
  claim is_row_of(value, fields, result)

  var row = List<Doubt?>.filled(fields.size, none)
  for field in 0..fields.size { row[field] = run_test(fields[field], value) }
  row
}
