// Lays a reading out as a table, with a column for each field.

part of regroup

pub data Row<Value> {
  // The index of the record that these values are from.
  record: Size,
  // One for each field, in order. It's none where this row has no value for the field.
  entries: List<Value?>,
}

// Returns a row for each record, in order. An entry holds one value, so each further value of a
// repeatable field continues its record on a new row. Pass the fields that the list was read with.
// It panics if a value's column is absent, or has another name. The fields' tests aren't run.
pub fn Reading.rows<Name: Equal, Value: Copy>(
  self,
  fields: [Field<Name, Value>],
) -> List<Row<Value>> {
  claim terminates
  claim run_test never called
  claim every row in result { row.entries.size == fields.size }

  // No value is in another field's column, or in another record's row.
  claim every row in result { is_from_its_record(self, row) }

  // Whatever fields are passed, no value comes out under another name than it was read with.
  claim every row in result {
    are_under_their_names(fields, @records[row.record], row.entries)
  }

  // Each record has its rows in turn, and only gets another for a column that's already filled.
  claim follow_records(result, @records.size)

  // Read row by row, the table has just the records' values: none is lost, doubled or moved.
  claim if has_ordered_records(self, fields) {
    identical(values_in_rows(result), values_in_records(@places, @records))
  }

  // Unless a field is repeatable, each record has just one row.
  claim if has_single_values(self, fields) {
    result.size == @records.size and every index, row in result { row.record == index }
  }

  var rows = List<Row<Value>>()
  for index, record in @records {
    invariant is_between_records(self, fields, index, rows)

    var entries = List<Value?>.filled(fields.size, none)
    for done, cell in record.cells {
      invariant is_within_record(self, fields, index, done, rows, entries)

      column = column_of(cell, @places, fields)

      // A second value for a column continues the record on a new row.
      if entries[column] is not none {
        rows.push(Row { record: index, entries })
        entries = List<Value?>.filled(fields.size, none)
      }

      proof filling_adds_a_value(index, entries, column, cell.value)
      entries[column] = some(cell.value)
    }

    rows.push(Row { record: index, entries })
  }

  rows
}

// The index of the field that a cell was read into. Fields may share a name, so only its place says
// which that is. It panics unless `fields` has a field of the same name there.
fn column_of<Name: Equal, Value>(
  cell: Cell<Name, Value>,
  places: [Place],
  fields: [Field<Name, Value>],
) -> Size {
  some(:starts(column) | :joins(column)) = places.get(cell.position) else {
    panic("the reading's records don't match its places")
  }

  if column >= fields.size { panic("the list was read with more fields than these") }
  if not is_same_name(cell.field, fields[column].name) {
    panic("a value was read into a field with another name than its column has")
  }

  column
}

// A name such as a NaN isn't equal to itself, and mustn't get its own field refused.
fn is_same_name<Name: Equal>(first: Name, second: Name) -> Bool {
  first == second or (first != first and second != second)
}
