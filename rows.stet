// A reading as a table, with a column for each field.

part of regroup

pub data Row<Value> {
  // The index of the record that these values are from.
  record: Size,
  // One for each field, in order. It's none where this row has no value for the field.
  entries: List<Value?>,
}

// Returns a row for each record, in order. An entry holds one value, so each further value of a
// repeatable field continues its record on a new row. Pass the fields that the list was read with.
// Their tests aren't run.
pub fn Reading.rows<Name, Value: Copy>(self, fields: [Field<Name, Value>]) -> List<Row<Value>> {
  var rows = List<Row<Value>>()
  for index, record in @records {
    var entries = List<Value?>.filled(fields.size, none)
    for cell in record.cells {
      // Fields may share a name, so only the place says which column is meant.
      :starts(field) | :joins(field) = @places[cell.position] else {
        panic("a record has a value that was skipped")
      }

      if entries[field] is not none {
        rows.push(Row { record: index, entries })
        entries = List<Value?>.filled(fields.size, none)
      }

      entries[field] = some(cell.value)
    }

    rows.push(Row { record: index, entries })
  }

  rows
}
