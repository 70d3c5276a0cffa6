// A reading as a table, with a column for each field.

part of regroup

pub data Row<Value> {
  // The index of the record that these values are from.
  record: Size,
  // One for each field, in order. It's none where this row has no value for the field.
  entries: List<Value?>,
}

// Returns a row for each record, in order. An entry holds one value, so each further value of a
// repeatable field continues its record on a new row. Pass the fields that the list was read with.
// Their tests aren't run.
pub fn Reading.rows<Name, Value: Copy>(self, fields: [Field<Name, Value>]) -> List<Row<Value>> {
  claim terminates
  claim run_test never called
  claim every row in result { row.entries.size == fields.size }

  // No value is in another field's column, or in another record's row.
  claim every row in result { is_from_its_record(self, row) }

  // Each record has its rows in turn, and only gets another for a column that's already filled.
  claim follow_records(result, @records.size)

  var rows = List<Row<Value>>()
  for index, record in @records {
    invariant every row in rows {
      row.entries.size == fields.size and is_from_its_record(self, row)
    }

    invariant follow_records(rows, index)

    var entries = List<Value?>.filled(fields.size, none)
    for cell in record.cells {
      invariant every row in rows {
        row.entries.size == fields.size and is_from_its_record(self, row)
      }

      invariant entries.size == fields.size and are_entries_of(@places, record, entries)
      invariant follow_records(rows, index)
        or (follow_records(rows, index + 1)
          and share_a_column(rows[rows.size - 1].entries, entries))

      // Fields may share a name, so only the place says which column is meant.
      some(:starts(field) | :joins(field)) = @places.get(cell.position) else {
        panic("the reading's records don't match its places")
      }

      if field >= fields.size { panic("the list was read with more fields than these") }
      if entries[field] is not none {
        rows.push(Row { record: index, entries })
        entries = List<Value?>.filled(fields.size, none)
      }

      entries[field] = some(cell.value)
    }

    rows.push(Row { record: index, entries })
  }

  rows
}
