// Lays a reading out as a table, with a column for each field.

part of regroup

pub data Row<Value> {
  // The index of the record that these values are from.
  record: Size,
  // One for each field, in order. It's none where this row has no value for the field.
  entries: List<Value?>,
}

// Returns a row for each record, in order. An entry holds one value, so each further value of a
// repeatable field continues its record on a new row. Pass the fields that the list was read with.
// It panics if a value's column is absent, or has another name. The fields' tests aren't run.
pub fn Reading.rows<Name: Equal, Value: Copy>(
  self,
  fields: [Field<Name, Value>],
) -> List<Row<Value>> {
  claim terminates
  claim run_test never called
  claim every row in result { row.entries.size == fields.size }

  // No value is in another field's column, or in another record's row.
  claim every row in result { is_from_its_record(self, row) }

  // Whatever fields are passed, no value comes out under another name than it was read with.
  claim every row in result {
    are_under_their_names(fields, @records[row.record], row.entries)
  }

  // Each record has its rows in turn, and only gets another for a column that's already filled.
  claim follow_records(result, @records.size)

  // Read row by row, the table has just the records' values: none is lost, doubled or moved.
  spec is_ordered = every record in @records { is_in_field_order(fields, @places, record) }
  claim if is_ordered {
    identical(values_in_rows(result), values_in_records(@places, @records))
  }

  // Unless a field is repeatable, each record has just one row.
  spec is_plain = is_ordered and every field in fields { not field.is_repeatable }
  claim if is_plain {
    result.size == @records.size and every index, row in result { row.record == index }
  }

  var rows = List<Row<Value>>()
  for index, record in @records {
    invariant every row in rows {
      row.entries.size == fields.size and is_from_its_record(self, row)
    }

    invariant follow_records(rows, index)
    invariant if is_plain {
      rows.size == index and every at, row in rows { row.record == at }
    }

    invariant if is_ordered {
      identical(values_in_rows(rows), values_in_records(@places, @records[..index]))
    }

    var entries = List<Value?>.filled(fields.size, none)
    for done, cell in record.cells {
      invariant every row in rows {
        row.entries.size == fields.size and is_from_its_record(self, row)
      }

      invariant entries.size == fields.size and are_entries_of(@places, record, entries)
      invariant follow_records(rows, index)
        or (follow_records(rows, index + 1)
          and share_a_column(rows[rows.size - 1].entries, entries))

      invariant if is_ordered {
        identical(
          values_in_rows(rows) + values_in_entries(index, entries),
          values_in_records(@places, @records[..index])
            + values_in_cells(@places, index, record.cells[..done]),
        )
      }

      invariant if is_plain {
        rows.size == index and every at, row in rows { row.record == at }
      }

      // No entry after the last cell's is filled.
      invariant if is_ordered {
        every column, entry in entries {
          entry is none
            or (done > 0 and column <= (field_at(@places, record.cells[done - 1].position) else -1))
        }
      }

      // Fields may share a name, so only the place says which column is meant.
      some(:starts(field) | :joins(field)) = @places.get(cell.position) else {
        panic("the reading's records don't match its places")
      }

      if field >= fields.size { panic("the list was read with more fields than these") }
      if not is_same_name(cell.field, fields[field].name) {
        panic("a value was read into a field with another name than its column has")
      }

      if entries[field] is not none {
        rows.push(Row { record: index, entries })
        entries = List<Value?>.filled(fields.size, none)
      }

      proof filling_adds_a_value(index, entries, field, cell.value)
      entries[field] = some(cell.value)
    }

    rows.push(Row { record: index, entries })
  }

  rows
}

// A name such as a NaN isn't equal to itself, and mustn't get its own field refused.
fn is_same_name<Name: Equal>(first: Name, second: Name) -> Bool {
  first == second or (first != first and second != second)
}
