// What holds as `rows` builds a table, and why that keeps the values in order.

part of regroup

// Whether the rows are the table of the records before `index`.
spec fn is_between_records<Name, Value>(
  reading: Reading<Name, Value>,
  fields: [Field<Name, Value>],
  index: Int,
  rows: [Row<Value>],
) -> Bool {
  0 <= index <= reading.records.size
    and are_finished_rows(reading, fields, index, rows)
    and follow_records(rows, index)
    and if has_ordered_records(reading, fields) {
      identical(values_in_rows(rows), values_in_records(reading.places, reading.records[..index]))
    }
}

// The same, once the rows and the open row's entries have `done` cells of the next record too.
spec fn is_within_record<Name, Value>(
  reading: Reading<Name, Value>,
  fields: [Field<Name, Value>],
  index: Int,
  done: Int,
  rows: [Row<Value>],
  entries: [Value?],
) -> Bool {
  places = reading.places
  record = reading.records.get(index) else return false
  0 <= done <= record.cells.size
    and are_finished_rows(reading, fields, index, rows)
    and entries.size == fields.size
    and are_entries_of(places, record, entries)
    and (follow_records(rows, index)
      or (follow_records(rows, index + 1) and share_a_column(rows[rows.size - 1].entries, entries)))
    and if has_ordered_records(reading, fields) {
      identical(
        values_in_rows(rows) + values_in_entries(index, entries),
        values_in_records(places, reading.records[..index])
          + values_in_cells(places, index, record.cells[..done]),
      )
        // No entry after the last cell's is filled.
        and every column, entry in entries {
          entry is none
            or (done > 0 and column <= (field_at(places, record.cells[done - 1].position) else -1))
        }
    }
}

// What holds of the rows all the way through the record at `index`.
spec fn are_finished_rows<Name, Value>(
  reading: Reading<Name, Value>,
  fields: [Field<Name, Value>],
  index: Int,
  rows: [Row<Value>],
) -> Bool {
  every row in rows {
    row.entries.size == fields.size and is_from_its_record(reading, row)
  }
    and if has_single_values(reading, fields) {
      rows.size == index and every at, row in rows { row.record == at }
    }
}

// A value that's put to the right of all the others in a row comes after them.
proof fn filling_adds_a_value<Value>(record: Int, entries: [Value?], field: Int, value: Value) {
  require 0 <= field < entries.size
  claim if every later in field..entries.size { entries[later] is none } {
    identical(
      values_in_entries(record, entries[..field] + [some(value)] + entries[field + 1..]),
      values_in_entries(record, entries) + [Located { record, field, value }],
    )
  }

  decreases entries.size

  if field < entries.size - 1 {
    filling_adds_a_value(record, entries[..entries.size - 1], field, value)
  }
}
