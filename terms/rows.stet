// What a reading's table has to hold, in the terms that the claims use. None of this is compiled.

part of regroup

// Whether each of a row's values is one that the row's record has in that field.
pub spec fn is_from_its_record<Name, Value>(
  reading: Reading<Name, Value>,
  row: Row<Value>,
) -> Bool {
  row.record < reading.records.size
    and are_entries_of(reading.places, reading.records[row.record], row.entries)
}

// Whether the record has each of these values under the name that its column has.
pub spec fn are_under_their_names<Name: Equal, Value>(
  fields: [Field<Name, Value>],
  record: Record<Name, Value>,
  entries: [Value?],
) -> Bool {
  entries.size == fields.size and every column, entry in entries {
    if entry is some(value) {
      any cell in record.cells {
        identical(cell.value, value) and not are_other_names(cell.field, fields[column].name)
      }
    }
  }
}

// Whether the rows go through this many records in order. A record only has a further row if that
// fills a column which the row above has filled too.
pub spec fn follow_records<Value>(rows: [Row<Value>], count: Int) -> Bool {
  last = rows.last() else return count == 0
  rows[0].record == 0 and last.record == count - 1 and every index in 1..rows.size {
    rows[index].record == rows[index - 1].record + 1
      or (rows[index].record == rows[index - 1].record
        and share_a_column(rows[index - 1].entries, rows[index].entries))
  }
}

// Whether each record has its values in the order of these fields, as those from `read` do.
spec fn has_ordered_records<Name, Value>(
  reading: Reading<Name, Value>,
  fields: [Field<Name, Value>],
) -> Bool {
  every record in reading.records { is_in_field_order(fields, reading.places, record) }
}

// The same, and no field is repeatable.
spec fn has_single_values<Name, Value>(
  reading: Reading<Name, Value>,
  fields: [Field<Name, Value>],
) -> Bool {
  has_ordered_records(reading, fields) and every field in fields { not field.is_repeatable }
}

// A value, with the indexes of its record and its field.
pub spec data Located<Value> { record: Int, field: Int?, value: Value }

// A table's values, row by row and from left to right.
pub spec fn values_in_rows<Value>(rows: [Row<Value>]) -> [Located<Value>] {
  rows.flat_map(row => values_in_entries(row.record, row.entries))
}

// The values of the records' cells, in order.
pub spec fn values_in_records<Name, Value>(
  places: [Place],
  records: [Record<Name, Value>],
) -> [Located<Value>] {
  last = records.last() else return []
  index = records.size - 1
  values_in_records(places, records[..index]) + values_in_cells(places, index, last.cells)
}

spec fn values_in_entries<Value>(record: Int, entries: [Value?]) -> [Located<Value>] {
  claim if every entry in entries { entry is none } { result.size == 0 }

  if entries.size == 0 { return [] }
  field = entries.size - 1
  before = values_in_entries(record, entries[..field])
  if entries[field] is some(value) { before + [Located { record, field, value }] } else { before }
}

spec fn values_in_cells<Name, Value>(
  places: [Place],
  record: Int,
  cells: [Cell<Name, Value>],
) -> [Located<Value>] {
  cells.map(cell => Located { record, field: field_at(places, cell.position), value: cell.value })
}

spec fn are_entries_of<Name, Value>(
  places: [Place],
  record: Record<Name, Value>,
  entries: [Value?],
) -> Bool {
  every field, entry in entries {
    if entry is some(value) {
      any cell in record.cells {
        field_at(places, cell.position) == field and identical(cell.value, value)
      }
    }
  }
}

// `==` says nothing of two names if neither is equal to itself, as a NaN isn't.
spec fn are_other_names<Name: Equal>(first: Name, second: Name) -> Bool {
  first != second and (first == first or second == second)
}

spec fn share_a_column<Value>(upper: [Value?], lower: [Value?]) -> Bool {
  any field in 0..min(upper.size, lower.size) {
    upper[field] is not none and lower[field] is not none
  }
}

// The index of the field that a value went to, unless it was skipped.
spec fn field_at(places: [Place], position: Int) -> Int? {
  :starts(field) | :joins(field) = try places.get(position) else return none
  field
}
