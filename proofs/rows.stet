// Why a table keeps the values in order.

part of regroup

// A value that's put to the right of all the others in a row comes after them.
proof fn filling_adds_a_value<Value>(record: Int, entries: [Value?], field: Int, value: Value) {
  require 0 <= field < entries.size
  claim if every later in field..entries.size { entries[later] is none } {
    identical(
      values_in_entries(record, entries[..field] + [some(value)] + entries[field + 1..]),
      values_in_entries(record, entries) + [Located { record, field, value }],
    )
  }

  decreases entries.size

  if field < entries.size - 1 {
    filling_adds_a_value(record, entries[..entries.size - 1], field, value)
  }
}
