// Laws about several calls, in the words that a caller uses. This file is only here for its proofs.

// This covers the whole package. In regroup.stet, it would make each importer's release prove the
// guards again for its own types, and that fails for some.
must only panic explicitly

import ./regroup { Assessment, Costs, Damage, Doubt, Field, Leeway, Reading, Record, Row }

// What a caller says about one field.
pub data Column { name: Int, accepts: fn(Int) -> Bool, is_optional: Bool, is_repeatable: Bool }

// These laws cover the tests that this file stores. Those are tables, since a table always returns,
// and can give whatever answers a caller's test would give for a list.
pub fn field_from_table(name: Int, doubts: Map<Int, Doubt>) -> Field<Int, Int> {
  Field.graded(name, look_up(_, doubts))
}

pub fn column_from_table(name: Int, accepted: Set<Int>) -> Column {
  Column { name, accepts: is_among(_, accepted), is_optional: false, is_repeatable: false }
}

fn look_up(value: Int, doubts: Map<Int, Doubt>) -> Doubt? { try doubts.get(value) }

fn is_among(value: Int, accepted: Set<Int>) -> Bool { accepted.has(value) }

// If the fields' tests return, so does `read`, for up to 35 trillion values and as many fields.
pub fn read_any_list(values: [Int], fields: [Field<Int, Int>], costs: Costs) -> Reading<Int, Int> {
  require values.size <= 35_000_000_000_000 and fields.size <= 35_000_000_000_000
  claim never panics
  claim terminates

  regroup.read(values, fields, costs)
}

// So does `assess`, for a list that's just as long.
pub fn assess_any_list(
  values: [Int],
  fields: [Field<Int, Int>],
  costs: Costs,
  leeway: Leeway,
) -> Assessment<Int, Int> {
  require values.size <= 35_000_000_000_000 and fields.size <= 35_000_000_000_000
  claim never panics
  claim terminates

  regroup.assess(values, fields, costs, leeway)
}

// So does `rows`, for any reading that they give.
pub fn rows_of_any_reading(
  values: [Int],
  fields: [Field<Int, Int>],
  costs: Costs,
  leeway: Leeway,
) -> List<List<Row<Int>>> {
  require values.size <= 35_000_000_000_000 and fields.size <= 35_000_000_000_000
  claim never panics
  claim terminates

  assessment = regroup.assess(values, fields, costs, leeway)
  plain = regroup.read(values, fields, costs)
  var tables: List<List<Row<Int>>> = [plain.rows(fields), assessment.reading.rows(fields)]
  if assessment.better_fit is some(better) { tables.push(better.rows(fields)) }
  tables
}

pub fn field_named_by_float(name: F64, doubts: Map<Int, Doubt>) -> Field<F64, Int> {
  Field.graded(name, look_up(_, doubts))
}

// That holds for names that aren't equal to themselves too, and with more fields at the end.
pub fn rows_with_any_names(
  values: [Int],
  fields: [Field<F64, Int>],
  further: [Field<F64, Int>],
  costs: Costs,
) -> List<List<Row<Int>>> {
  require values.size <= 35_000_000_000_000 and fields.size + further.size <= 35_000_000_000_000
  claim never panics
  claim terminates

  reading = regroup.read(values, fields, costs)
  [reading.rows(fields), reading.rows(fields + further)]
}

// A caller's test may be slow, so it runs once for each value, whichever kind of field has it.
// `read`'s own count only sees the calls that go through `run_test`.
pub fn read_with_both_kinds(
  values: [Int],
  doubts: Map<Int, Doubt>,
  accepted: Set<Int>,
  costs: Costs,
) -> Reading<Int, Int> {
  claim if succeeds {
    look_up.calls.size == values.size and is_among.calls.size == values.size
  }

  regroup.read(values, [field_from_table(0, doubts), Field.new(1, is_among(_, accepted))], costs)
}

pub fn assess_with_both_kinds(
  values: [Int],
  doubts: Map<Int, Doubt>,
  accepted: Set<Int>,
  costs: Costs,
  leeway: Leeway,
) -> Assessment<Int, Int> {
  claim if succeeds {
    look_up.calls.size == values.size and is_among.calls.size == values.size
  }

  fields = [field_from_table(0, doubts), Field.new(1, is_among(_, accepted))]
  regroup.assess(values, fields, costs, leeway)
}

// `rows` runs neither kind of test. Its own claim only sees the calls that go through `run_test`.
pub fn rows_with_any_fields(
  reading: Reading<Int, Int>,
  fields: [Field<Int, Int>],
) -> List<Row<Int>> {
  claim look_up never called and is_among never called

  reading.rows(fields)
}

// Multiplying all the doubts by the same positive whole number doesn't change what's unsure. This
// isn't beside `assess`, since there it fails to prove in a program that only calls `read`.
pub proof fn scaling_changes_nothing_unsure(
  values: [Int],
  fields: [Field<Int, Int>],
  scaled: [Field<Int, Int>],
  costs: Costs,
  leeway: Leeway,
  factor: Int,
) {
  require regroup.are_scaled(values, fields, scaled, factor)
  claim if regroup.assess(values, fields, costs, leeway) returns first {
    if regroup.assess(values, scaled, costs, leeway) returns second {
      first.unsure_records.map(index => Int(index))
          == second.unsure_records.map(index => Int(index))
        and first.unsure_values.map(unsure => Int(unsure.position))
          == second.unsure_values.map(unsure => Int(unsure.position))
    }
  }

  if regroup.assess(values, fields, costs, leeway) returns first {
    if regroup.assess(values, scaled, costs, leeway) returns second {
      regroup.scaling_keeps_unsure(
        values, fields, scaled, costs, leeway, factor, first.reading.places, second.reading.places,
      )
    }
  }
}

// Describes one field, and reads a list with it between any others that have different names.
pub fn read_with(
  values: [Int],
  before: [Field<Int, Int>],
  column: Column,
  after: [Field<Int, Int>],
  costs: Costs,
) -> Reading<Int, Int> {
  require before.all(other => other.name != column.name)
  require after.all(other => other.name != column.name)

  claim result.records.sum(record => record.cells.size) + result.skipped.size == values.size

  // The getters only return values that the caller's own test accepted.
  claim every record in result.records {
    every value in record.get_all(column.name) { column.accepts(value) }
      and if record.get(column.name) is some(value) { column.accepts(value) }
  }

  // Unless the field is repeatable, `get` leaves nothing out.
  claim every record in result.records {
    column.is_repeatable or record.get_all(column.name).size <= 1
  }

  // It's reported as missing from a record exactly when it's required and `get` finds nothing.
  claim every index, record in result.records {
    is_reported(result.damage, index, column.name)
      == (not column.is_optional and record.get(column.name) is none)
  }

  var field = Field.new(column.name, column.accepts)
  if column.is_optional { field = field.optional() }
  if column.is_repeatable { field = field.repeatable() }
  fields = before + [field] + after
  reading = regroup.read(values, fields, costs)

  prove every index in 0..fields.size {
    (fields[index].name == column.name) == (index == before.size)
  }

  prove every record in reading.records {
    every cell in record.cells {
      reading.places.get(cell.position) is some(:starts(index) | :joins(index))
        and (cell.field == column.name) == (index == before.size)
    }
  }

  prove every record in reading.records {
    if not column.is_repeatable { record.cells.count(cell => cell.field == column.name) <= 1 }
  } by {
    named_once(record, column.name, record.cells.size)
  }

  reading
}

proof fn named_once(record: Record<Int, Int>, name: Int, count: Int) {
  require 0 <= count <= record.cells.size
  require every index, cell in record.cells {
    every earlier in 0..index { cell.field != name or record.cells[earlier].field != name }
  }

  claim record.cells[..count].count(cell => cell.field == name) <= 1
  decreases count

  if count > 0 { named_once(record, name, count - 1) }
}

spec fn is_reported(damage: [Damage<Int>], record: Int, name: Int) -> Bool {
  any report in damage {
    report.kind is :missing(gap) and gap.record == record and gap.field == name
  }
}
