// Damages a table whose right reading is known. The claims only say that the cheapest reading is
// returned, so these check when that's also the right one.
import regroup { Damage, Doubt, Field, Gap, Reading }

type Width = Int where 2 <= it <= 8
type ColumnIndex = Int where 0 <= it < 8

// What happens to one cell of a row. A stray value goes just before it.
type Mishap = lost(ColumnIndex) | doubled(ColumnIndex) | stray(ColumnIndex)

// The table's cells are numbered in order, so a cell's number says where it belongs.
fn is_in_column(cell: Int, column: Int, width: Width) -> Bool {
  cell >= 0 and cell % width == column
}

const junk = -1

// Accepts any cell of the table, but has a doubt about one from another column.
fn doubt_in_column(cell: Int, column: Int, width: Width, doubt: Doubt) -> Doubt? {
  if cell == junk { none } else if is_in_column(cell, column, width) { 0 } else { doubt }
}

// A damaged list, with the records and the reports that its reading should have.
data Table { values: List<Int>, rows: List<List<Int>>, damage: List<Damage<Int>> }

// Each damaged row has `whole_rows` undamaged ones on either side.
fn damaged_table(width: Width, mishaps: [Mishap], whole_rows: Size) -> Table {
  var values = List<Int>(), rows = List<List<Int>>(), damage = List<Damage<Int>>()
  period = whole_rows + 1
  for row in 0..period * mishaps.size + whole_rows {
    mishap = if row % period == whole_rows { mishaps.get(row / period) } else { none }
    rows.push([])
    for column in 0..width {
      cell = row * width + column
      if mishap is some(:lost(at)) and at % width == column {
        gap = Gap { record: row, field: column }
        damage.push(Damage { position: values.size, kind: :missing(gap) })
        continue
      }

      if mishap is some(:stray(at)) and at % width == column {
        damage.push(Damage { position: values.size, kind: :stray })
        values.push(junk)
      }

      values.push(cell)
      rows[row].push(cell)
      if mishap is some(:doubled(at)) and at % width == column {
        damage.push(Damage { position: values.size, kind: :duplicate })
        values.push(cell)
      }
    }
  }

  Table { values, rows, damage }
}

fn values_by_record(reading: Reading<Int, Int>) -> List<List<Int>> {
  reading.records.map(record => record.cells.map(cell => cell.value))
}

// Every other row is left whole. If two neighbors both lost a cell, they could pass for one row.
test "if the tests tell the columns apart, each fault is found where it happened" (
  width: Width,
  mishaps: List<Mishap>,
) {
  table = damaged_table(width, mishaps, whole_rows: 1)
  fields = List.filled_by(width, column => Field.new(column, is_in_column(_, column, width)))
  reading = regroup.read(table.values, fields)
  expect values_by_record(reading) == table.rows
  expect reading.damage == table.damage
}

type SomeDoubt = Doubt where it >= 1

// Three whole rows have at least six cells, so shifting them costs more than two faults do.
test "so it is if they only doubt each other's values, unless the faults cancel out" (
  width: Width,
  mishaps: List<Mishap>,
  doubt: SomeDoubt,
) {
  table = damaged_table(width, mishaps, whole_rows: 3)
  fields =
    List.filled_by(width, column => Field.graded(column, doubt_in_column(_, column, width, doubt)))
  reading = regroup.read(table.values, fields)
  if table.values.size % width == 0 and not table.values.has(junk) {
    expect values_by_record(reading) == table.values.chunks(width).map(row => copy row)
    expect reading.damage.is_empty()
  } else {
    expect values_by_record(reading) == table.rows
    expect reading.damage == table.damage
  }
}

test "where they cancel out, each wrong record is unsure, and the better fit is the table" (
  width: Width,
  mishaps: List<Mishap>,
  doubt: SomeDoubt,
) {
  // More lost cells make up a whole number of rows.
  var losses = mishaps.filter(mishap => mishap is not :stray(_))
  while damaged_table(width, losses, whole_rows: 3).values.size % width != 0 {
    losses.push(:lost(0))
  }

  table = damaged_table(width, losses, whole_rows: 3)
  fields =
    List.filled_by(width, column => Field.graded(column, doubt_in_column(_, column, width, doubt)))
  assessment = regroup.assess(table.values, fields, leeway: 0)
  expect assessment.reading.damage.is_empty()
  expect assessment.better_fit.map(values_by_record)
    == if losses.is_empty() { none } else { table.rows }
  for index, row in values_by_record(assessment.reading) {
    expect table.rows.has(row) or assessment.unsure_records.has(index)
  }
}
