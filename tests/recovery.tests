// Damages a table whose right reading is known. The claims only say that the cheapest reading is
// returned, so these check when that's also the right one.
import regroup { Damage, Field, Gap }

type Width = Int where 2 <= it <= 8
type Column = Int where 0 <= it < 8

// What happens to one cell of a row. A stray value goes just before it.
type Mishap = lost(Column) | doubled(Column) | stray(Column)

// The table's cells are numbered in order, so a cell's number says where it belongs.
fn is_in_column(cell: Int, column: Int, width: Width) -> Bool {
  cell >= 0 and cell % width == column
}

const junk = -1

// Every other row is left whole. If two neighbors both lost a cell, they could pass for one row.
test "if the tests tell the columns apart, each fault is found where it happened" (
  width: Width,
  mishaps: List<Mishap>,
) {
  var values = List<Int>(), rows = List<List<Int>>(), damage = List<Damage<Int>>()
  for row in 0..=2 * mishaps.size {
    mishap = if row % 2 == 1 { mishaps.get(row / 2) } else { none }
    rows.push([])
    for column in 0..width {
      cell = row * width + column
      if mishap is some(:lost(at)) and at % width == column {
        gap = Gap { record: row, field: column }
        damage.push(Damage { position: values.size, kind: :missing(gap) })
        continue
      }

      if mishap is some(:stray(at)) and at % width == column {
        damage.push(Damage { position: values.size, kind: :stray })
        values.push(junk)
      }

      values.push(cell)
      rows[row].push(cell)
      if mishap is some(:doubled(at)) and at % width == column {
        damage.push(Damage { position: values.size, kind: :duplicate })
        values.push(cell)
      }
    }
  }

  fields = List.filled_by(width, column => Field.new(column, is_in_column(_, column, width)))
  reading = regroup.read(values, fields)
  expect reading.records.map(record => record.cells.map(cell => cell.value)) == rows
  expect reading.damage == damage
}
