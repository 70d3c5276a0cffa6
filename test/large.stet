// Reads a long table and a wide one, each of about a million values, with a cell lost here and
// there, and with both kinds of test. A search that took quadratic time in either size wouldn't
// finish. Then it assesses tables of the same sizes, in which nearly every value is unsure.
// Last, it asks for the rows of a million values.
import regroup { Doubt, Field, Row }

data WrongReading { rows: Int, columns: Int, is_graded: Bool }

// The table's cells are numbered in order, so a cell's number says where it belongs.
fn belongs_in(cell: Int, column: Int, columns: Int) -> Bool { cell % columns == column }

fn worst_if_misplaced(cell: Int, column: Int, columns: Int) -> Doubt? {
  if belongs_in(cell, column, columns) { 0 } else { 65_535 }
}

fn is_lost(cell: Int) -> Bool { cell % 1009 == 0 }

fn read_table(rows: Int, columns: Int, is_graded: Bool) {
  cells = List.filled_by(rows * columns, cell => cell)
  fields = List.filled_by(columns, column => {
    if is_graded {
      Field.graded(column, worst_if_misplaced(_, column, columns))
    } else {
      Field.new(column, belongs_in(_, column, columns))
    }
  })

  reading = regroup.read(cells.filter(cell => not is_lost(cell)), fields)

  var is_right = reading.records.size == rows and reading.skipped.is_empty()
  for row, record in reading.records {
    if record.cells.any(cell => cell.value != row * columns + cell.field) { is_right = false }
  }

  gaps = reading.damage.filter_map(damage => {
    if damage.kind is :missing(gap) { gap.record * columns + gap.field } else { none }
  })

  if not is_right or gaps != cells.filter(is_lost) {
    fail WrongReading { rows, columns, is_graded }
  }
}

data WrongAssessment { rows: Int, columns: Int }

// The second row lacks its first cell, and the last row has only its first. So the list reads as
// clean, with the cells between them shifted by a field. The better fit skips the lone cell.
fn assess_table(rows: Int, columns: Int) {
  lone_cell = (rows - 1) * columns
  cells = List
    .filled_by(rows * columns, cell => cell)
    .filter(cell => cell != columns and cell <= lone_cell)
  fields =
    List.filled_by(columns, column => Field.graded(column, worst_if_misplaced(_, column, columns)))
  assessment = regroup.assess(cells, fields, leeway: 0)
  better = assessment.better_fit else fail WrongAssessment { rows, columns }

  var is_right = assessment.reading.damage.is_empty()
    and better.records.size == rows - 1
    and better.skipped.map(each => each.value) == [lone_cell]
  for row, record in better.records {
    if record.cells.any(cell => cell.value != row * columns + cell.field) { is_right = false }
  }

  unsure_values = assessment.unsure_values.map(value => Int(value.position))
  unsure_records = assessment.unsure_records.map(index => Int(index))
  if not is_right
      or unsure_values != List.filled_by(lone_cell - columns, at => columns + at)
      or unsure_records != List.filled_by(rows - 2, at => 1 + at) {
    fail WrongAssessment { rows, columns }
  }
}

data WrongRows { rows: Int, columns: Int }

fn is_own_index(number: Int, column: Int) -> Bool { number == column }

// Any cell would do that's inside a row at both widths, so that a table which closed the gap would
// put the cells after it in the wrong columns.
const lost_cell = 31

// The fields' indexes go round, and one value is taken out.
fn list_rows(rows: Int, columns: Int) {
  var values = List.filled_by(rows * columns, cell => cell % columns)
  _ = values.remove(lost_cell)
  fields = List.filled_by(columns, column => Field.new(column, is_own_index(_, column)))

  expected = List.filled_by(rows, record => Row<Int> {
    record,
    entries: List.filled_by(columns, column => {
      if record * columns + column == lost_cell { none } else { column }
    }),
  })

  if regroup.read(values, fields).rows(fields) != expected { fail WrongRows { rows, columns } }
}

// One record has all the values, in one repeatable field, so each needs a row.
fn list_rows_of_one_record(rows: Int) {
  values = List.filled_by(rows, cell => cell)
  fields = [Field.new(0, belongs_in(_, 0, 1)).repeatable()]
  expected = values.map(value => Row<Int> { record: 0, entries: [value] })
  if regroup.read(values, fields).rows(fields) != expected { fail WrongRows { rows, columns: 1 } }
}

fn main() {
  for is_graded in [false, true] {
    read_table(rows: 100_000, columns: 10, is_graded)
    read_table(rows: 10_000, columns: 100, is_graded)
  }

  assess_table(rows: 100_000, columns: 10)
  assess_table(rows: 10_000, columns: 100)

  list_rows(rows: 100_000, columns: 10)
  list_rows(rows: 10_000, columns: 100)
  list_rows_of_one_record(rows: 1_000_000)
}
