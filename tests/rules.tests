// Checks what a caller gets back against the rules in NOTES.md, without looking at its places.
import random
import regroup { Damage, Doubt, Gap, Leeway, Penalty, Reading }
import ./model { Column, Letter, Numbers, Puzzle }

fn expect_every_value_once(puzzle: Puzzle, reading: Reading<Int, Letter>) {
  cells = reading.records.flat_map(record => record.cells)
  placed = cells.map(cell => (Int(cell.position), cell.value))
  skipped = reading.skipped.map(each => (Int(each.position), each.value))
  expect placed.map(pair => pair.0).is_sorted() and skipped.map(pair => pair.0).is_sorted()
  expect (placed + skipped).sorted_by(pair => pair.0)
    == List.filled_by(puzzle.letters.size, position => (position, puzzle.letters[position]))
}

fn expect_sound_records(puzzle: Puzzle, reading: Reading<Int, Letter>) {
  for record in reading.records {
    expect not record.cells.is_empty() and record.cells.map(cell => cell.field).is_sorted()
    for field, column in puzzle.columns {
      values = record.get_all(field)
      expect values.all(letter => column.doubts[Int(letter)] is not none)
      expect values.size <= 1 or column.is_repeatable
    }
  }
}

// The damage that the records and the skipped values show, in order of position.
fn visible_damage(puzzle: Puzzle, reading: Reading<Int, Letter>) -> List<Damage<Int>> {
  var damage = List<Damage<Int>>()
  for index, record in reading.records {
    record_end = reading.records.get(index + 1).map(next => next.cells[0].position)
    for field, column in puzzle.columns {
      if column.is_optional or record.get(field) is not none { continue }
      next_cell = record.cells.first_where(cell => cell.field > field)
      position = next_cell?.position else record_end else puzzle.letters.size
      damage.push(Damage { position, kind: :missing(Gap { record: index, field }) })
    }
  }

  for each in reading.skipped {
    is_copy = puzzle.letters.get(each.position - 1) == each.value
    damage.push(Damage { position: each.position, kind: if is_copy { :duplicate } else { :stray } })
  }

  damage.sorted_by(each => each.position)
}

// Read row by row, the table has just the records' cells, each under its own record and field.
fn expect_sound_table(puzzle: Puzzle, reading: Reading<Int, Letter>) {
  rows = reading.rows(puzzle.fields())
  var in_table = List<(Int, Int, Letter)>()
  for row in rows {
    expect row.entries.size == puzzle.columns.size
    for field, entry in row.entries {
      if entry is some(letter) { in_table.push((row.record, field, letter)) }
    }
  }

  var in_records = List<(Int, Int, Letter)>(), row_records = List<Int>()
  for index, record in reading.records {
    for cell in record.cells { in_records.push((index, cell.field, cell.value)) }
    filled_fields = Set.of(record.cells.map(cell => cell.field))
    row_records.grow_by(1 + record.cells.size - filled_fields.size, index)
  }

  expect in_table == in_records
  expect rows.map(row => Int(row.record)) == row_records
}

fn expect_rules(puzzle: Puzzle) {
  expect_rules_of(puzzle, regroup.read(puzzle.letters, puzzle.fields(), puzzle.costs()))
}

fn expect_rules_of(puzzle: Puzzle, reading: Reading<Int, Letter>) {
  expect_every_value_once(puzzle, reading)
  expect_sound_records(puzzle, reading)
  expect_sound_table(puzzle, reading)
  expect reading.damage == visible_damage(puzzle, reading)

  cells = reading.records.flat_map(record => record.cells)
  doubts = cells.filter_map(cell => puzzle.columns[cell.field].doubts[Int(cell.value)])
  expect reading.penalty == Penalty {
    damage: reading.damage.sum(each => match each.kind {
      :missing(_) => Int(puzzle.missing)
      :stray => Int(puzzle.stray)
      :duplicate => Int(puzzle.duplicate)
    }),
    doubt: doubts.sum(doubt => Int(doubt)),
  }
}

test "a reading keeps the rules" (puzzle: Puzzle) {
  expect_rules(puzzle.with_numbers(each(Numbers.all)))
}

test "so does the reading of a long list" (puzzle: Puzzle, seed: u64) {
  var rng = random.new(seed)
  letters = List.filled_by(200, _ => Letter.all[rng.below(3)])
  expect_rules(Puzzle { ..puzzle.with_numbers(each(Numbers.all)), letters })
}

test "so does a better fit" (seed: u64) {
  var rng = random.new(seed)

  // Any even number of letters reads as clean, but a c is always doubted.
  puzzle = Puzzle {
    columns: [
      Column { doubts: [0, 9, 7], is_optional: false, is_repeatable: false },
      Column { doubts: [9, 0, 8], is_optional: false, is_repeatable: false },
    ],
    letters: List.filled_by(200, _ => Letter.all[rng.below(3)]),
    missing: 1,
    stray: 1,
    duplicate: 1,
  }

  assessment = regroup.assess(puzzle.letters, puzzle.fields(), puzzle.costs())
  expect_rules_of(puzzle, assessment.better_fit else panic("random letters don't alternate"))
}

// Makes a record as the columns describe it.
fn clean_record(columns: [Column], edit rng: random.Rng) -> List<Letter> {
  var letters = List<Letter>()
  for column in columns {
    accepted = Letter.all.filter(letter => column.doubts[Int(letter)] is not none)
    if column.is_optional and rng.below(2) == 0 { continue }
    for _ in 0..if column.is_repeatable { 1 + rng.below(3) } else { 1 } {
      letters.push(rng.choice(accepted) else panic("every column accepts a letter"))
    }
  }

  letters
}

test "an undamaged table is never called damaged" (puzzle: Puzzle, seed: u64) {
  var rng = random.new(seed)
  columns = puzzle.columns.filter(column => column.doubts.any(doubt => doubt is not none))
  var table = Puzzle { ..puzzle, columns, letters: [] }.with_numbers(each(Numbers.all))
  for _ in 0..20 { table.letters += clean_record(columns, edit rng) }

  reading = regroup.read(table.letters, table.fields(), table.costs())
  expect reading.damage.is_empty() and reading.skipped.is_empty()
}

type Factor = Int where 2 <= it <= 21_845

// The smallest doubts go up to 3, so the largest factor takes them to 65,535.
test "multiplying all the doubts moves no value, and changes nothing that's unsure" (
  puzzle: Puzzle,
  factor: Factor,
  seed: u64,
) {
  var rng = random.new(seed)
  letters = List.filled_by(30, _ => Letter.all[rng.below(3)])
  plain = Puzzle { ..puzzle.with_numbers(:smallest), letters }
  var scaled = copy plain
  for edit column in scaled.columns {
    for edit doubt in column.doubts { doubt = doubt.map(number => Doubt(number * factor)) }
  }

  expect regroup.read(letters, scaled.fields(), scaled.costs()).places
    == regroup.read(letters, plain.fields(), plain.costs()).places

  leeway: Leeway = each(0, 1, 3)
  before = regroup.assess(letters, plain.fields(), plain.costs(), leeway)
  after = regroup.assess(letters, scaled.fields(), scaled.costs(), leeway)
  expect after.unsure_records == before.unsure_records
  expect after.unsure_values.map(value => (value.position, value.second_choice))
    == before.unsure_values.map(value => (value.position, value.second_choice))
}
