// Compares the search with a model that tries every reading.
import random
import regroup { Doubt }
import ./model { Column, Letter, Numbers, Puzzle }

// The number of readings grows exponentially.
type FourFieldPuzzle = Puzzle where it.columns.size <= 4 and it.letters.size <= 5

fn expect_cheapest(puzzle: Puzzle) {
  reading = regroup.read(puzzle.letters, puzzle.fields(), puzzle.costs())
  expect reading.places == puzzle.cheapest()
  expect reading.places == puzzle.cheapest_by_pruning()
  expect reading.penalty == puzzle.penalty_of(reading.places)
}

test "the reading is the first of the cheapest" (puzzle: FourFieldPuzzle) {
  expect_cheapest(puzzle.with_numbers(each(Numbers.all)))
}

test "so it is for every kind of two fields, and every list of three values" {
  first = Column {
    doubts: [0, 2, none],
    is_optional: each(false, true),
    is_repeatable: each(false, true),
  }

  second = Column {
    doubts: [none, 0, 1],
    is_optional: each(false, true),
    is_repeatable: each(false, true),
  }

  letters: List<Letter> = [each(Letter.all), each(Letter.all), each(Letter.all)]
  expect_cheapest(Puzzle { columns: [first, second], letters, missing: 2, stray: 3, duplicate: 1 })
}

fn random_doubt(edit rng: random.Rng) -> Doubt? {
  if rng.below(3) == 0 { none } else { Doubt(rng.below(65_536)) }
}

fn random_column(edit rng: random.Rng) -> Column {
  Column {
    doubts: [random_doubt(edit rng), random_doubt(edit rng), random_doubt(edit rng)],
    is_optional: rng.below(2) == 0,
    is_repeatable: rng.below(4) == 0,
  }
}

test "so it is for a long list, and for many fields" (puzzle: FourFieldPuzzle, seed: u64) {
  var rng = random.new(seed)
  (column_count, letter_count) = each((3, 40), (6, 16), (12, 8))
  large = Puzzle {
    ..puzzle,
    columns: List.filled_by(column_count, _ => random_column(edit rng)),
    letters: List.filled_by(letter_count, _ => Letter.all[rng.below(3)]),
  }.with_numbers(each(Numbers.all))

  reading = regroup.read(large.letters, large.fields(), large.costs())
  expect reading.places == large.cheapest_by_pruning()
  expect reading.penalty == large.penalty_of(reading.places)
}
