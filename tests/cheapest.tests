// Compares the search with a model that tries every reading.
import regroup
import ./model { Column, Letter, Numbers, Puzzle }

// The number of readings grows exponentially.
type SmallPuzzle = Puzzle where it.columns.size <= 4 and it.letters.size <= 5

fn expect_cheapest(puzzle: Puzzle) {
  reading = regroup.read(puzzle.letters, puzzle.fields(), puzzle.costs())
  expect reading.places == puzzle.cheapest()
  expect reading.penalty == puzzle.penalty_of(reading.places)
}

test "the reading is the first of the cheapest" (puzzle: SmallPuzzle) {
  expect_cheapest(puzzle.with_numbers(each(Numbers.all)))
}

test "so it is for every kind of two fields, and every list of three values" {
  first = Column {
    doubts: [0, 2, none],
    is_optional: each(false, true),
    is_repeatable: each(false, true),
  }

  second = Column {
    doubts: [none, 0, 1],
    is_optional: each(false, true),
    is_repeatable: each(false, true),
  }

  letters: List<Letter> = [each(Letter.all), each(Letter.all), each(Letter.all)]
  expect_cheapest(Puzzle { columns: [first, second], letters, missing: 2, stray: 3, duplicate: 1 })
}
