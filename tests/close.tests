// Compares `assess` with a model that tries every reading. It's written from the ticket's words.
import regroup { Place }
import ./model { Column, Letter, Numbers, Puzzle }

// The number of readings grows exponentially.
type SmallPuzzle = Puzzle where it.columns.size <= 3 and it.letters.size <= 5

fn expect_as_modeled(puzzle: Puzzle) {
  assessment = regroup.assess(puzzle.letters, puzzle.fields(), puzzle.costs())
  expect assessment.reading == regroup.read(puzzle.letters, puzzle.fields(), puzzle.costs())
  expect assessment.better_fit.map(better => better.places) == puzzle.better_fit(puzzle.readings())
}

test "an assessment agrees with the model" (puzzle: SmallPuzzle) {
  expect_as_modeled(puzzle.with_numbers(each(Numbers.all)))
}

// A clean reading seldom has a better fit unless damage is cheap and the columns doubt each other.
test "so it does for every list of four values in two columns that doubt each other" {
  first = Column { doubts: [0, 3, 2], is_optional: false, is_repeatable: each(false, true) }
  second = Column { doubts: [3, 0, 3], is_optional: false, is_repeatable: false }
  letters: List<Letter> = [each(Letter.all), each(Letter.all), each(Letter.all), each(Letter.all)]
  expect_as_modeled(Puzzle {
    columns: [first, second],
    letters,
    missing: 1,
    stray: 1,
    duplicate: 1,
  })
}
