// Compares `assess` with a model that tries every reading. It's written from README.md's
// description of close readings, second choices and leads.
import regroup { Leeway, Place, UnsureValue }
import ./model { Column, Letter, Numbers, Puzzle }

// The number of readings grows exponentially.
type ThreeFieldPuzzle = Puzzle where it.columns.size <= 3 and it.letters.size <= 5

data Rated { places: List<Place>, total: Int }

fn close_readings(puzzle: Puzzle, readings: [Rated], leeway: Leeway) -> List<Rated> {
  lowest = readings.map(reading => reading.total).min() else panic("there's always a reading")
  limit = lowest + leeway * puzzle.weight()
  readings.filter(reading => reading.total <= limit)
}

fn lowest_with(readings: [Rated], position: Size, place: Place) -> Int? {
  readings.filter(reading => reading.places[position] == place).map(reading => reading.total).min()
}

fn unsure_value(puzzle: Puzzle, readings: [Rated], position: Size, place: Place) -> UnsureValue? {
  (second_choice, total) = try puzzle.options()
    .filter(other => other != place)
    .filter_map(other => lowest_with(readings, position, other).map(total => (other, total)))
    .min_by(pair => pair.1)

  UnsureValue { position, second_choice, lead: total - try lowest_with(readings, position, place) }
}

// Each record's positions, with their fields.
fn positions_by_record(places: [Place]) -> List<List<(Int, Int)>> {
  var records = List<List<(Int, Int)>>()
  for position, place in places {
    if place is :starts(_) { records.push([]) }
    if place is :starts(field) | :joins(field) { records[records.size - 1].push((position, field)) }
  }

  records
}

fn expect_as_modeled(puzzle: Puzzle, leeways: [Leeway]) {
  all_places = puzzle.readings()
  readings = all_places.map(places => Rated { places, total: puzzle.total_of(places) })
  better_fit = puzzle.better_fit(all_places)
  plain = regroup.read(puzzle.letters, puzzle.fields(), puzzle.costs())
  for leeway in leeways {
    close = close_readings(puzzle, readings, leeway)
    var unsure_values = List<UnsureValue?>()
    for position, place in plain.places {
      if close.any(reading => reading.places[position] != place) {
        unsure_values.push(unsure_value(puzzle, readings, position, place))
      }
    }

    var unsure_records = List<Size>()
    for index, record in positions_by_record(plain.places) {
      if close.any(reading => not positions_by_record(reading.places).has(record)) {
        unsure_records.push(index)
      }
    }

    assessment = regroup.assess(puzzle.letters, puzzle.fields(), puzzle.costs(), leeway)
    expect assessment.reading == plain
    expect assessment.unsure_values.map(value => some(value)) == unsure_values
    expect assessment.unsure_records == unsure_records
    expect assessment.better_fit.map(better => better.places) == better_fit
  }
}

test "an assessment agrees with the model" (puzzle: ThreeFieldPuzzle, leeway: Leeway) {
  expect_as_modeled(puzzle.with_numbers(each(Numbers.all)), [0, 1, 2, 3, leeway, 65_535])
}

// A clean reading seldom has a better fit unless damage is cheap and the columns doubt each other.
test "so it does for every list of four values in two columns that doubt each other" {
  first = Column { doubts: [0, 3, 2], is_optional: false, is_repeatable: each(false, true) }
  second = Column { doubts: [3, 0, 3], is_optional: false, is_repeatable: false }
  letters: List<Letter> = [each(Letter.all), each(Letter.all), each(Letter.all), each(Letter.all)]
  puzzle = Puzzle { columns: [first, second], letters, missing: 1, stray: 1, duplicate: 1 }
  expect_as_modeled(puzzle, [0, 1, 2])
}
