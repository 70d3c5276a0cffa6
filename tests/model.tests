// A slow model that tries every reading of a small puzzle. It's written from the spec's words, and
// calls none of the package's code.
import regroup { Cost, Costs, Doubt, Field, Penalty, Place }

// With so few values, duplicates are common.
pub type Letter = a | b | c

// A field whose test is a table, with a doubt or a rejection for each letter.
pub data Column { doubts: [Doubt?; 3], is_optional: Bool, is_repeatable: Bool }

pub data Puzzle {
  columns: List<Column>,
  letters: List<Letter>,
  missing: Cost,
  stray: Cost,
  duplicate: Cost,
}

// Ties are rare among numbers of any size, so a puzzle is also tried with four that are close.
pub type Numbers = as_drawn | smallest | largest

pub fn Puzzle.with_numbers(self, numbers: Numbers) -> Puzzle {
  var columns = @columns
  for edit column in columns {
    for edit doubt in column.doubts {
      doubt = doubt.map(number => numbers.nearby(number, lowest: 0))
    }
  }

  Puzzle {
    columns,
    letters: @letters,
    missing: numbers.nearby(@missing, lowest: 1),
    stray: numbers.nearby(@stray, lowest: 1),
    duplicate: numbers.nearby(@duplicate, lowest: 1),
  }
}

fn Numbers.nearby(self, number: u16, lowest: u16) -> u16 {
  offset = (number - lowest) % 4
  match self {
    :as_drawn => number
    :smallest => lowest + offset
    :largest => 65_535 - offset
  }
}

// Each field's name is its index.
pub fn Puzzle.fields(self) -> List<Field<Int, Letter>> {
  List.filled_by(@columns.size, name => {
    column = @columns[name]
    Field<Int, Letter> {
      name,
      doubt_of: look_up(_, column),
      is_optional: column.is_optional,
      is_repeatable: column.is_repeatable,
    }
  })
}

fn look_up(letter: Letter, column: Column) -> Doubt? { try column.doubts[Int(letter)] }

pub fn Puzzle.costs(self) -> Costs {
  Costs { missing: @missing, stray: @stray, duplicate: @duplicate }
}

// The penalty of a reading of the first few letters, or none if it breaks a rule.
pub fn Puzzle.penalty_of(self, places: [Place]) -> Penalty? {
  var damage = 0, doubt = 0, records = List<List<Int>>()
  for position, place in places {
    letter = @letters[position]
    if place is :starts(_) { records.push([]) }
    if place is :starts(field) | :joins(field) {
      if records.is_empty() { return none }
      records[records.size - 1].push(field)
      doubt += try look_up(letter, try @columns.get(field))
    } else {
      damage += if @letters.get(position - 1) == letter { @duplicate } else { @stray }
    }
  }

  for record in records {
    if not record.is_sorted() { return none }
    for field, column in @columns {
      count = record.count(filled => filled == field)
      if count > 1 and not column.is_repeatable { return none }
      if count == 0 and not column.is_optional { damage += @missing }
    }
  }

  Penalty { damage, doubt }
}

// The first clean reading with the least doubt, or if there's none, the first with the lowest
// total.
pub fn Puzzle.cheapest(self) -> List<Place> { @winner(@readings()) }

// Every reading, in the order in which ties are settled.
pub fn Puzzle.readings(self) -> List<List<Place>> {
  var readings: List<List<Place>> = [[]]
  for _ in @letters { readings = @extended(readings) }
  readings
}

// The same for a puzzle that has too many readings to list. Readings that last filled the same
// field can go on in the same ways, so only the best of them in each order is kept.
pub fn Puzzle.cheapest_by_pruning(self) -> List<Place> {
  var readings: List<List<Place>> = [[]]
  for _ in @letters {
    readings = @extended(readings)
    var best = List<List<Place>>()
    for _, alike in readings.group_by(places => last_field(places)) {
      for order in Order.all { best.push(@first_of_cheapest(alike, order)) }
    }

    readings.retain(places => best.has(places))
  }

  @winner(readings)
}

// Every way to read one more letter that breaks no rule, in the order in which ties are settled.
fn Puzzle.extended(self, readings: [List<Place>]) -> List<List<Place>> {
  options = @options()
  readings
    .flat_map(places => options.map(place => places + [place]))
    .filter(places => @penalty_of(places) is not none)
}

// Every place, in the order in which ties are settled.
pub fn Puzzle.options(self) -> List<Place> {
  List.filled_by(@columns.size, field => Place.joins(field))
    + List.filled_by(@columns.size, field => Place.starts(field))
    + [Place.skipped]
}

pub fn Puzzle.total_of(self, places: [Place]) -> Int {
  penalty = @penalty_of(places) else panic("a reading breaks no rule")
  penalty.damage * @weight() + penalty.doubt
}

// The damaged reading with the lowest total, if the winner is clean and has a higher one.
pub fn Puzzle.better_fit(self, readings: [List<Place>]) -> List<Place>? {
  winner = @winner(readings)
  damaged = readings.filter(places => @penalty_of(places)?.damage != 0)
  if damaged.has(winner) or damaged.is_empty() { return none }
  best = @first_of_cheapest(damaged, :total_then_damage)
  if @total_of(best) < @total_of(winner) { best } else { none }
}

type Order = damage_then_doubt | total_then_damage

fn Puzzle.winner(self, readings: [List<Place>]) -> List<Place> {
  least_damaged = @first_of_cheapest(readings, :damage_then_doubt)
  if @penalty_of(least_damaged)?.damage == 0 { return least_damaged }
  @first_of_cheapest(readings, :total_then_damage)
}

fn Puzzle.first_of_cheapest(self, readings: [List<Place>], order: Order) -> List<Place> {
  weight = @weight()
  best = readings.min_by(places => {
    penalty = @penalty_of(places) else panic("a reading breaks no rule")
    match order {
      :damage_then_doubt => (penalty.damage, penalty.doubt)
      :total_then_damage => (penalty.damage * weight + penalty.doubt, penalty.damage)
    }
  })

  best else panic("skipping every value is always allowed")
}

// The highest doubt that any column gives to any letter of the list, and at least 1.
pub fn Puzzle.weight(self) -> Int {
  doubts = @letters.flat_map(letter => @columns.filter_map(column => look_up(letter, column)))
  max(1, Int(doubts.max() else 0))
}

fn last_field(places: [Place]) -> Int? {
  for place in reverse places {
    if place is :starts(field) | :joins(field) { return field }
  }

  none
}
