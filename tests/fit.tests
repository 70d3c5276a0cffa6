// How fit counts against damage, with graded tests that accept each other's values.
import regroup { Costs, Damage, Doubt, Field, Penalty, Reading }
import ./helpers { doubt_of_word, graded_word, homes, missing, records_of, thousand_rows }

test "a lost cell isn't blamed on two equal neighbors far below it" {
  var rows = thousand_rows()
  rows[3] = "Ann"
  rows[990] = "Paris Paris"
  pasted = rows.join(" ")
  reading = regroup.read(pasted.words().list(), homes())
  expect reading.damage == [missing("city", record: 3, position: 7)]
  expect records_of(reading) == rows and reading.skipped.is_empty()
  expect reading.penalty == Penalty { damage: 2, doubt: 20 }
}

test "two lost cells in three columns don't pass for one stray" {
  var rows = thousand_rows(["Ann Oslo cat", "Bo Rome dog", "Cy Lima fish"])
  rows[3] = "Ann cat"
  rows[990] = "Ann cat"
  pasted = rows.join(" ")
  reading = regroup.read(pasted.words().list(), homes() + [graded_word("pet", "cat dog fish")])
  expect reading.damage
    == [missing("city", record: 3, position: 10), missing("city", record: 990, position: 2970)]
  expect records_of(reading) == rows
  expect reading.penalty == Penalty { damage: 4 }
}

// Ann has lost her city, and Paris lives in Paris. Skipping one Paris would cost no more damage.
test "a lost cell beats a duplicate if its total is lower, on any scale of doubts" {
  doubt: Doubt = each(10, 60_000)
  costs = each(Costs {}, Costs { missing: 1, stray: 1, duplicate: 1 })
  reading = regroup.read("Ann Bo Rome Cy Lima Paris Paris".words().list(), homes(doubt), costs)
  expect records_of(reading) == ["Ann", "Bo Rome", "Cy Lima", "Paris Paris"]
  expect reading.records.flat_map(record => record.cells.map(cell => cell.field))
    == ["name", "name", "city", "name", "city", "name", "city"]
  expect reading.damage == [missing("city", record: 0, position: 1)]
  expect reading.penalty == Penalty { damage: costs.missing, doubt: 2 * Int(doubt) }
}

fn doubt_of_name_or_bern(word: Str, doubt_of_bern: Doubt?) -> Doubt? {
  if word == "Bern" { doubt_of_bern } else { doubt_of_word(word, "Ann Bo Cy", 10) }
}

// Bern is a city in both of the readings that compete, so its doubt as a name only sets the weight.
fn read_with_bern(doubt_as_name: Doubt?) -> Reading<Str, Str> {
  regroup.read("Ann Bo Rome Cy Lima Paris Paris Ann Bern".words().list(), [
    Field.graded("name", doubt_of_name_or_bern(_, doubt_as_name)),
    graded_word("city", "Oslo Rome Lima Bern"),
  ])
}

test "a total that's lower by one wins" {
  reading = read_with_bern(29)
  expect records_of(reading) == ["Ann", "Bo Rome", "Cy Lima", "Paris Paris", "Ann Bern"]
  expect reading.penalty == Penalty { damage: 2, doubt: 20 }
}

test "of equal totals, the one with less damage wins" {
  reading = read_with_bern(30)
  expect records_of(reading) == ["Ann Bo", "Rome Cy", "Lima Paris", "Ann Bern"]
  expect reading.damage == [Damage { position: 6, kind: :duplicate }]
  expect reading.penalty == Penalty { damage: 1, doubt: 50 }
}

test "one doubt far above the rest makes the others count for little, but a rejection doesn't" {
  expect read_with_bern(65_535).penalty == Penalty { damage: 1, doubt: 50 }
  expect read_with_bern(none).penalty == Penalty { damage: 2, doubt: 20 }
}

test "one stray doesn't get every doubtful value thrown out" {
  reading = regroup.read("Zed Bern -- Ann Oslo".words().list(), homes(60_000))
  expect records_of(reading) == ["Zed Bern", "Ann Oslo"]
  expect reading.damage == [Damage { position: 2, kind: :stray }]
  expect reading.penalty == Penalty { damage: 3, doubt: 120_000 }
}

test "a clean reading wins, though a damaged one has a lower total" {
  reading = regroup.read("Oslo Ann Rome Bo Lima Cy Oslo Ann".words().list(), homes())
  expect records_of(reading) == ["Oslo Ann", "Rome Bo", "Lima Cy", "Oslo Ann"]
  expect reading.penalty == Penalty { doubt: 80 }
}

test "once there's no clean reading, the lowest total wins" {
  reading = regroup.read("Oslo Ann Rome Bo Lima Cy Oslo Ann --".words().list(), homes())
  expect records_of(reading) == ["Oslo", "Ann Rome", "Bo Lima", "Cy Oslo", "Ann"]
  expect reading.damage == [
    missing("name", record: 0, position: 0),
    Damage { position: 8, kind: :stray },
    missing("city", record: 4, position: 9),
  ]

  expect reading.penalty == Penalty { damage: 7 }
}
