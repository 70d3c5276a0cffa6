// Lists that a user might paste, and what `assess` should say about each.
import regroup { Assessment, Damage, Doubt, Field, Gap, Penalty, Reading }

// A field's own words fit perfectly, and any other word gets the same doubt.
fn doubt_of_word(word: Str, own_words: Str, doubt: Doubt) -> Doubt? {
  if own_words.words().has(word) { 0 } else { doubt }
}

fn homes(doubt: Doubt = 10) -> List<Field<Str, Str>> {
  [
    Field.graded("name", doubt_of_word(_, "Ann Bo Cy", doubt)),
    Field.graded("city", doubt_of_word(_, "Oslo Rome Lima", doubt)),
  ]
}

fn assess(words: Str, fields: [Field<Str, Str>]) -> Assessment<Str, Str> {
  values = words.words().list()
  assessment = regroup.assess(values, fields)
  expect assessment.reading == regroup.read(values, fields)
  assessment
}

// Each record's values, as in "Ann Oslo".
fn rows_of(reading: Reading<Str, Str>) -> List<Text> {
  reading.records.map(record => record.cells.map(cell => cell.value).join(" "))
}

fn missing(field: Str, record: Size, position: Size) -> Damage<Str> {
  Damage { position, kind: :missing(Gap { record, field }) }
}

const two_lost_cells = "Ann Oslo Bo Cy Lima Ann Oslo Bo Rome Lima Bo Rome"

test "two lost cells that cancel out give a better fit, on any scale of doubts" {
  scale = each(1, 6000)
  assessment = assess(two_lost_cells, homes(Doubt(10 * scale)))
  expect assessment.reading.records.size == 6
  expect assessment.reading.penalty == Penalty { doubt: 60 * scale }

  better = assessment.better_fit else panic("there's no better fit")
  expect rows_of(better) == ["Ann Oslo", "Bo", "Cy Lima", "Ann Oslo", "Bo Rome", "Lima", "Bo Rome"]
  expect better.records[5].get("city") == "Lima"
  expect better.damage
    == [missing("city", record: 1, position: 3), missing("name", record: 5, position: 9)]
  expect better.penalty == Penalty { damage: 4 }
}

test "a damaged reading that only ties with the clean one is no better fit" {
  assessment = assess("Oslo Ann Rome Bo", homes())
  expect rows_of(assessment.reading) == ["Oslo Ann", "Rome Bo"]
  expect assessment.reading.penalty == Penalty { doubt: 40 }
  expect assessment.better_fit is none
}

test "two lost cells are found though they are a thousand rows apart" {
  var rows: List<Text> = List.filled_by(1000, row => ["Ann Oslo", "Bo Rome", "Cy Lima"][row % 3])
  rows[3] = "Ann"
  rows[990] = "Oslo"
  pasted = rows.join(" ")
  assessment = assess(pasted, homes())
  expect assessment.reading.records.size == 999
  expect assessment.reading.penalty == Penalty { doubt: 19_720 }

  better = assessment.better_fit else panic("there's no better fit")
  expect rows_of(better) == rows
  expect better.damage
    == [missing("city", record: 3, position: 7), missing("name", record: 990, position: 1979)]
}
