// Lists that a user might paste, and how each should be read.
import regroup { Cell, Costs, Damage, Doubt, Field, Gap, Penalty, Reading, Skipped }
import ./helpers { homes, is_anything, is_number, is_phone, is_word, missing, number, stray, word }

fn people() -> List<Field<Str, Str>> {
  [Field.new("name", is_word), Field.new("city", is_word), Field.new("age", is_number)]
}

fn name_and_phones() -> List<Field<Str, Str>> {
  [Field.new("name", is_word), Field.new("phone", is_phone).optional().repeatable()]
}

// The records of some words, as in "name=Ann age=30; name=Bo".
fn labeled_records(words: Str, fields: [Field<Str, Str>], costs: Costs = Costs {}) -> Text {
  reading = regroup.read(words.words().list(), fields, costs)
  reading.records
    .map(record => record.cells.map(cell => "{cell.field}={cell.value}").join(" "))
    .join("; ")
}

test "a clean list is cut into records" {
  expect labeled_records("Ann Oslo 30 Bo Rome 41", people())
    == "name=Ann city=Oslo age=30; name=Bo city=Rome age=41"
}

test "a missing cell doesn't throw off the records after it" {
  expect labeled_records("Ann Oslo Bo Rome 41", people())
    == "name=Ann city=Oslo; name=Bo city=Rome age=41"
}

test "a list may be cut off at either end" {
  fields = [Field.new("name", is_word), Field.new("age", is_number)]
  expect labeled_records("30 Bo 41 Cy", fields) == "age=30; name=Bo age=41; name=Cy"
}

test "a record that's cut off is skipped if that's cheaper than what it lacks" {
  reading = regroup.read("30 Bo Rome 41 Cy".words().list(), people())
  expect reading.places == [:skipped, :starts(0), :joins(1), :joins(2), :skipped]
  expect reading.damage
    == [Damage { position: 0, kind: :stray }, Damage { position: 4, kind: :stray }]
}

test "a record that was pasted twice is two records" {
  reading = regroup.read("Ann Oslo 30 Ann Oslo 30".words().list(), people())
  expect reading.records.size == 2 and reading.damage.is_empty()
}

test "each kind of damage is reported, in order of position" {
  reading = regroup.read("Ann Ann Oslo Bo Rome -- 41 Cy Lima".words().list(), people())
  expect reading.damage == [
    Damage { position: 1, kind: :duplicate },
    Damage { position: 3, kind: :missing(Gap { record: 0, field: "age" }) },
    Damage { position: 5, kind: :stray },
    Damage { position: 9, kind: :missing(Gap { record: 2, field: "age" }) },
  ]

  expect reading.penalty == Penalty { damage: 8 }
}

test "a garbled cell is a stray value and a missing one" {
  reading = regroup.read("Ann 0slo 30".words().list(), people())
  expect reading.damage == [
    Damage { position: 1, kind: :stray },
    Damage { position: 2, kind: :missing(Gap { record: 0, field: "city" }) },
  ]
}

test "a stray value is skipped, and each value keeps its position" {
  reading = regroup.read("Ann --- Oslo".words().list(), homes())
  expect reading.records.size == 1
  expect reading.records[0].cells == [
    Cell { position: 0, field: "name", value: "Ann" },
    Cell { position: 2, field: "city", value: "Oslo" },
  ]

  expect reading.skipped == [Skipped { position: 1, value: "---" }]
  expect reading.places == [:starts(0), :skipped, :joins(1)]
  expect reading.penalty == Penalty { damage: 3 }
}

test "a duplicate is skipped, though the next field would accept it" {
  expect labeled_records("Ann Ann Oslo 30", people()) == "name=Ann city=Oslo age=30"
}

test "equal neighbors are kept if that needs no damage" {
  expect labeled_records("Paris Paris 30", people()) == "name=Paris city=Paris age=30"
}

test "optional and repeatable fields cost nothing" {
  words = "Ann +1 +1 +2 Bo Cy +3"
  expect labeled_records(words, name_and_phones())
    == "name=Ann phone=+1 phone=+1 phone=+2; name=Bo; name=Cy phone=+3"
  expect regroup.read(words.words().list(), name_and_phones()).penalty == Penalty {}
}

test "a field that's repeatable but required is reported if it has no value" {
  words = "Ann 34 Bo +1 +2 29"
  fields = [word("name"), Field.new("phone", is_phone).repeatable(), number("age")]
  expect labeled_records(words, fields) == "name=Ann age=34; name=Bo phone=+1 phone=+2 age=29"
  expect regroup.read(words.words().list(), fields).damage
    == [missing("phone", record: 0, position: 1)]
}

test "doubt decides where the damage is" {
  expect labeled_records("Ann Oslo Bo Cy Lima", homes())
    == "name=Ann city=Oslo; name=Bo; name=Cy city=Lima"
  expect labeled_records("Ann Oslo Rome Cy Lima", homes())
    == "name=Ann city=Oslo; city=Rome; name=Cy city=Lima"
}

test "a clean reading wins, however badly its values fit" {
  cheap = Costs { missing: 1, stray: 1, duplicate: 1 }
  expect labeled_records("Oslo Ann Rome Bo", homes(), cheap)
    == "name=Oslo city=Ann; name=Rome city=Bo"
}

test "if the tests can't tell where a cell was lost, the last record is blamed" {
  fields = [Field.new("name", is_word), Field.new("city", is_word)]
  words = "Ann Bo Rome Cy Lima"
  expect labeled_records(words, fields) == "name=Ann city=Bo; name=Rome city=Cy; name=Lima"
  expect regroup.read(words.words().list(), fields).damage
    == [Damage { position: 5, kind: :missing(Gap { record: 2, field: "city" }) }]
}

// Ann's age and Bo's name are lost.
test "two neighbors that each lost a cell can pass for one record" {
  fields = [Field.new("name", is_word), Field.new("age", is_number)]
  expect labeled_records("Ann 41", fields) == "name=Ann age=41"
  expect labeled_records("Ann Oslo Rome 41", people()) == "name=Ann city=Oslo age=41"
}

test "if a duplicate costs more than a stray, the first copy is skipped as a stray" {
  reading = regroup.read("Ann Oslo 30 30".words().list(), people(), Costs { duplicate: 9 })
  expect reading.damage == [Damage { position: 2, kind: :stray }]
}

test "a later value can decide how an earlier one is read" {
  fields = [Field.new("title", is_word).optional(), Field.new("name", is_word), people()[2]]
  expect labeled_records("Dr Ann 30", fields) == "title=Dr name=Ann age=30"
  expect labeled_records("Dr 30", fields) == "name=Dr age=30"
}

test "costs decide between a short record and a skipped value" {
  expect labeled_records("Ann Bo Rome", homes()) == "name=Ann; name=Bo city=Rome"
  expect labeled_records("Ann Bo Oslo", homes(), Costs { missing: 4 }) == "name=Ann city=Oslo"
}

test "the highest costs add up exactly, and a difference of one decides" {
  fields = [Field.new("name", is_word), Field.new("age", is_number)]
  values = "Ann Bo 41 -- --".words().list()
  kept = regroup.read(values, fields, Costs { missing: 65_534, stray: 65_535, duplicate: 65_535 })
  expect kept.places == [:starts(0), :starts(0), :joins(1), :skipped, :skipped]
  expect kept.penalty == Penalty { damage: 196_604 }

  lost = regroup.read(values, fields, Costs { missing: 65_535, stray: 65_534, duplicate: 65_535 })
  expect lost.places == [:starts(0), :skipped, :joins(1), :skipped, :skipped]
  expect lost.penalty == Penalty { damage: 196_603 }
}

fn worst_doubt(_text: Str) -> Doubt? { 65_535 }

test "the highest doubts of a long clean list add up exactly" {
  cheap = Costs { missing: 1, stray: 1, duplicate: 1 }
  reading = regroup.read(List<Str>.filled(70_000, "x"), [Field.graded("a", worst_doubt)], cheap)
  expect reading.skipped.is_empty() and reading.penalty == Penalty { doubt: 4_587_450_000 }
}

test "in a tie, a value stays in its record and takes the earliest field" {
  fields = [Field.new("a", is_anything).optional(), Field.new("b", is_anything).optional()]
  expect labeled_records("1 2 3", fields) == "a=1 b=2; a=3"
}

test "so it does in a record of a thousand fields" {
  fields = List.filled_by(1000, name => Field.new(name, is_anything).optional())
  reading = regroup.read(List<Str>.filled(1500, "x"), fields)
  expect reading.records.map(record => record.cells.map(cell => cell.field))
    == [List.filled_by(1000, name => name), List.filled_by(500, name => name)]
}

test "no values make no records" {
  expect regroup.read(List<Str>(), people())
    == Reading<Str, Str> { records: [], skipped: [], damage: [], places: [], penalty: Penalty {} }
}

test "with no fields, every value is skipped" {
  reading = regroup.read("a b".words().list(), List<Field<Str, Str>>())
  expect reading.records.is_empty() and reading.skipped.map(each => each.value) == ["a", "b"]
}

test "a record's values are found by their field's name" {
  reading = regroup.read("Ann +1 +2 Bo".words().list(), name_and_phones())
  [ann, bo] = reading.records else panic("there are two names")
  expect ann.get("name") == "Ann" and ann.get("phone") == "+1" and bo.get("phone") is none
  expect ann.get_all("phone") == ["+1", "+2"] and bo.get_all("phone").is_empty()
}

test "fields may share a name" {
  fields = [Field.new("line", is_word), Field.new("line", is_number)]
  reading = regroup.read("Elm 12 Elm 12".words().list(), fields)
  expect reading.records.size == 2 and reading.damage.is_empty()
  expect reading.records[1].get_all("line") == ["Elm", "12"]
}

test "a gap is reported even if another field of that name has a value" {
  fields = [Field.new("line", is_word), Field.new("line", is_number)]
  reading = regroup.read("Elm".words().list(), fields)
  expect reading.records[0].get("line") == "Elm"
  expect reading.damage
    == [Damage { position: 1, kind: :missing(Gap { record: 0, field: "line" }) }]
}

type Measure = year | rainfall

fn is_year(value: Int) -> Bool { 1900 <= value <= 2100 }

fn is_rainfall(value: Int) -> Bool { 0 <= value < 1900 }

test "names and values can be of the caller's own types" {
  fields = [Field.new(Measure.year, is_year), Field.new(Measure.rainfall, is_rainfall)]
  reading = regroup.read([2020, 640, 2021, 2022, -1, 710], fields)
  expect reading.records.map(record => record.get(:rainfall)) == [640, none, 710]
}

fn is_float_year(value: F64) -> Bool { 1900.0 <= value <= 2100.0 }

test "`==` says what's a duplicate, so -0.0 after 0.0 is one, and a second NaN isn't" {
  nan = 0.0 / 0.0
  reading = regroup.read([2020.0, nan, nan, 0.0, -0.0, 2021.0], [Field.new("year", is_float_year)])
  expect reading.records.map(record => record.get("year")) == [2020.0, 2021.0]
  expect reading.damage == [stray(1), stray(2), stray(3), Damage { position: 4, kind: :duplicate }]
  expect reading.penalty == Penalty { damage: 10 }
}

test "values can be owned text" {
  values: List<Text> = ["Ann", "30"]
  fields = [Field<Text, Text>.new("name", is_word), Field<Text, Text>.new("age", is_number)]
  expect regroup.read(values, fields).records[0].get("age") == "30"
}
