// Lists that README.md warns of, since they can't say which table they came from, and its remedies.
import regroup { Costs, Doubt, Field }
import ./helpers {
  homes, homes_with_optional_state, is_anything, is_number, is_word, missing, number, records_of,
  stray, thousand_rows, word,
}

fn is_word_or_blank(text: Str) -> Bool { is_word(text) or text.is_blank() }

test "a blank only holds its column if the tests accept it" {
  lines = "Ann,Oslo,Bo,,Cy,Lima,Di,Kyiv,Ed,,Fi,Bern".split(',').list()
  shifted = regroup.read(lines, [Field.new("name", is_word), Field.new("city", is_word)])
  expect records_of(shifted) == ["Ann Oslo", "Bo Cy", "Lima Di", "Kyiv Ed", "Fi Bern"]
  expect shifted.damage == [stray(3), stray(9)]

  fields = [Field.new("name", is_word_or_blank), Field.new("city", is_word_or_blank)]
  whole = regroup.read(lines, fields)
  expect records_of(whole) == ["Ann Oslo", "Bo ", "Cy Lima", "Di Kyiv", "Ed ", "Fi Bern"]
  expect whole.damage.is_empty()
}

test "a blank between records is only left out if the tests reject it" {
  lines = "Ann,Oslo,,Bo,Rome,,Cy,Lima".split(',').list()
  whole = regroup.read(lines, [Field.new("name", is_word), Field.new("city", is_word)])
  expect records_of(whole) == ["Ann Oslo", "Bo Rome", "Cy Lima"]
  expect whole.damage == [stray(2), stray(5)]

  fields = [Field.new("name", is_word_or_blank), Field.new("city", is_word_or_blank)]
  expect records_of(regroup.read(lines, fields)) == ["Ann Oslo", " Bo", "Rome ", "Cy Lima"]
}

test "an optional field can absorb one lost cell, which the better fit finds" {
  assessment =
    regroup.assess("Ann Oslo Bo Cy Lima Ann Oslo NY".words().list(), homes_with_optional_state())
  expect records_of(assessment.reading) == ["Ann Oslo", "Bo Cy", "Lima Ann", "Oslo NY"]
  expect assessment.reading.damage.is_empty()
  expect assessment.unsure_records == [1, 2, 3]

  better = assessment.better_fit else panic("Bo's city is lost")
  expect records_of(better) == ["Ann Oslo", "Bo", "Cy Lima", "Ann Oslo NY"]
  expect better.damage == [missing("city", record: 1, position: 3)]
}

test "so it can if its only value is a thousand rows below" {
  var rows = thousand_rows()
  rows[3] = "Ann"
  rows[990] = "Ann Oslo NY"
  pasted = rows.join(" ")
  assessment = regroup.assess(pasted.words().list(), homes_with_optional_state())
  expect assessment.reading.damage.is_empty()
  expect records_of(assessment.reading)[4..].count(record => not rows.has(record)) == 987

  better = assessment.better_fit else panic("Ann's city is lost")
  expect records_of(better) == rows
  expect better.damage == [missing("city", record: 3, position: 7)]
}

// Skipping the duplicate weighs just as much as the one bad fit, so it's no better.
test "a repeatable field can absorb one doubled cell, and then its record is unsure" {
  fields = [homes()[0], homes()[1].repeatable()]
  assessment = regroup.assess("Ann Oslo Bo Bo Rome".words().list(), fields)
  expect records_of(assessment.reading) == ["Ann Oslo Bo", "Bo Rome"]
  expect assessment.reading.damage.is_empty()
  expect assessment.unsure_records == [0, 1] and assessment.better_fit is none
}

test "tests that only say yes or no can hide the loss from assess too" {
  assessment = regroup.assess("Ann 34 Bo Cy 41".words().list(), [
    Field.new("name", is_word),
    Field.new("age", is_number),
    Field.new("note", is_word).optional(),
  ])

  expect records_of(assessment.reading) == ["Ann 34 Bo", "Cy 41"]
  expect assessment.reading.records[0].get("note") == "Bo"
  expect assessment.reading.damage.is_empty()
  expect assessment.unsure_records.is_empty() and assessment.better_fit is none
}

fn has_mark(text: Str, mark: Str) -> Bool { text.contains(mark) }

fn five_required_fields() -> List<Field<Str, Str>> {
  [
    Field.new("name", is_word),
    Field.new("age", is_number),
    Field.new("phone", has_mark(_, "+")),
    Field.new("mail", has_mark(_, "@")),
    Field.new("date", has_mark(_, "/")),
  ]
}

const bo_has_only_a_name = "Ann 34 +1 a@x 1/1 Bo Cy 41 +3 c@x 3/3"

test "a nearly empty record takes the next one's values" {
  reading = regroup.read(bo_has_only_a_name.words().list(), five_required_fields())
  expect records_of(reading) == ["Ann 34 +1 a@x 1/1", "Bo 41 +3 c@x 3/3"]
  expect reading.damage == [stray(6)]
}

test "it doesn't if the fields that it lacks are optional" {
  fields =
    five_required_fields().map(field => if field.name == "name" { field } else { field.optional() })
  reading = regroup.read(bo_has_only_a_name.words().list(), fields)
  expect records_of(reading) == ["Ann 34 +1 a@x 1/1", "Bo", "Cy 41 +3 c@x 3/3"]
  expect reading.damage.is_empty()
}

test "nor if a stray costs more than the cells that it lacks" {
  reading =
    regroup.read(bo_has_only_a_name.words().list(), five_required_fields(), Costs { stray: 9 })
  expect records_of(reading) == ["Ann 34 +1 a@x 1/1", "Bo", "Cy 41 +3 c@x 3/3"]
  expect reading.damage
    == ["age", "phone", "mail", "date"].map(field => missing(field, record: 1, position: 6))
}

test "records that have only a name are all skipped, unless a stray costs more" {
  names = "Ann Bo Cy".words().list()
  fields = five_required_fields()
  skipped = regroup.read(names, fields)
  expect skipped.records.is_empty() and skipped.rows(fields).is_empty()
  expect skipped.damage == [stray(0), stray(1), stray(2)]

  kept = regroup.read(names, fields, Costs { stray: 9 })
  expect records_of(kept) == ["Ann", "Bo", "Cy"]
  expect kept.damage == [0, 1, 2].flat_map(record => {
    ["age", "phone", "mail", "date"].map(field => missing(field, record, position: record + 1))
  })
}

test "a last field that's repeatable and takes any value swallows the list" {
  fields = [word("name"), number("age"), Field.new("note", is_anything).optional().repeatable()]
  assessment = regroup.assess("Ann 34 Bo 29 Cy 41".words().list(), fields)
  expect records_of(assessment.reading) == ["Ann 34 Bo 29 Cy 41"]
  expect assessment.reading.records[0].get_all("note") == ["Bo", "29", "Cy", "41"]
  expect assessment.reading.damage.is_empty() and assessment.unsure_records == [0]
}

fn slight_doubt(_text: Str) -> Doubt? { 1 }

test "it doesn't if it has a doubt about every value" {
  fields = [word("name"), number("age"), Field.graded("note", slight_doubt).optional().repeatable()]
  assessment = regroup.assess("Ann 34 Bo 29 Cy 41".words().list(), fields)
  expect records_of(assessment.reading) == ["Ann 34", "Bo 29", "Cy 41"]
  expect assessment.reading.records.all(record => record.get("note") is none)
  expect assessment.reading.damage.is_empty() and assessment.unsure_records.is_empty()
}

fn is_word_but_no_heading(text: Str) -> Bool { is_word(text) and text != "Name" and text != "City" }

test "repeated headings come back as records, unless the tests reject them" {
  lines = "Name City Ann Oslo Name City Bo Rome".words().list()
  assessment = regroup.assess(lines, [word("name"), word("city")])
  expect records_of(assessment.reading) == ["Name City", "Ann Oslo", "Name City", "Bo Rome"]
  expect assessment.reading.damage.is_empty() and assessment.unsure_records.is_empty()

  fields = [Field.new("name", is_word_but_no_heading), Field.new("city", is_word_but_no_heading)]
  reading = regroup.read(lines, fields)
  expect records_of(reading) == ["Ann Oslo", "Bo Rome"]
  expect reading.damage == [stray(0), stray(1), stray(4), stray(5)]
}
