// Lists that a user might paste, and the table that each should give.
import regroup { Field, Reading, Row }
import runtime
import sim
import tasks
import ./helpers { homes, homes_with_optional_state, is_number, is_phone, is_word, number, word }

fn is_empty_text(text: Str) -> Bool { text.is_empty() }

// Each row after its record's index, as in "1: Bo, _, 29".
fn shown(rows: [Row<Str>]) -> Text {
  rows.map(row => "{row.record}: {row.entries.map(entry => entry else "_").join(", ")}").join("; ")
}

fn table_of(words: Str, fields: [Field<Str, Str>]) -> Text {
  shown(regroup.read(words.words().list(), fields).rows(fields))
}

test "a missing cell leaves its column empty" {
  expect table_of("Ann Oslo 34 Bo 29 Cy Lima 41", [word("name"), word("city"), number("age")])
    == "0: Ann, Oslo, 34; 1: Bo, _, 29; 2: Cy, Lima, 41"
}

test "so does one at either end of the list" {
  expect table_of("34 Bo 29 Cy", [word("name"), number("age")]) == "0: _, 34; 1: Bo, 29; 2: Cy, _"
}

test "skipped values aren't in the table" {
  fields = [word("name"), number("age")]
  reading = regroup.read("Ann Ann 34 -- Bo 29".words().list(), fields)
  expect shown(reading.rows(fields)) == "0: Ann, 34; 1: Bo, 29"
  expect reading.skipped.map(each => each.position) == [1, 3]
}

test "a reading with no records has no rows" {
  expect table_of(each("", "-- ??"), [word("name"), number("age")]) == ""
  expect table_of("Ann 34", []) == ""
}

test "a field that no record filled still has its column" {
  expect table_of("Ann Bo", [word("name"), number("age").optional()]) == "0: Ann, _; 1: Bo, _"
}

test "an empty text isn't an empty entry" {
  fields = [word("name"), Field.new("note", is_empty_text).optional()]
  expect regroup.read(["Ann", "", "Bo"], fields).rows(fields)
    == [Row { record: 0, entries: ["Ann", ""] }, Row { record: 1, entries: ["Bo", none] }]
}

fn is_known(number: Int?) -> Bool { number is not none }

fn is_unknown(number: Int?) -> Bool { number is none }

test "nor is a value that's none" {
  fields = [Field.new("id", is_known), Field.new("unknown", is_unknown).optional().repeatable()]
  values: List<Int?> = [7, none, none, 8]
  rows = regroup.read(values, fields).rows(fields)
  expect rows.map(row => row.record) == [0, 0, 1]
  expect rows[0].entries[1] is some(none) and rows[1].entries[1] is some(none)
  expect rows[2].entries[1] is none
}

test "an assessment's reading and its better fit each have a table" {
  fields = homes()
  values = "Ann Oslo Bo Cy Lima Ann Oslo Bo Rome Lima Bo Rome".words().list()
  assessment = regroup.assess(values, fields)
  expect shown(assessment.reading.rows(fields))
    == "0: Ann, Oslo; 1: Bo, Cy; 2: Lima, Ann; 3: Oslo, Bo; 4: Rome, Lima; 5: Bo, Rome"

  better = assessment.better_fit else panic("the faults cancel out")
  expect shown(better.rows(fields))
    == "0: Ann, Oslo; 1: Bo, _; 2: Cy, Lima; 3: Ann, Oslo; 4: Bo, Rome; 5: _, Lima; 6: Bo, Rome"
}

test "fields that share a name have a column each" {
  expect table_of("34 Bo 29 Cy", [word("cell"), number("cell")]) == "0: _, 34; 1: Bo, 29; 2: Cy, _"
}

fn name_phones_and_age() -> List<Field<Str, Str>> {
  [word("name"), Field.new("phone", is_phone).optional().repeatable(), number("age")]
}

test "a repeatable field with one value or none needs no more rows" {
  expect table_of("Ann +1 34 Bo 29", name_phones_and_age()) == "0: Ann, +1, 34; 1: Bo, _, 29"
}

test "each further value of a repeatable field continues its record on a new row" {
  expect table_of("Ann +1 +2 +2 34 Bo +3 29", name_phones_and_age())
    == "0: Ann, +1, _; 0: _, +2, _; 0: _, +2, 34; 1: Bo, +3, 29"
  expect table_of("Ann Lee 3 -- 4", [word("name").repeatable(), number("score").repeatable()])
    == "0: Ann, _; 0: Lee, 3; 0: _, 4"
}

fn must_not_run(_text: Str) -> Bool { panic("a test was run") }

test "making a table runs no test" {
  reading = regroup.read(["Ann"], [word("name")])
  expect shown(reading.rows([Field.new("name", must_not_run)])) == "0: Ann"
}

const too_few = "the list was read with more fields than these"
const other_name = "a value was read into a field with another name than its column has"

// The message that `rows` stops with, or none if it returns.
fn refusal<Name: Equal>(reading: Reading<Name, Str>, fields: [Field<Name, Str>]) -> Text? {
  sim.allow_panics(1)
  _ = tasks.isolated(() => reading.rows(fields).size) catch tasks.StopReport(_) {
    return (runtime.last_stop() else panic("the call was just stopped")).message
  }

  none
}

test "fields that were reordered, shifted, renamed or left out are refused" {
  values = "Ann 34 Bo 29".words().list()
  fields = [word("name"), number("age")]
  reading = each(regroup.read(values, fields), regroup.assess(values, fields).reading)
  expect refusal(reading, [number("age"), word("name")]) == other_name
  expect refusal(reading, [number("id"), word("name"), number("age")]) == other_name
  expect refusal(reading, [word("name"), number("years")]) == other_name
  expect refusal(reading, [word("name")]) == too_few
  expect shown(reading.rows(fields + [word("city")])) == "0: Ann, 34, _; 1: Bo, 29, _"
}

test "so they are for a better fit" {
  [name, city, state] = homes_with_optional_state() else panic("there are three fields")
  values = "Ann Oslo Bo Cy Lima Ann Oslo NY".words().list()
  better = regroup.assess(values, [name, city, state]).better_fit else panic("Bo's city is lost")
  expect refusal(better, [city, name, state]) == other_name
  expect refusal(better, [name, city, state]) is none
}

fn named<Name>(take first: Name, take second: Name) -> List<Field<Name, Str>> {
  [Field.new(first, is_word), Field.new(second, is_number)]
}

const nan = 0.0 / 0.0

test "the fields that a list was read with are never refused, whatever their names" {
  values = ["Ann", "34"]
  expect shown(regroup.read(values, named("x", "x")).rows(named("x", "x"))) == "0: Ann, 34"
  fields = named(each(nan, 1.0), each(nan, 1.0))
  expect shown(regroup.read(values, fields).rows(fields)) == "0: Ann, 34"
}

test "a name that isn't equal to itself doesn't pass for one that is" {
  values = ["Ann", "34"]
  expect refusal(regroup.read(values, named(nan, 1.0)), named(2.0, 1.0)) == other_name
  expect refusal(regroup.read(values, named(2.0, 1.0)), named(nan, 1.0)) == other_name
}

test "swapping fields isn't noticed if they share a name, or neither name equals itself" {
  values = ["Ann", "34"]
  expect shown(regroup.read(values, named("x", "x")).rows(named("x", "x").reversed()))
    == "0: Ann, 34"
  fields = named((nan, 1), (nan, 2))
  expect shown(regroup.read(values, fields).rows(fields.reversed())) == "0: Ann, 34"
}

test "a reading whose places no longer match its records is refused" {
  fields = [word("name"), number("age")]
  var reading = regroup.read(["Ann", "34"], fields)
  reading.places[1] = :skipped
  expect refusal(reading, fields) == "the reading's records don't match its places"
}

table Label | number: F64 {
  first     | 1.0
  second    | 2.0
  unequal   | nan
}

type Labels = List<Label> where it.size <= 3
type FieldIndex = Int where 0 <= it < 3

fn is_column(text: Str, column: Int) -> Bool { text.to_int() == column }

// Each field only takes its own index, so a value says which column it belongs in.
fn labeled(labels: [Label]) -> List<Field<F64, Str>> {
  List.filled_by(labels.size, at => Field.new(labels[at].number, is_column(_, at)).optional())
}

test "other fields are refused just if a value's column is gone or has another name" (
  read_with: Labels,
  asked_for: Labels,
  columns: List<FieldIndex>,
) {
  texts: List<Text> = columns.map(column => "{column}")
  reading = regroup.read(texts.map(text => text[..]), labeled(read_with))
  is_misplaced = columns.any(column => {
    read_with.get(column) is some(label) and asked_for.get(column) != label
  })

  expect (refusal(reading, labeled(asked_for)) is not none) == is_misplaced
  if is_misplaced { return }

  expect reading.rows(labeled(asked_for)) == reading.rows(labeled(read_with)).map(row => {
    Row { ..row, entries: List.filled_by(asked_for.size, at => row.entries.get(at) else none) }
  })
}
