// What the tests of pasted text share, so that each of these names means the same in every file.
import regroup { Damage, Doubt, Field, Gap, Reading }

// One or more letters.
pub fn is_word(text: Str) -> Bool { text.size > 0 and text.bytes.all(byte => byte.is_letter()) }

// One or more digits.
pub fn is_number(text: Str) -> Bool { text.size > 0 and text.bytes.all(byte => byte.is_digit()) }

pub fn is_phone(text: Str) -> Bool { text.starts_with("+") }

pub fn is_anything(_text: Str) -> Bool { true }

fn is_state(text: Str) -> Bool { text == "LA" or text == "NY" }

// A field's own words fit perfectly, any other word gets the same doubt, and the rest is rejected.
pub fn doubt_of_word(text: Str, own_words: Str, doubt: Doubt) -> Doubt? {
  if not is_word(text) { none } else if own_words.words().has(text) { 0 } else { doubt }
}

pub fn word(name: Str) -> Field<Str, Str> { Field.new(name, is_word) }

pub fn number(name: Str) -> Field<Str, Str> { Field.new(name, is_number) }

pub fn graded_word(name: Str, own_words: Str, doubt: Doubt = 10) -> Field<Str, Str> {
  Field.graded(name, doubt_of_word(_, own_words, doubt))
}

// A name and a city, which accept each other's words with a doubt.
pub fn homes(doubt: Doubt = 10) -> List<Field<Str, Str>> {
  [graded_word("name", "Ann Bo Cy", doubt), graded_word("city", "Oslo Rome Lima", doubt)]
}

pub fn homes_with_optional_state() -> List<Field<Str, Str>> {
  homes() + [Field.new("state", is_state).optional()]
}

// An undamaged table, whose rows go round the ones given. By default they fit `homes`.
pub fn thousand_rows(cycle: [Str] = ["Ann Oslo", "Bo Rome", "Cy Lima"]) -> List<Text> {
  List.filled_by(1000, row => "{cycle[row % cycle.size]}")
}

// Each record's values, as in "Ann Oslo".
pub fn records_of(reading: Reading<Str, Str>) -> List<Text> {
  reading.records.map(record => record.cells.map(cell => cell.value).join(" "))
}

pub fn missing(field: Str, record: Size, position: Size) -> Damage<Str> {
  Damage { position, kind: :missing(Gap { record, field }) }
}

pub fn stray(position: Size) -> Damage<Str> { Damage { position, kind: :stray } }
