// A program that uses the package. A staff table was copied from a web page, and arrived as one
// column, with a page number in it, a name pasted twice and a city lost.
import regroup { Doubt, Field }

const pasted = """
  Ann Lee
  Oslo
  +47 555 0101
  34
  Bo Chen
  29
  -- page 2 --
  Cy Diaz
  Cy Diaz
  New York
  +1 555 0102
  +1 555 0103
  41
  """

fn is_words(text: Str) -> Bool {
  not text.is_blank() and text.bytes.all(byte => byte.is_letter() or byte == ' ')
}

// A name usually has two words, but one isn't impossible.
fn doubt_of_name(text: Str) -> Doubt? {
  if not is_words(text) { none } else if text.has(' ') { 0 } else { 5 }
}

fn is_phone(text: Str) -> Bool { text.starts_with("+") }

fn is_age(text: Str) -> Bool { text.to_int() is some(age) and 0 <= age <= 120 }

fn main() {
  lines = pasted.lines()
  fields = [
    Field.graded("name", doubt_of_name),
    Field.new("city", is_words),
    Field.new("phone", is_phone).optional().repeatable(),
    Field.new("age", is_age),
  ]

  reading = regroup.read(lines, fields)
  for record in reading.records {
    name = record.get("name") else "?"
    city = record.get("city") else "?"
    age = record.get("age") else "?"
    Console.print("{name} | {city} | {record.get_all("phone").join(", ")} | {age}")
  }

  for damage in reading.damage {
    line = damage.position + 1
    Console.print(match damage.kind {
      :missing(gap) => "before line {line}: record {gap.record + 1} has no {gap.field}"
      :stray => "line {line}: skipped the stray value {lines[damage.position]}"
      :duplicate => "line {line}: skipped a second {lines[damage.position]}"
    })
  }

  // The reports don't say which of them are guesses. A leeway of 0 asks about exact ties.
  assessment = regroup.assess(lines, fields, leeway: 0)
  for index in assessment.unsure_records { Console.print("check record {index + 1}") }
  for unsure in assessment.unsure_values {
    second_choice = match unsure.second_choice {
      :starts(field) | :joins(field) => "a {fields[field].name}"
      :skipped => "left out"
    }

    Console.print("line {unsure.position + 1}: {lines[unsure.position]} could be {second_choice}")
  }

  // An entry holds one value, so a record with two phones takes two rows.
  for row in reading.rows(fields) {
    entries = row.entries.map(entry => entry else "_")
    Console.print("record {row.record + 1}: {entries.join(" | ")}")
  }
}
