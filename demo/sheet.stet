import csv
import regroup { Field }

// Here a blank line is an empty cell. Both tests accept one, so that it holds its column.
fn is_age(text: Str) -> Bool { text.is_blank() or text.to_int() is not none }

fn is_word(text: Str) -> Bool { text.is_blank() or not is_age(text) }

fn print_sheet(lines: [Str]) {
  fields = [Field.new("name", is_word), Field.new("city", is_word), Field.new("age", is_age)]
  reading = regroup.read(lines, fields)

  var sheet = csv.Writer.for_people('\t', line_ending: :lf)
  sheet.write_cell("record")
  for field in fields { sheet.write_cell(field.name) }
  sheet.end_row()
  for row in reading.rows(fields) {
    sheet.write_cell("{row.record}")
    for entry in row.entries { sheet.write_cell(entry else "") }
    sheet.end_row()
  }

  Console.print(sheet.take_text().trim_suffix("\n"))

  // The table leaves out what was skipped. These go to standard error, so it can still be pasted.
  for damage in reading.damage {
    line = damage.position + 1
    match damage.kind {
      :missing(gap) => Log.line("no {gap.field} before line {line}")
      :stray | :duplicate => Log.line("skipped {lines[damage.position]} at line {line}")
    }
  }
}

fn main() { print_sheet("Ann\nOslo\n34\nBo\n29\nCy".lines()) }
