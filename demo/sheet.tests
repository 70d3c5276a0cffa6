// sheet.stet is README.md's spreadsheet example.
import system { FakeStdout }

const readme: Str = embed "../README.md"
const example: Str = embed "sheet.stet"

fn table_of(lines: [Str]) -> Text {
  var stdout = FakeStdout.new()
  with Console = edit stdout { print_sheet(lines) }
  stdout.out.utf8_lossy()
}

test "README.md shows this program, and what it prints" {
  var stdout = FakeStdout.new()
  with Console = edit stdout { main() }
  code = example.replace("import regroup", "import local/regroup")
  expect readme.contains("```stet\n{code}```\n```\n{stdout.out.utf8_lossy()}```\n")
}

test "a table is written as tab-separated lines under the fields' names" {
  expect table_of("Ann Oslo 34 Bo 29 Cy Lima 41".words().list())
    == "name\tcity\tage\nAnn\tOslo\t34\nBo\t\t29\nCy\tLima\t41\n"
}

test "a tab or a line break in a value shifts no column, and a formula is marked" {
  expect csv.rows(table_of(["a\tb\nc", "Oslo", "34", "=1+1", "Lima", "29"]), '\t')
    == [["name", "city", "age"], ["a\tb\nc", "Oslo", "34"], ["'=1+1", "Lima", "29"]]
}
