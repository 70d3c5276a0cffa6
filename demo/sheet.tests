// sheet.stet is README.md's spreadsheet example.
import system { FakeLog, FakeStdout }

const readme: Str = embed "../README.md"
const example: Str = embed "sheet.stet"

// What went to standard output, and the lines that went to standard error.
data Printed { table: Text, reports: List<Text> }

fn printed_for(lines: [Str]) -> Printed {
  var stdout = FakeStdout.new(), log = FakeLog.new()
  with Console = edit stdout, Log = edit log { print_sheet(lines) }
  Printed { table: stdout.out.utf8_lossy(), reports: log.lines }
}

fn printed_table(lines: [Str]) -> Text { printed_for(lines).table }

test "README.md shows this program, and what it prints" {
  var stdout = FakeStdout.new(), log = FakeLog.new()
  with Console = edit stdout, Log = edit log { main() }
  code = example.replace("import regroup", "import local/regroup")
  expect readme.contains("```stet\n{code}```\n```\n{stdout.out.utf8_lossy()}```\n")
  expect readme.contains("standard error:\n```\n{log.lines.join("\n")}\n```\n")
}

test "a table is written as tab-separated lines under the fields' names" {
  expect printed_table("Ann Oslo 34 Bo 29 Cy Lima 41".words().list())
    == "record\tname\tcity\tage\n0\tAnn\tOslo\t34\n1\tBo\t\t29\n2\tCy\tLima\t41\n"
}

test "a tab or a line break in a value shifts no column, and a formula is marked" {
  expect csv.rows(printed_table(["a\tb\nc", "Oslo", "34", "=1+1", "Lima", "29"]), '\t') == [
    ["record", "name", "city", "age"],
    ["0", "a\tb\nc", "Oslo", "34"],
    ["1", "'=1+1", "Lima", "29"],
  ]
}

test "a record that's cut off and skipped is reported" {
  expect printed_for("Ann Oslo 34 Bo".words().list()) == Printed {
    table: "record\tname\tcity\tage\n0\tAnn\tOslo\t34\n",
    reports: ["skipped Bo at line 4"],
  }
}

test "each report has its line, and stays out of the table" {
  expect printed_for("Ann Oslo 34 Bo 29 Cy".words().list()) == Printed {
    table: "record\tname\tcity\tage\n0\tAnn\tOslo\t34\n1\tBo\t\t29\n",
    reports: ["no city before line 5", "skipped Cy at line 6"],
  }
}

test "no lines give just the headings" {
  expect printed_for([]) == Printed { table: "record\tname\tcity\tage\n", reports: [] }
}

test "a doubled line is skipped and reported, and a value may have a space in it" {
  expect printed_for(["Ann", "Oslo", "34", "34", "Bo", "New York", "29"]) == Printed {
    table: "record\tname\tcity\tage\n0\tAnn\tOslo\t34\n1\tBo\tNew York\t29\n",
    reports: ["skipped 34 at line 4"],
  }
}

// With so few, duplicates are common.
table Line  | text: Str {
  ann       | "Ann"
  oslo      | "Oslo"
  age       | "34"
  other_age | "29"
  blank     | ""
}

test "the table and the reports account for every line and every cell" (drawn: List<Line>) {
  lines = drawn.map(line => line.text)
  printed = printed_for(lines)
  rows = csv.rows(printed.table, '\t')

  // The reports are in order, so this goes through them, the lines and the cells together.
  var accounted_for = List<Text>(), next = 0
  for row in rows[1..] {
    for column, cell in row {
      heading = rows[0][column]
      if heading == "record" { continue }
      next = pass_skipped(lines, next, printed.reports, edit accounted_for)
      gap = "no {heading} before line {next + 1}"
      if printed.reports.get(accounted_for.size) == gap {
        expect cell == ""
        accounted_for.push(gap)
      } else {
        expect lines.get(next) == cell
        next += 1
      }
    }
  }

  expect pass_skipped(lines, next, printed.reports, edit accounted_for) == lines.size
  expect accounted_for == printed.reports
}

// Returns the first position, from this one on, whose line isn't reported as skipped.
fn pass_skipped(lines: [Str], first: Int, reports: [Text], edit accounted_for: List<Text>) -> Int {
  for position in first..lines.size {
    value = if lines[position].is_empty() { `""` } else { lines[position] }
    report = "skipped {value} at line {position + 1}"
    if reports.get(accounted_for.size) != report { return position }
    accounted_for.push(report)
  }

  lines.size
}

test "blank cells hold their columns" {
  expect printed_for("Ann\nOslo\n34\n\nLima\n29\nCy\n\n\n".lines()) == Printed {
    table: "record\tname\tcity\tage\n0\tAnn\tOslo\t34\n1\t\tLima\t29\n2\tCy\t\t\n",
    reports: [],
  }
}

// An empty cell may be pasted as an empty line, or as one with only whitespace.
type Content = filled | empty | space

fn Content.text(self, filling: Str) -> Text {
  match self {
    :filled => filling
    :empty => ""
    :space => " "
  }
}

test "a whole table comes back as it was, whichever of its cells are blank" (
  drawn: List<(Content, Content, Content)>,
) {
  var lines = List<Text>(), expected: List<List<Text>> = [["record", "name", "city", "age"]]
  for index, (name, city, age) in drawn {
    cells: List<Text> = [name.text("Name {index}"), city.text("City {index}"), age.text("{index}")]
    lines += cells
    expected.push(["{index}"] + cells)
  }

  printed = printed_for(lines.map(line => line[..]))
  expect csv.rows(printed.table, '\t') == expected
  expect printed.reports == []
}
