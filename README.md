# regroup
This package turns a flat list of values back into records. Use it on a table that was copied as one
long column, where one lost cell would otherwise throw off every record after it. You describe the
fields, and it finds the most plausible records and reports each missing, doubled or stray value
that it assumed. It can also say [which records to check](#finding-the-records-to-check), and make
[rows for a spreadsheet](#making-rows-for-a-spreadsheet).

A list can't always say which table it came from, so read the [limits](#limits) before you rely on
an answer. The last sections say [what's proved](#whats-proved) and
[what's only tested](#whats-only-tested).

## Reading a list
Add the package with `stet add PATH_TO_THIS_FOLDER local/regroup`. Then give `read` your values and
your fields in order, each with a test of the values that it takes.

```stet
import local/regroup { Field }

fn is_age(text: Str) -> Bool { text.to_int() is not none }

fn is_name(text: Str) -> Bool { not text.is_blank() and not is_age(text) }

fn main() {
  lines = "Ann\n34\nBo\nCy\n41".lines()
  reading = regroup.read(lines, [Field.new("name", is_name), Field.new("age", is_age)])
  for record in reading.records {
    Console.print("{record.get("name") else "?"} is {record.get("age") else "?"}")
  }

  for damage in reading.damage {
    Console.print(match damage.kind {
      :missing(gap) => "no {gap.field} before line {damage.position + 1}"
      :stray | :duplicate => "skipped line {damage.position + 1}"
    })
  }
}
```
```
Ann is 34
Bo is ?
Cy is 41
no age before line 4
```
`read` never refuses a list for what's in it, since any value can be skipped, so look at `damage`
before you trust the records. demo/main.stet is a longer example.

### Describing the fields
| Write | For a field |
|-|-|
| `Field.new(name, accepts)` | whose test returns a Bool, where true is a perfect fit |
| `Field.graded(name, doubt_of)` | whose test returns none to reject a value, or else a doubt from 0 (a perfect fit) to 65,535 |
| `field.optional()` | that a record may leave out |
| `field.repeatable()` | that may take several values in a row, which isn't damage |

A test is a named function, or a call with `_` for the value, as in `is_between(_, 0, 120)`. It
can't be a closure. Names and values can be of any type that can be copied and compared. If your
values are a `List<Text>` and your tests take a `Str`, write `Field<Str, Text>.new(…)`.

### What comes back
The result is called a *reading*. Its positions and indexes count from 0.

| Part | What it holds |
|-|-|
| `records` | Each has `cells`, with a `position`, a `field` and a `value`. `get(name)` returns a field's first value or none, and `get_all(name)` returns them all. |
| `skipped` | The `position` and `value` of each value that's in no record. |
| `damage` | The `position` and `kind` of each fault that was assumed, in order. If it's empty, the reading is *clean*. |
| `places` | Where each value went: `:starts(field)` a new record, `:joins(field)` the open one, or `:skipped`. Here a field is its index. |
| `penalty` | What the `damage` costs, and the sum of the `doubt` about the placed values. Neither is weighted. |

| Kind of damage | Default cost | Its position |
|-|-|-|
| `:missing(gap)`: `gap.record` has no value for the required `gap.field` | 2 | The next value that wasn't skipped, or the list's size |
| `:stray`: a value was skipped | 3 | That value |
| `:duplicate`: a value was skipped, and equals the one just before it | 1 | That value |

To change the costs, pass a third argument such as `Costs { missing: 4 }`. Each is from 1 to 65,535.

### Which reading wins
A reading's *total* is its damage times the list's weight, plus its doubt. The *weight* is the
highest doubt that any field gives to any value of the list, and is at least 1. A rejection isn't a
doubt. So your doubts needn't be on the scale of the costs.

1. If the list has a clean reading, the clean one with the least doubt wins, however badly it fits.
2. Otherwise the lowest total wins. Of equal totals, the one with less damage wins.
3. In a tie, the first value on which the readings differ decides. It goes to the earliest field of
   the open record, or else the earliest field of a new record, and is skipped as a last resort.

## Finding the records to check
`assess` gives the same reading as `read`, and says where it's a guess. Here a city and a name were
lost, so the list reads as clean, with its middle shifted.

```stet
import local/regroup { Doubt, Field }

fn doubt_of(word: Str, known: Str) -> Doubt? { if known.words().has(word) { 0 } else { 10 } }

fn main() {
  lines = "Ann Oslo Bo Cy Lima Ann Oslo Bo Rome Lima Bo Rome".words().list()
  assessment = regroup.assess(lines, [
    Field.graded("name", doubt_of(_, "Ann Bo Cy")),
    Field.graded("city", doubt_of(_, "Oslo Rome Lima")),
  ])

  for index in assessment.unsure_records {
    cells = assessment.reading.records[index].cells
    Console.print("check line {cells[0].position + 1}: {cells.map(cell => cell.value).join(" ")}")
  }

  if assessment.better_fit is some(better) {
    for damage in better.damage {
      if damage.kind is :missing(gap) {
        Console.print("it fits better with no {gap.field} before line {damage.position + 1}")
      }
    }
  }
}
```
```
check line 3: Bo Cy
check line 5: Lima Ann
check line 7: Oslo Bo
check line 9: Rome Lima
it fits better with no city before line 4
it fits better with no name before line 10
```
It compares your reading with the *close* ones, whose total is at most the lowest of all, plus the
leeway times the weight. A clean reading has no privilege here, so yours may not be close itself.
The leeway is 1 unless you pass another, from 0 to 65,535, as in
`assess(values, fields, costs, leeway: 2)`. More leeway gives you more to check.

| Part | What it holds |
|-|-|
| `reading` | Just what `read` returns. |
| `unsure_records` | The index of each record that some close reading doesn't have, with the same positions in the same fields. That includes a record that another value might join. |
| `unsure_values` | The `position` of each value that some close reading gives another place, with its `second_choice` and `lead`. A skipped value can be unsure though every record is sure, so look at these too. |
| `better_fit` | If your reading is clean and a damaged one has a lower total, the one with the lowest, with ties settled by rules 2 and 3. Otherwise it's none. |

A `second_choice` is the other place that allows the lowest total, and rule 3's order settles a tie.
The `lead` is that total, minus the lowest total that leaves the value where it is. So 0 is a tie,
and a negative lead means that there's a better fit.

If there's a better fit, compare the lines in its `damage` with your source. If they bear it out,
mend the list and assess it again, or use the better fit as your reading. The two unsure lists are
always about `reading`, so don't apply them to the better fit.

## Making rows for a spreadsheet
`reading.rows(fields)` lines any reading up as a table, with no heading row and no skipped values.
Each row has its `record`'s index, and `entries` with one for each field. An entry is a single
value, or none if it's empty, which differs from every value. This example is demo/sheet.stet.

```stet
import csv
import local/regroup { Field }

// Here a blank line is an empty cell. Both tests accept one, so that it holds its column.
fn is_age(text: Str) -> Bool { text.is_blank() or text.to_int() is not none }

fn is_word(text: Str) -> Bool { text.is_blank() or not is_age(text) }

fn print_sheet(lines: [Str]) {
  fields = [Field.new("name", is_word), Field.new("city", is_word), Field.new("age", is_age)]
  reading = regroup.read(lines, fields)

  var sheet = csv.Writer.for_people('\t', line_ending: :lf)
  sheet.write_cell("record")
  for field in fields { sheet.write_cell(field.name) }
  sheet.end_row()
  for row in reading.rows(fields) {
    sheet.write_cell("{row.record}")
    for entry in row.entries { sheet.write_cell(entry else "") }
    sheet.end_row()
  }

  Console.print(sheet.take_text().trim_suffix("\n"))

  // The table leaves out what was skipped. These go to standard error, so it can still be pasted.
  for damage in reading.damage {
    line = damage.position + 1
    match damage.kind {
      :missing(gap) => Log.line("no {gap.field} before line {line}")
      :stray | :duplicate => Log.line("skipped {lines[damage.position]} at line {line}")
    }
  }
}

fn main() { print_sheet("Ann\nOslo\n34\nBo\n29\nCy".lines()) }
```
```
record	name	city	age
0	Ann	Oslo	34
1	Bo		29
```
It prints these lines on standard error:
```
no city before line 5
skipped Cy at line 6
```
The writer quotes a value that has a tab or a line break, and puts a `'` before one that a
spreadsheet could run as a formula. The log quotes a value that isn't a plain word, and cuts it
short after 1,000 bytes.

## Limits
A record can be wrong though no report names it. The best protection is to have each test reject all
that it safely can, since even the highest doubt is no substitute. With graded tests, a high
`penalty.doubt` is a warning, and `assess` says which records to suspect.

### What's in the list
- **A blank is a value like any other.** If it's an empty cell, have the tests accept it, as the
  spreadsheet example does, or a whole table can come back shifted. If blanks only separate records,
  reject them or remove them first, or they're taken for cells.
- **Repeated headings come back as records if the tests accept them.** With two word fields, "Name
  City Ann Oslo Name City Bo Rome" is four clean records, and none is unsure. Have the tests reject
  the headings, which are then skipped as strays.
- **A nearly empty record can take the next one's values, or be skipped.** With name, age, phone,
  mail and date, "Ann 34 +1 a@x 1/1 Bo Cy 41 +3 c@x 3/3" gives Bo all of Cy's values, since skipping
  Cy costs 3 and four missing cells cost 8. "Ann Bo Cy" gives no records. Make the fields that are
  often absent `optional()`. Or make a stray cost more than the missing cells, here with
  `Costs { stray: 9 }`, though a real stray that a field accepts can then become a record.
- **Sure doesn't mean right.** If Ann's city and Bo's name are both lost, the two can be read as one
  record, whatever the tests. Ann gets Bo's city, and the record is sure. Only your source can show
  such a loss.

### Fields that accept each other's values
- **Faults that cancel out read as clean,** and shift the records between them. Give the fields
  doubts about each other's values, call `assess`, and look for a `better_fit`.
- **An optional or repeatable field can absorb one lost or doubled cell,** which can shift nearly
  every record. Say that name and city doubt each other's words, and an optional state takes NY.
  "Ann Oslo Bo Cy Lima Ann Oslo NY" has lost Bo's city, but reads cleanly as Ann Oslo, Bo Cy, Lima
  Ann and Oslo NY. The `better_fit` finds the lost city. Look at `unsure_records` too, since a fault
  that misplaces only a value or two may not give a better fit.
- **Tests that only say yes or no can hide that loss from `assess`.** With a name, an age and an
  optional note that takes any word, "Ann 34 Bo Cy 41" makes Bo into Ann's note. No record is
  unsure, and there's no better fit. Have the note's test reject names if it can.
- **A last field that's repeatable and takes any value swallows the list.** With a name, an age and
  such an optional note, "Ann 34 Bo 29 Cy 41" is one clean record with four notes, which `assess`
  calls unsure. Have the note give every value a doubt of 1, and it's three records.
- **Damage can be blamed on the wrong place** if doubts don't tell the columns apart, so grade the
  tests where you can. Two faults can pass for one cheaper fault, and a fault can be blamed on two
  equal neighbors far away. If nothing says where a cell was lost, it's reported as late as it can
  be, and only `assess` tells you of the tie.
- **One doubt far above the rest makes the others count for little.** Have the test reject such a
  value instead.

### Rows and names
- **A skipped record isn't in the table.** Print the damage too, or it's gone without a word.
- **A record can take several rows.** Each further value of a repeatable field starts a new row, and
  the record's later fields follow on that row. So Cy with two phones is a row with his name and
  first phone, and a row with his second phone and age. Match rows to records by `record`.
- **`rows` panics if a value's column is absent or has another name,** or if you've edited the
  reading so that a cell has no field in `places`. Pass the fields that you read with, in the same
  order. You can add fields at the end, but reorder or rename the columns as you print them.
- **Fields that share a name can be confused,** so give each its own if that matters. They're filled
  and assessed separately, and have a column each. But `get` and `get_all` look in them all, a
  report doesn't say which is empty, and `rows` can't notice that they were swapped. Names that
  aren't equal to themselves, such as NaN, count as one shared name in `rows`.

### Time and memory
- **Both grow with the number of values times the number of fields.** With 100 fields, `read` takes
  two or three seconds and 400 MB for a million values. `assess` takes three or four times as long
  and twice the memory, however many are unsure.
- **Memory also grows with the number of reports.** If 100,000 records each lack 99 fields, their
  9.9 million reports take about 400 MB with Str names. Make such fields optional, so that they
  aren't reported.
- **`rows` grows only with the table's size,** apart from comparing a name for each value. It takes
  about 10 ms for 100,000 rows of ten numbers.
- **`read` and `assess` panic on more than 2^45 values or fields,** which no machine could hold.

## What's proved
`read` and `assess` return whenever the fields' tests do, for up to 35 trillion values and as many
fields, whatever the costs and doubts. In any reading that they give, including a better fit:
- Every value is in exactly one record or in the skipped list, unchanged and in order.
- No field receives a value that its test rejects.
- No record is empty, its fields are in order, and only a repeatable one has several values.
- `damage` has one report for each skipped value and each required field that a record lacks, and
  no others. They're in order, and each has the right kind, position, record and field name.
- `penalty` is the reading's true damage and doubt, and the reports' costs add up to its damage.

`read` returns the reading that wins by the three rules above, and `assess` gives the same one. Its
unsure records and values, second choices, leads and better fit are exactly as described, and both
lists are in order. Multiplying all the doubts by the same positive whole number, within their
range, moves no value and doesn't change what's unsure.

A field keeps the name and the test that you gave it, and `get` and `get_all` return just a record's
values under a name, in order. For a field from `Field.new` whose name no other field has, they only
return values that your test accepted, and at most one unless it's repeatable. It's reported missing
exactly when it's required and `get` returns none.

`rows` returns, and runs no test, for any of those readings and the fields that it was read with.
- Every row is as wide as your list of fields, and no value is in another field's column or another
  record's row.
- Read row by row, it has each of the records' values once, unchanged and in order, and no others.
- Every record has a row, in order, and only gets another when a value's column is already filled.
  With no repeatable field, each has exactly one.

That no value comes out under another name, whatever fields you pass, is checked on every call of
`rows`. It's proved that the check is enough, with names that don't equal themselves counted as one.

The claims are on the public functions and in proved.stet. regroup.stet spells out what `read`
promises, terms/ defines the words that the claims use, and proofs/ has the reasons that they hold.

### Where the proofs stop
- They say that the reading is the cheapest, and not that it's the table that you had.
- A field's test that panics or never ends makes `read` and `assess` do the same.
- Time and memory aren't proved, and running out of memory isn't ruled out.
- They're checked here with Int and Str for the names and values. For your own types and tests, a
  rule is only proved when a claim of yours relies on it.
- Some are for Int only, with tests that look their answers up in any table. Those say that `read`,
  `assess` and `rows` don't panic, that `rows` runs no test, that the scale of the doubts doesn't
  matter, and what holds for a field from `Field.new`. That `rows` doesn't panic on a reading from
  `read` is also proved for F64 names, NaN included, and with further fields at the end.
- Each test runs once for each value, but only the number of calls is proved, and for two fields,
  one graded and one not. For other fields, the proof only counts the calls from the one place
  that's meant to run the tests.

To rule out a panic with your own types and tests, write `claim never panics` on the function that
calls `read` or `assess`, and `require` a limit on the number of values and of fields. Call `rows`
in that same function, since it can panic on a reading from elsewhere. Stet refuses these calls
under `must not panic`.

## What's only tested
- The cheapest reading is also the right one, given the default costs, no optional or repeatable
  field, tests that tell the columns apart, and one fault in every other row. With tests that only
  doubt each other's values, that's every fourth row, unless the faults cancel out. Then each wrong
  record is unsure, and the better fit is the table.
- `rows` refuses other fields only if a value's column is absent or has another name.
- The default costs and leeway are as given, and the lists under Limits read as described.
- `read`, `assess` and `rows` finish on a million values. The figures above were measured by hand.
- The examples print what's shown. The spreadsheet example accounts for every line that it's given,
  and gives back a whole table whichever cells are blank.
- A separate program with other types, such as F64 and Text, can import the package and be released.

In case a claim is wrong, `read` is also compared with two slow models, on costs and doubts up to
65,535. One tries every reading of up to five values. The other goes up to 40 values, or 12 fields.
`assess` is compared with the first, on up to three fields.
