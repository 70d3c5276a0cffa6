# regroup
Regroups a flat list of values into records with a known order of fields, and recovers its place
after missing, repeated or stray values. Use it on a table that was copied as one long column, where
one lost cell would otherwise throw off every record after it. It can also tell you which records to
check by hand, and line the records up as rows for a spreadsheet.

Add it to your project with `stet add PATH_TO_THIS_FOLDER local/regroup`.

```stet
import local/regroup { Field }

fn is_age(text: Str) -> Bool { text.to_int() is not none }

fn is_name(text: Str) -> Bool { not text.is_blank() and not is_age(text) }

fn main() {
  lines = "Ann\n34\nBo\nCy\n41".lines()
  reading = regroup.read(lines, [Field.new("name", is_name), Field.new("age", is_age)])
  for record in reading.records {
    Console.print("{record.get("name") else "?"} is {record.get("age") else "?"}")
  }

  for damage in reading.damage {
    Console.print(match damage.kind {
      :missing(gap) => "no {gap.field} before line {damage.position + 1}"
      :stray | :duplicate => "skipped line {damage.position + 1}"
    })
  }
}
```
```
Ann is 34
Bo is ?
Cy is 41
no age before line 4
```
demo/main.stet is a longer example, with every kind of field and of damage.

## Describing the fields
| Write | For a field |
|-|-|
| `Field.new(name, accepts)` | whose test returns a Bool |
| `Field.graded(name, doubt_of)` | whose test returns none to reject a value, or else a doubt from 0 (a perfect fit) to 65,535 |
| `field.optional()` | that a record may leave out |
| `field.repeatable()` | that may take several values in a row |

A test is a named function, or a call with `_` for the value, as in `is_between(_, 0, 120)`. It isn't
a closure. Names and values can be of any type that can be copied and compared. If your values are a
`List<Text>` and your tests take a `Str`, say so with `Field<Str, Text>.new(…)`.

**A blank is a value like any other,** and the package can't tell what yours mean.
- Where a blank is an empty cell, have the fields' tests accept it, so that it holds its column. The
  spreadsheet example below does. If they reject it, it's skipped, and a table that was whole can
  come back shifted.
- Where blanks only separate records, have the tests reject them, as the example above does, or
  remove them from the list first. If the tests accept them, they're taken for cells.

## What comes back
`read(values, fields)` never refuses a list for what's in it, since any value can be skipped. **So
look at `damage`** before you trust the records. Positions and indexes count from 0.

| Part | What it holds |
|-|-|
| `records` | Each has `cells`, with a `position`, a `field` and a `value`. `get(name)` returns a field's first value or none, and `get_all(name)` returns them all. |
| `skipped` | The `position` and `value` of each value that's in no record. |
| `damage` | The `position` and `kind` of each fault that was assumed, in order. It's empty if the reading is clean. |
| `places` | Where each value went: `:starts(field)` a new record, `:joins(field)` the open one, or `:skipped`. Here a field is its index. |
| `penalty` | The total cost of the `damage`, and the total `doubt` about the placed values. Neither is weighted. |

## Which reading wins
| Damage | Default cost | Its position |
|-|-|-|
| `:missing(gap)`: `gap.record` has no value for the required `gap.field` | 2 | The next value that wasn't skipped, or the list's size |
| `:stray`: a value was skipped | 3 | That value |
| `:duplicate`: a value was skipped, and equals the one just before it | 1 | That value |

To change the costs, pass a third argument such as `Costs { missing: 4 }`. Each is from 1 to 65,535.

1. If the list has a clean reading, the clean one with the least doubt wins, however badly its
   values fit.
2. Otherwise the lowest total wins. A reading's total is its damage times the list's weight, plus
   its doubt. Of equal totals, the one with less damage wins.
3. In a tie, the first value on which the readings differ decides. It goes to the earliest field of
   the open record, or else the earliest field of a new record, and is skipped as a last resort.

The list's weight is the highest doubt that any field's test gives to any value of the list,
wherever that value ends up, and is at least 1. A rejection isn't a doubt. So your doubts needn't be
on the scale of the costs. By default, a missing cell weighs as much as two of the worst fits.

**Have each test reject all that it safely can,** since even the highest doubt is no substitute.
Where fields accept each other's values, a long run of records can be shifted by a field:
- Faults that cancel out still read as clean, and go unreported. With an optional or repeatable
  field, so can a single fault, as described below.
- One doubt far above the rest makes the others count for little. Have the test reject such a value
  instead.
- Where doubts don't tell the columns apart, two faults can pass for one cheaper fault, and a fault
  can be blamed on two equal neighbors far away, since a duplicate is the cheapest damage.
- If neither damage nor doubt says where a cell was lost, it's reported as late as it can be. `read`
  doesn't tell you of the tie.

So a record can be wrong though no report names it. With graded tests, a high `penalty.doubt` is a
sign of that, and `assess` says which records to suspect.

Time and memory grow with the number of values times the number of fields. A million values take
two or three seconds and 400 MB with 100 fields.

### One fault can read as clean
Where fields accept each other's values, an optional or repeatable field can absorb a single lost or
doubled cell. Say that name and city take each other's words with a doubt of 10, and an optional
state takes only LA and NY. "Ann Oslo Bo Cy Lima Ann Oslo NY" has lost Bo's city. But it reads as
Ann Oslo, Bo Cy, Lima Ann and Oslo NY, with no damage, since a clean reading wins. In a long list,
that can shift nearly every record.

**So `assess` such a list, and look for a `better_fit`.** Here that's Ann Oslo, Bo, Cy Lima and Ann
Oslo NY, and it reports the lost city. Look at `unsure_records` too, since a fault that misplaces
only a value or two may not give a better fit.

Tests that only say yes or no can hide the loss even then. Say that name and an optional note take
any word, and the age between them a number. "Ann 34 Bo Cy 41" has lost Bo's age, so Bo becomes
Ann's note. No record is unsure, and there's no better fit.

### A nearly empty record can take the next one's values
With name, age, phone, mail and date, "Ann 34 +1 a@x 1/1 Bo Cy 41 +3 c@x 3/3" gives Bo all of Cy's
values, and skips Cy. The list can't say whether one of those names is a stray, and a stray costs 3,
where Bo's four missing cells cost 8. If you have such records, either of these keeps Bo and Cy
apart:
- Make the fields that are often absent `optional()`. With all but the name optional, this is clean.
- Make a stray cost more than the cells that such a record lacks, here `Costs { stray: 9 }`. Bo's
  four cells are then reported missing. But a real stray that a field accepts can become a record.

## Which records to check by hand
`assess(values, fields, costs, leeway)` gives the same reading as `read`, and says where it's a
guess. Here a city and a name were lost, so the list reads as clean, with its middle shifted.

```stet
import local/regroup { Doubt, Field }

fn doubt_of(word: Str, known: Str) -> Doubt? { if known.words().has(word) { 0 } else { 10 } }

fn main() {
  lines = "Ann Oslo Bo Cy Lima Ann Oslo Bo Rome Lima Bo Rome".words().list()
  assessment = regroup.assess(lines, [
    Field.graded("name", doubt_of(_, "Ann Bo Cy")),
    Field.graded("city", doubt_of(_, "Oslo Rome Lima")),
  ])

  for index in assessment.unsure_records {
    cells = assessment.reading.records[index].cells
    Console.print("check line {cells[0].position + 1}: {cells.map(cell => cell.value).join(" ")}")
  }

  if assessment.better_fit is some(better) {
    for damage in better.damage {
      if damage.kind is :missing(gap) {
        Console.print("it fits better with no {gap.field} before line {damage.position + 1}")
      }
    }
  }
}
```
```
check line 3: Bo Cy
check line 5: Lima Ann
check line 7: Oslo Bo
check line 9: Rome Lima
it fits better with no city before line 4
it fits better with no name before line 10
```
A reading is *close* if its total is at most the lowest total of all readings, plus the leeway times
the list's weight. A clean reading has no privilege here, so yours may not be close itself. The
leeway is in the units of the costs, from 0 to 65,535, and is 1 unless you pass one, as in
`assess(values, fields, leeway: 2)`. More leeway gives you more to check.

| Part | What it holds |
|-|-|
| `reading` | Just what `read` returns, whatever the leeway. |
| `unsure_records` | The index of each record that some close reading doesn't have, with the same positions in the same fields. That includes a record that another value might join, though its own values are sure. |
| `unsure_values` | The `position` of each value that some close reading gives another place, with its `second_choice` and `lead`. A skipped value can be unsure though every record is sure, so look at these too. |
| `better_fit` | If your reading is clean and a damaged one has a lower total, the one with the lowest. Otherwise none. Ties are settled as between damaged readings. |

Both lists are in order, and fields that share a name count as different. A `second_choice` is the
other place that allows the lowest total, and the order of places in rule 3 settles a tie. The
`lead` is that total, minus the lowest total of the readings that leave the value where it is. So 0
is a tie, and a negative lead means that there's a better fit. Leads are on the scale of your
doubts.

**If there's a better fit,** the list probably has faults that cancel out, or one that an optional
or repeatable field has absorbed. Compare the lines in its `damage` with your source. If they bear
it out, mend the list and assess it again, or use the better fit in place of your reading, since
it's a whole reading of its own. But `unsure_records` and `unsure_values` are always about
`reading`, so don't apply them to the better fit.

**Sure doesn't mean right.** It only means that no close reading disagrees, and damage that your
tests can't see leaves no trace. If Ann's city and Bo's name are both lost, Ann gets Bo's city, and
that record is sure.

On a million values, `assess` takes three or four times as long as `read`, and twice the memory,
however many are unsure.

## Rows for a spreadsheet
`reading.rows(fields)` lines a reading up as a table, with no heading row and no skipped values. It
works on an assessment's `reading` and `better_fit` too. This example, which is demo/sheet.stet,
prints one as tab-separated lines.

```stet
import csv
import local/regroup { Field }

// Here a blank line is an empty cell. Both tests accept one, so that it holds its column.
fn is_age(text: Str) -> Bool { text.is_blank() or text.to_int() is not none }

fn is_word(text: Str) -> Bool { text.is_blank() or not is_age(text) }

fn print_sheet(lines: [Str]) {
  fields = [Field.new("name", is_word), Field.new("city", is_word), Field.new("age", is_age)]
  reading = regroup.read(lines, fields)

  var sheet = csv.Writer.for_people('\t', line_ending: :lf)
  sheet.write_cell("record")
  for field in fields { sheet.write_cell(field.name) }
  sheet.end_row()
  for row in reading.rows(fields) {
    sheet.write_cell("{row.record}")
    for entry in row.entries { sheet.write_cell(entry else "") }
    sheet.end_row()
  }

  Console.print(sheet.take_text().trim_suffix("\n"))

  // The table leaves out what was skipped. These go to standard error, so it can still be pasted.
  for damage in reading.damage {
    line = damage.position + 1
    match damage.kind {
      :missing(gap) => Log.line("no {gap.field} before line {line}")
      :stray | :duplicate => Log.line("skipped {lines[damage.position]} at line {line}")
    }
  }
}

fn main() { print_sheet("Ann\nOslo\n34\nBo\n29\nCy".lines()) }
```
```
record	name	city	age
0	Ann	Oslo	34
1	Bo		29
```
**Print the damage too,** or a record that was skipped is gone without a word. These lines go to
standard error:
```
no city before line 5
skipped Cy at line 6
```
The log quotes a value that isn't a plain word, and cuts it short after 1,000 bytes.

The writer quotes a value that has a tab or a line break, which would otherwise shift the columns.
It also puts a `'` before one that a spreadsheet could run as a formula.

| Part of a row | What it holds |
|-|-|
| `record` | The index of its record, as in `gap.record` and `unsure_records`. |
| `entries` | One for each field, in your order, even if fields share a name. Each is a single value, or none if it's empty. None differs from every value, even an empty text. |

Each record has one row, in order, **unless a repeatable field has several values in it.** Then each
further value starts a new row with the same `record`, and the record's later fields follow on that
row. So no value is lost, and they stay in order. Match rows to records by `record`, and not by
counting them. If Cy has two phones, the rows are:

| `record` | name | phone | age |
|-|-|-|-|
| 0 | Cy | +1 555 0102 | |
| 0 | | +1 555 0103 | 41 |

Pass the fields that you read the list with, in the same order, since a value's column is the index
that its field had then. **`rows` panics if a value's column is absent, or has another name** than
the field that it was read into. So you can add fields at the end, but to reorder or rename the
columns, do that as you print the rows.

Only the names are compared, so they have to be of a type with `==`. **Swapping fields that share a
name can't be noticed.** A name that isn't equal to itself, such as a NaN, is no obstacle, but all
such names count as the same one.

The fields' tests aren't run. Time and memory grow only with the table's size, apart from comparing
a name for each value, and 100,000 rows of ten numbers take about 10 ms.

## What's proved
`read` returns whenever the fields' tests do, for up to 35 trillion values and as many fields. No
index or sum in it can fail, whatever the costs and doubts. And in what it returns:
- Every value is in exactly one record or in the skipped list, unchanged and in order.
- No field receives a value that its test rejects.
- No record is empty, its fields are in order, and only a repeatable one has several values.
- `penalty` is the reading's true damage and doubt.
- If the list can be read without damage, none is reported, and no clean reading has less doubt.
- If it can't, no other reading has a lower total, or the same total and less damage.
- A tie is settled as described above.
- `damage` has one report for each skipped value and each required field that a record lacks, and
  no others. They're in order, and each has the right kind, position, record and field name.
- The costs of the reported damage add up to `penalty.damage`.

Multiplying all the doubts by the same positive whole number, within their range, moves no value.

A field has the name and the test that you gave it. `Field.new` turns yes into a perfect fit and no
into a rejection, and `optional` and `repeatable` change nothing else. `get_all` returns just the
record's values under a name, in order, and `get` returns the first of those.

So for a field from `Field.new` whose name no other field has, it's also proved that:
- `get` and `get_all` only return values for which your test said yes.
- It has at most one value in a record, unless it's repeatable.
- It's reported missing from a record exactly when it's required and `get` returns none.

`assess` also returns whenever the tests do, for a list that's just as long. And in what it returns:
- The reading is the one that `read` gives, whatever the leeway.
- A record is listed exactly when some close reading doesn't have it, and a value exactly when some
  close reading puts it elsewhere. Each is listed once, and in order.
- Each second choice and lead is as described above.
- There's a better fit exactly when some reading has a lower total than yours, and then yours is
  clean. The better fit has the lowest total of all, with ties settled as between damaged readings.
  All that's proved above about records, skipped values, reports and the penalty holds for it too.

Multiplying all the doubts in the same way doesn't change which records and values are unsure.

`rows` returns, and runs no test, for any reading from `read` or `assess` and the fields that it was
read with. And in what it returns:
- Every row is as wide as your list of fields.
- No value is in another field's column, or in another record's row.
- Read row by row, it has each of the records' values once, unchanged and in order, and no others.
- Every record has a row, in order. It only continues on another row when a value's column is
  already filled. With no repeatable field, each record has exactly one row.

The claims are in regroup.stet, assessment.stet and rows.stet, on the calls in field.stet and
reading.stet, and in proved.stet. Their terms are defined in terms/.

### Where the proofs stop
- They say that the reading is the cheapest, and not that it's the table that you had.
- A panic in a field's test is a panic in `read` or `assess`, and a test that never ends keeps them
  from ending. Running out of memory isn't ruled out.
- The proofs are checked here with Int and Str for the names and the values. For your own types and
  tests, a rule is only proved when a claim of yours relies on it.
- These are proved for Int only, with tests that look their answer up in a table of any contents:
  - `read`, `assess` and `rows` don't panic, and `rows` runs no test. That `rows` doesn't panic on a
    reading from `read` is also proved for names that are F64, NaN included, and with further fields
    at the end.
  - The two rules on multiplying the doubts.
  - The three points on a field from `Field.new`.
- If fields share a name, a report doesn't say which of them is empty, and `get` looks in them all.
- `read` and `assess` run your test once for each value, but only the number of calls is proved.
  That proof is for two fields, one graded and one not. For any other fields, it counts the calls
  from the one place that's meant to run the tests, and wouldn't notice a call from elsewhere.
- Time and memory aren't proved.

To rule out a panic with your own types and tests, write `claim never panics` on the function that
calls `read` or `assess`, and `require` a limit on the number of values and of fields. Call `rows`
in that same function, since it can panic on a reading from elsewhere. Stet refuses these calls
under `must not panic`.

## What's checked at run time
`read` and `assess` panic at once if they're given more than 2^45 values or fields, since the
penalty might not fit in an Int. No machine has the memory to read that many.

`rows` checks each value on every call. It panics if the value's field is beyond the list that you
pass, if the field in that column has another name, or if you've edited the reading so that a cell
has no field in `places`. It's proved that with this check, whatever fields you pass, no value comes
out under another name than it was read with. Names that aren't equal to themselves count as one.

## What's only tested
- That the cheapest reading is also the right one, with the default costs, no optional or repeatable
  field, and tests that tell the columns apart. Every other row has a cell lost, a cell doubled or a
  stray value. With graded tests that accept each other's values it's every fourth row, and faults
  that cancel out read as clean.
- That where those faults cancel out, each wrong record is unsure, and the better fit is the table.
- That `rows` refuses other fields only if a value's column is absent or has another name.
- The default costs and leeway.
- That it's fast enough, by reading two tables of a million values with each kind of test,
  assessing two in which nearly all are unsure, and making the rows of three. The figures above were
  measured by hand.
- That the spreadsheet example prints what's shown, that each line it's given is in the table or is
  reported as skipped, and that a whole table comes back as it was, whichever cells are blank.
- That a separate program with other types, such as F64 and Text, can import it and be released.

In case a claim is wrong, `read` is also compared with two slow models, on costs and doubts up to
65,535. One tries every reading of up to five values. The other goes up to 40 values, or 12 fields.
`assess` is compared with the first, on up to three fields.
