# Notes

## Open questions about the spec
- **Should `rows` accept two different names of which neither is equal to itself,** such as
  (NaN, 1) and (NaN, 2)? `==` can't tell them from one name and its copy, so rules 13 and 14 clash.
  Rule 14 is kept: they count as a shared name, and swapping their fields isn't noticed. The other
  way is to refuse every such name, even in the fields that the list was read with.

## Rules that must always hold
1. None of my values is lost, counted twice or moved out of order. Each is in one field of one
   record, or in the skipped list.
2. No field gets a value that its test rejects.
3. A record has its fields in my order, and only a repeatable field has several values.
4. If my list can be read without damage, it is. If it can't, no other reading has a lower total.
5. I'm told of every skipped value and of every required field that was left empty, and of nothing
   else.
6. If my fields' tests return, so do `read` and `assess`, for any list that there's memory to read.
7. Multiplying all of my doubts by the same positive whole number, within their range, moves no
   value, and doesn't change what's unsure.
8. A record is called unsure exactly when some close reading doesn't have it, and a value exactly
   when some close reading puts it elsewhere. A reading is close if its total is at most the lowest
   total of all readings, clean or damaged, plus my leeway times the list's weight.
9. Asking what's unsure never changes my reading.
10. I'm offered a better fit exactly when my reading is clean and a damaged one has a strictly lower
    total. It has the lowest total of all, and keeps rules 1, 2, 3 and 5.
11. Every row of a table is as wide as my list of fields.
12. A value never appears in another field's column, or in another record's row.
13. A value never comes out under a field with another name.
14. With the fields that I read with, I always get my rows.

## Other rules
- SPEC.md's "repeated" has two meanings. A *repeatable* field takes several values in a row, which
  is no damage. A *duplicate* is a skipped value that equals the one just before it. That is
  damage.
- Fields may share a name. They're filled separately, and `get` and `get_all` look in all of them.
- With no fields, every value is skipped. With no values, there are no records and no damage.
- A table that's cut off at either end is damaged like any other, so its first or last record is
  reported to lack fields, or is skipped if that's cheaper.
- Two neighboring records that both lost cells can be read as one, whatever the tests. If Ann's age
  and Bo's name are lost, Ann gets Bo's age, and with only those two fields nothing is reported.
- If a duplicate costs more than a stray, the first copy is skipped in its place, as a stray.
- Only single values count as duplicates. A whole record that was pasted twice is two records.
- A place doesn't say which record a value is in. So a value that joins as a city in every close
  reading is sure, even if they disagree on whose city it is. Its record is then unsure.
- Only totals decide a second choice. If two places allow the same total, the order of places
  settles it, even where the later one has less damage.
- With 10 fields or 100, `assess` takes at most six times the time and memory of `read` on a million
  values, however many are unsure.
- A table has each of the records' values once, unchanged, and in order when it's read row by row.
  So a field's second value starts a new row, and the record's later fields follow it on that row.
- Fields that share a name have a column each.
- An empty entry differs from every value, even an empty text or a value that's itself none.
- Only a column that gets a value has its name checked. So a field that no record filled can be
  renamed, or left off the end.
- Making a table runs no field's test. Its time and memory grow only with the table's size, however
  many values were skipped, apart from comparing a name for each value.
