# Notes

## Rules that must always hold
1. None of my values is lost, counted twice or moved out of order. Each is in one field of one
   record, or in the skipped list.
2. No field gets a value that its test rejects.
3. A record has its fields in my order, and only a repeatable field has several values.
4. If my list can be read without damage, it is. If it can't, no other reading has a lower total.
5. I'm told of every skipped value and of every required field that was left empty, and of nothing
   else.
6. If my fields' tests return, so do `read` and `assess`, for any list that there's memory to read.
   With the fields that I read with, I always get my rows too.
7. Multiplying all of my doubts by the same positive whole number, within their range, moves no
   value, and doesn't change what's unsure.
8. A record is called unsure exactly when some close reading doesn't have it, and a value exactly
   when some close reading puts it elsewhere. Asking what's unsure never changes my reading.
9. I'm offered a better fit exactly when my reading is clean and a damaged one has a strictly lower
   total. It has the lowest total of all, and keeps rules 1, 2, 3 and 5.
10. Every row of a table is as wide as my list of fields.
11. A value never appears in another record's row, in another field's column, or under a field with
    another name. Names that aren't equal to themselves count as one shared name.

## Other rules
- With no fields, every value is skipped. With no values, there are no records and no damage.
- A table that's cut off at either end is damaged like any other, so its first or last record is
  reported to lack fields, or is skipped if that's cheaper.
- If a duplicate costs more than a stray, the first copy is skipped in its place, as a stray.
- Only single values count as duplicates. A whole record that was pasted twice is two records.
- A place doesn't say which record a value is in. So a value that joins as a city in every close
  reading is sure, even if they disagree on whose city it is. Its record is then unsure.
- With 10 fields or 100, `assess` takes at most six times the time and memory of `read` on a million
  values, however many are unsure.
- `rows` only checks the name of a column that gets a value. So a field that no record filled can be
  renamed, or left off the end.
