# Notes

## Open questions about the spec
None.

## Rules that must always hold
1. None of my values is lost, counted twice or moved out of order. Each is in one field of one
   record, or in the skipped list.
2. No field gets a value that its test rejects.
3. A record has its fields in my order, and only a repeatable field has several values.
4. If my list can be read without damage, it is. If it can't, no other reading has a lower total.
5. I'm told of every skipped value and of every required field that was left empty, and of nothing
   else.
6. If my fields' tests return, so does `read`, for any list that there's memory to read.
7. Multiplying all of my doubts by the same positive whole number, within their range, moves no
   value.

## Other rules
- SPEC.md's "repeated" has two meanings. A *repeatable* field takes several values in a row, which
  is no damage. A *duplicate* is a skipped value that equals the one just before it. That is
  damage.
- Fields may share a name. They're filled separately, and `get` and `get_all` look in all of them.
- With no fields, every value is skipped. With no values, there are no records and no damage.
- A table that's cut off at either end is damaged like any other, so its first or last record is
  reported to lack fields, or is skipped if that's cheaper.
- Two neighboring records that both lost cells can be read as one, whatever the tests. If Ann's age
  and Bo's name are lost, Ann gets Bo's age, and with only those two fields nothing is reported.
- If a duplicate costs more than a stray, the first copy is skipped in its place, as a stray.
- Only single values count as duplicates. A whole record that was pasted twice is two records.
