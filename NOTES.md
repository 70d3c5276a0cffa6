# Notes

## Open questions about the spec
- **Does a clean reading win even if its values fit badly?** SPEC.md says that any clean reading is
  preferred, so it does. That wouldn't follow from one sum of damage and poor fits, so a penalty has
  two parts, and damage is compared first. The price is that two faults which cancel out go
  unnoticed if the tests accept every value between them.
- **Should fit also count between two damaged readings?** SPEC.md doesn't say. Today cheaper damage
  wins however badly the values then fit, so one fault can throw off a table whose graded tests
  accept each other's values. With one stray value in row 4 of 1,000 and two equal neighbors in row
  991, the stray is kept, one neighbor is skipped as a duplicate, and 988 records are wrong, though
  the tests gave their cells the worst doubt. Two lost cells in a table of three columns do the
  same, since one skip is cheaper. The alternative is to take a clean reading if there is one, and
  otherwise the lowest sum of damage and doubt. That would put doubts on the same scale as costs,
  and change what today's callers get.
- **Should a caller be told of a tie?** SPEC.md doesn't ask for it, so they aren't. If the tests
  can't tell where a cell was lost, the gap is reported as late as it can be, and the records before
  it are shifted with no report of their own. The alternative is to return the stretch in which
  equally cheap readings differ.
- **What is a "repeated value"?** SPEC.md uses the word both for damage and for a field. Here a
  *repeatable* field takes several values in a row, which is no damage. A *duplicate* is a skipped
  value that equals the one just before it, which is damage, but by default less than a stray.

## Rules that must always hold
1. None of my values is lost, counted twice or moved out of order. Each is in one field of one
   record, or in the skipped list.
2. No field gets a value that its test rejects.
3. A record has its fields in my order, and only a repeatable field has several values.
4. No other reading has a lower penalty. If my list can be read without damage, it is.
5. I'm told of every skipped value and of every required field that was left empty, and of nothing
   else.
6. If my fields' tests return, so does `read`, for any list that there's memory to read.

## Other rules
- Fields may share a name. They're filled separately, and `get` and `get_all` look in all of them.
- With no fields, every value is skipped. With no values, there are no records and no damage.
- A table that's cut off at either end is damaged like any other, so its first or last record is
  reported to lack fields, or is skipped if that's cheaper.
- Two neighboring records that both lost cells can be read as one, whatever the tests. If Ann's age
  and Bo's name are lost, Ann gets Bo's age, and with only those two fields nothing is reported.
- If a duplicate costs more than a stray, the first copy is skipped in its place, as a stray.
- Only single values count as duplicates. A whole record that was pasted twice is two records.
