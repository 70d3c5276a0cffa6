# Reviews

## 2027-01-09, at ec27c67
**No bug found.** Everything was tried from separate programs that import the package.

### What was tried
- README.md's three examples release, and print what it shows.
- 12,000 random cases agree with a new brute-force model, written in Python for this review, on
  every part of what `read`, `assess` and `rows` return. They had up to eight values and five
  fields, with optional and repeatable fields, shared names, many ties, and costs, doubts and leeway
  up to 65,535. Of those, 65 had a better fit.
- Odd values: NaN, -0.0, Bools, records, texts of 100 KB, and values and names that are none. Empty
  texts, quotes, tabs, line breaks, formulas and non-ASCII text went through the tab-separated
  example, and no column shifted. So did a heading that's repeated in the list.
- A million values with 1, 10 and 100 fields, in eleven shapes each, such as all tied, all rejected
  and all optional. `read` took at most 3 s and about 400 MB. `assess` took at most 4.5 times as
  long, and about twice the memory. `rows` took 16 ms for a million values, and 76 ms for four.
- 10,000 values with 10,000 fields, and ten values with a million fields, took seconds at most.
  Giving a test a set of 200,000 words in place of ten made no difference to the time.

### Known gaps, for the owner to decide
README.md or NOTES.md names each of these, and none breaks SPEC.md. Each was seen, and could leave a
user with a wrong table. The worst are first. Costs and leeway are the defaults.

1. **Two neighbors merge with no warning.** Name takes a word and age a number. "Ann 34 Bo 29 Cy 41"
   loses 34 and Bo. Ann then gets 29, there's no damage, and `assess` calls every record sure. No
   program could tell this from a whole table.
2. **Losses that cancel out shift the records between them.** Name and city both take any word.
   "Ann Oslo Bo Cy Lima Di Kyiv Bern" has lost Bo's city and the last name. It reads as Ann Oslo, Bo
   Cy, Lima Di, Kyiv Bern, with no damage and nothing unsure. If each field gives the other's words
   a doubt of 10, `read` is just as silent, but `assess` lists the three wrong records.
3. **`rows` can't tell that the fields were reordered.** Read "Ann 34 Bo 29" with name and age, and
   pass age and name to `rows`. The first row is still Ann, 34. So headings that are printed from
   that list, as in README.md, put Ann under age. Someone who wants another order of columns might
   well try this.
4. **A lost cell can be blamed on equal neighbors far away.** With the fields of gap 2, "Ann Oslo Bo
   Cy Lima Di Kyiv Paris Paris" has lost only Bo's city. Three records are wrong, and the one report
   is a duplicate at position 8. `assess` does list them.
5. **One high doubt undoes the others.** With doubts of 10 as in gap 2, "Ann Oslo Bo Cy Lima Di Kyiv
   Ed Bern Ed Ed Di Rome" rightly reads as lacking Bo's city. Change Rome to a word with a doubt of
   65,535, and it reads as Bo Cy, Lima Di, Kyiv Ed, Bern Ed, with a duplicate at position 10.
   `assess` does list them.
6. **A record that's cut off can vanish from the table.** With name, city and age, "Ann Oslo 34 Bo"
   has one row, since skipping Bo is cheaper than two missing cells. It's in `damage` and `skipped`,
   but README.md's spreadsheet example prints neither, so a program copied from it says nothing.
7. **A record with a repeatable field can take several rows,** where the ticket asks for one. A
   spreadsheet that counts rows then counts that record twice. This is NOTES.md's open question.
8. **A record that was pasted twice isn't reported.** "Ann 34 Ann 34 Bo 29" is three sure records.
