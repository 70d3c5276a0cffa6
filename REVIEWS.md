# Reviews
Each review describes the commit that it names. Since then, the owner has decided these gaps:
- 3: `rows` refuses fields that would put a value under another name.
- 6 and 11: the spreadsheet example prints its damage, and its tests accept blanks.
- 7: a record with several values in a field takes several rows, as built.
- 9, 10 and 12: the readings stay, and README.md gives each limit.

## 2027-01-09, at ec27c67
**No bug found.** Everything was tried from separate programs that import the package.

### What was tried
- README.md's three examples release, and print what it shows.
- 12,000 random cases agree with a new brute-force model, written in Python for this review, on
  every part of what `read`, `assess` and `rows` return. They had up to eight values and five
  fields, with optional and repeatable fields, shared names, many ties, and costs, doubts and leeway
  up to 65,535. Of those, 65 had a better fit.
- Odd values: NaN, -0.0, Bools, records, texts of 100 KB, and values and names that are none. Empty
  texts, quotes, tabs, line breaks, formulas and non-ASCII text went through the tab-separated
  example, and no column shifted. So did a heading that's repeated in the list.
- A million values with 1, 10 and 100 fields, in eleven shapes each, such as all tied, all rejected
  and all optional. `read` took at most 3 s and about 400 MB. `assess` took at most 4.5 times as
  long, and about twice the memory. `rows` took 16 ms for a million values, and 76 ms for four.
- 10,000 values with 10,000 fields, and ten values with a million fields, took seconds at most.
  Giving a test a set of 200,000 words in place of ten made no difference to the time.

### Known gaps, for the owner to decide
README.md or NOTES.md names each of these, and none breaks SPEC.md. Each was seen, and could leave a
user with a wrong table. The worst are first. Costs and leeway are the defaults.

1. **Two neighbors merge with no warning.** Name takes a word and age a number. "Ann 34 Bo 29 Cy 41"
   loses 34 and Bo. Ann then gets 29, there's no damage, and `assess` calls every record sure. No
   program could tell this from a whole table.
2. **Losses that cancel out shift the records between them.** Name and city both take any word.
   "Ann Oslo Bo Cy Lima Di Kyiv Bern" has lost Bo's city and the last name. It reads as Ann Oslo, Bo
   Cy, Lima Di, Kyiv Bern, with no damage and nothing unsure. If each field gives the other's words
   a doubt of 10, `read` is just as silent, but `assess` lists the three wrong records.
3. **`rows` can't tell that the fields were reordered.** Read "Ann 34 Bo 29" with name and age, and
   pass age and name to `rows`. The first row is still Ann, 34. So headings that are printed from
   that list, as in README.md, put Ann under age. Someone who wants another order of columns might
   well try this.
4. **A lost cell can be blamed on equal neighbors far away.** With the fields of gap 2, "Ann Oslo Bo
   Cy Lima Di Kyiv Paris Paris" has lost only Bo's city. Three records are wrong, and the one report
   is a duplicate at position 8. `assess` does list them.
5. **One high doubt undoes the others.** With doubts of 10 as in gap 2, "Ann Oslo Bo Cy Lima Di Kyiv
   Ed Bern Ed Ed Di Rome" rightly reads as lacking Bo's city. Change Rome to a word with a doubt of
   65,535, and it reads as Bo Cy, Lima Di, Kyiv Ed, Bern Ed, with a duplicate at position 10.
   `assess` does list them.
6. **A record that's cut off can vanish from the table.** With name, city and age, "Ann Oslo 34 Bo"
   has one row, since skipping Bo is cheaper than two missing cells. It's in `damage` and `skipped`,
   but README.md's spreadsheet example prints neither, so a program copied from it says nothing.
7. **A record with a repeatable field can take several rows,** where the ticket asks for one. A
   spreadsheet that counts rows then counts that record twice. This is NOTES.md's open question.
8. **A record that was pasted twice isn't reported.** "Ann 34 Ann 34 Bo 29" is three sure records.

## 2027-01-09, second review, at 3918990
**No bug found.** This one looked where the first didn't, again from separate programs.

### What was tried
- Longer lists. 5,000 damaged or whole tables, of up to 420 values and 12 fields, agree with a new
  shortest-path model in Python on what `read`, `assess` and `rows` return. Most had a length at or
  near a square, where `assess` changes how many totals it keeps. Of those, 243 had a better fit.
- Other targets. The same 5,000 give the same answers through an importer that's built as a library
  for JavaScript, WebAssembly or Python.
- Known answers. 6,000 tables of 30 rows each had one lost, doubled or stray cell. All 1,977 whose
  fields were neither optional nor repeatable came back right. For the rest, see gaps 9 and 10.
- Pastes with headings, page numbers, blank cells, swapped cells and whole columns gone.
- Other ways to call it: a test that itself calls `read`, records regrouped into larger records, 32
  tasks that share their fields, a constant worked out at build time, and a reading saved as JSON
  and loaded again. Values were also variants, tuples, lists and maps. Each program released, and
  gave the right answer.
- Time, with one argument changed at a time on a million Text values: long names, long values, and
  50,000 short calls whose tests hold a large set. None took more than about 4 s.

### More gaps, for the owner to decide
Each of these readings is the one that the rules ask for, so none is a bug. README.md and NOTES.md
only warn of them in general terms. The worst are first. Costs and leeway are the defaults, except
in gap 14.

9. **With an optional or repeatable field, one lost cell can shift the table and read as clean.**
   README.md warns of faults that cancel out, but here it takes just one. Name and city give other
   words a doubt of 10, and an optional state accepts only LA and NY. "Ann Oslo Bo Cy Lima Ann Oslo
   NY" has lost Bo's city, and reads as Ann Oslo, Bo Cy, Lima Ann, Oslo NY, with no damage. In 1,000
   rows where row 4 lacks its city and only row 991 has a state, 987 records are shifted. That's the
   harm of the ticket "one lost cell still throws off the records after it", though that ticket also
   says that a clean reading wins. `assess` lists the records, and its better fit finds the lost
   city. It's the usual result: where graded tests accepted each other's values and one field was
   optional or repeatable, 1,168 of 1,296 tables with a lost or doubled cell were wrong and clean.
10. **Such a field can also hide a lost cell from `assess`.** Name takes a word, age a number, and
    an optional note a word. "Ann 34 Bo Cy 41" has lost Bo's age, and Bo becomes Ann's note. With
    just a name and an optional age, "Ann Bo 29 Cy 41" loses Bo, and Ann gets 29. Neither has any
    damage or unsure record. No program could tell these from whole tables.
11. **A blank cell doesn't hold its column.** Name and city take words, and reject an empty text.
    With _ for that, "Ann Oslo Bo _ Cy Lima Di Kyiv Ed _ Fi Bern" is still lined up, but it reads as
    Ann Oslo, Bo Cy, Lima Di, Kyiv Ed, Fi Bern. The blanks are reported as strays, no city is
    reported missing, and `assess` calls every record sure.
12. **A record that's nearly empty can take the next one's values.** The fields are name, age,
    phone, mail and date, and each rejects the others' values. "Ann 34 +1 a@x 1/1 Bo Cy 41 +3 c@x
    3/3" gives all of Cy's values to Bo, and skips Cy as a stray. `assess` does list that record. A
    table in which every record has only its name, as in "Ann Bo Cy", has no rows at all.
13. **A last field that's repeatable and takes any value swallows the list.** With name, age and
    such an optional note, "Ann 34 Bo 29 Cy 41" is one clean record with four notes. `assess` does
    list it.
14. **Many reports take far more memory than README.md's 400 MB for a million values.** With 100
    fields and a stray cost of 65,535, 100,000 values that fit only the first field get 9.9 million
    reports, and take 550 MB. A million such values weren't tried.
