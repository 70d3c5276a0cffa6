// Lists that a user might paste, and what `assess` should say about each.
import regroup { Assessment, Costs, Doubt, Field, Leeway, Penalty, Place, UnsureValue }
import ./helpers { graded_word, homes, missing, number, records_of, thousand_rows, word }

fn assess_words(words: Str, fields: [Field<Str, Str>], leeway: Leeway) -> Assessment<Str, Str> {
  values = words.words().list()
  assessment = regroup.assess(values, fields, leeway: leeway)
  expect assessment.reading == regroup.read(values, fields)
  assessment
}

fn numbers(first: Int, last: Int) -> List<Int> {
  List.filled_by(last - first + 1, at => first + at)
}

fn unsure(position: Size, second_choice: Place, lead: Int) -> UnsureValue {
  UnsureValue { position, second_choice, lead }
}

test "a word that fits two fields is unsure" {
  fields = [word("name"), word("city"), number("age")]
  assessment = assess_words("Ann Oslo 34 Bo 29 Cy Lima 41", fields, leeway: each(0, 1))
  expect assessment.unsure_values == [unsure(3, :starts(1), lead: 0)]
  expect assessment.unsure_records == [1]
  expect assessment.better_fit is none
}

test "any of the counts could be the lost one" {
  fields = [word("team"), number("won"), number("drawn"), number("lost")]
  assessment = assess_words("Reds 3 1 4 Blues 2 5 Greens 0 6 1", fields, leeway: each(0, 1))
  expect assessment.unsure_values == [unsure(5, :joins(2), lead: 0), unsure(6, :joins(3), lead: 0)]
  expect assessment.unsure_records == [1]
  expect assessment.better_fit is none
}

test "more leeway makes more unsure, but never a value that every field rejects" {
  pasted = "Ann Ann 34 -- Bo 29"
  fields = [word("name"), number("age")]
  strict = assess_words(pasted, fields, leeway: 0)
  expect strict.unsure_values.is_empty() and strict.unsure_records.is_empty()

  usual = regroup.assess(pasted.words().list(), fields)
  expect usual.unsure_values == [unsure(1, :starts(0), lead: 1)]
  expect usual.unsure_records == [0]

  wider = assess_words(pasted, fields, leeway: 2)
  expect wider.unsure_values == [unsure(0, :skipped, lead: 2), unsure(1, :starts(0), lead: 1)]
  expect wider.unsure_records == [0]

  widest = assess_words(pasted, fields, leeway: 65_535)
  expect widest.unsure_values
    == wider.unsure_values + [
      unsure(2, :starts(1), lead: 4),
      unsure(4, :skipped, lead: 5),
      unsure(5, :starts(1), lead: 4),
    ]
  expect widest.unsure_records == [0, 1]
  expect [strict, usual, wider, widest].all(assessment => assessment.better_fit is none)
}

test "a skipped value can be unsure beside a sure record" {
  assessment = assess_words("Ann 34 34", [word("name"), number("age")], leeway: 1)
  expect assessment.unsure_values == [unsure(2, :starts(1), lead: 1)]
  expect assessment.reading.records.size == 1 and assessment.unsure_records.is_empty()
  expect assessment.better_fit is none
}

test "a record is unsure if another value might join it" {
  fields = [word("name"), graded_word("nickname", own_words: "").optional()]
  strict = assess_words("Ann Bo", fields, leeway: 0)
  expect records_of(strict.reading) == ["Ann", "Bo"]
  expect strict.unsure_values.is_empty() and strict.unsure_records.is_empty()

  usual = assess_words("Ann Bo", fields, leeway: 1)
  expect usual.unsure_values == [unsure(1, :joins(1), lead: 10)]
  expect usual.unsure_records == [0, 1]
  expect usual.better_fit is none
}

test "so it is if that value lies beyond a skipped one" {
  fields = [word("name"), graded_word("nickname", own_words: "").optional()]
  assessment = assess_words("Ann -- -- Bo", fields, leeway: 1)
  expect assessment.unsure_values == [unsure(3, :joins(1), lead: 10)]
  expect assessment.unsure_records == [0, 1]
}

test "fields that share a name count as different" {
  assessment = assess_words("Ann", [word("name"), word("name")], leeway: 0)
  expect assessment.unsure_values == [unsure(0, :starts(1), lead: 0)]
  expect assessment.unsure_records == [0]
}

test "nothing is unsure if there are no values or no fields" {
  for assessment in [
    assess_words("", homes(), leeway: 65_535),
    assess_words("Ann Ann 34", [], leeway: 65_535),
  ] {
    expect assessment.unsure_values.is_empty() and assessment.unsure_records.is_empty()
    expect assessment.better_fit is none
  }
}

const two_lost_cells = "Ann Oslo Bo Cy Lima Ann Oslo Bo Rome Lima Bo Rome"

test "two lost cells that cancel out give a better fit, on any scale of doubts" {
  scale = each(1, 6000)
  assessment = assess_words(two_lost_cells, homes(Doubt(10 * scale)), leeway: each(0, 1))
  expect assessment.reading.records.size == 6
  expect assessment.reading.penalty == Penalty { doubt: 60 * scale }

  better = assessment.better_fit else panic("there's no better fit")
  expect records_of(better)
    == ["Ann Oslo", "Bo", "Cy Lima", "Ann Oslo", "Bo Rome", "Lima", "Bo Rome"]
  expect better.records[5].get("city") == "Lima"
  expect better.damage
    == [missing("city", record: 1, position: 3), missing("name", record: 5, position: 9)]
  expect better.penalty == Penalty { damage: 4 }
}

test "the values between them are unsure, and their leads are negative" {
  scale = each(1, 6000)
  fields = homes(Doubt(10 * scale))
  strict = assess_words(two_lost_cells, fields, leeway: 0)
  expect strict.unsure_values == [
    unsure(3, :starts(0), lead: -10 * scale),
    unsure(4, :joins(1), lead: -20 * scale),
    unsure(5, :starts(0), lead: -20 * scale),
    unsure(6, :joins(1), lead: -20 * scale),
    unsure(7, :starts(0), lead: -20 * scale),
    unsure(8, :joins(1), lead: -10 * scale),
    unsure(9, :starts(1), lead: -10 * scale),
  ]

  usual = assess_words(two_lost_cells, fields, leeway: 1)
  expect usual.unsure_values == [unsure(2, :starts(1), lead: 10 * scale)] + strict.unsure_values
  expect strict.unsure_records == [1, 2, 3, 4] and usual.unsure_records == [1, 2, 3, 4]
}

test "sure doesn't mean right, since two neighbors' lost cells can leave no trace" {
  assessment = assess_words("Ann Rome Cy Lima", homes(), leeway: 1)
  expect records_of(assessment.reading) == ["Ann Rome", "Cy Lima"]
  expect assessment.unsure_records.is_empty() and assessment.better_fit is none
}

test "a damaged reading that only ties with the clean one is no better fit" {
  assessment = assess_words("Oslo Ann Rome Bo", homes(), leeway: 0)
  expect records_of(assessment.reading) == ["Oslo Ann", "Rome Bo"]
  expect assessment.reading.penalty == Penalty { doubt: 40 }
  expect assessment.unsure_values == [
    unsure(0, :starts(1), lead: 0),
    unsure(1, :starts(0), lead: 0),
    unsure(2, :joins(1), lead: 0),
    unsure(3, :starts(0), lead: 0),
  ]

  expect assessment.unsure_records == [0, 1]
  expect assessment.better_fit is none
}

test "two lost cells are found though they are a thousand rows apart" {
  var rows = thousand_rows()
  rows[3] = "Ann"
  rows[990] = "Oslo"
  pasted = rows.join(" ")
  assessment = assess_words(pasted, homes(), leeway: 1)
  expect assessment.reading.records.size == 999
  expect assessment.reading.penalty == Penalty { doubt: 19_720 }
  expect assessment.unsure_values.map(value => Int(value.position)) == numbers(6, 1979)
  expect assessment.unsure_records.map(index => Int(index)) == numbers(3, 989)

  better = assessment.better_fit else panic("there's no better fit")
  expect records_of(better) == rows
  expect better.damage
    == [missing("city", record: 3, position: 7), missing("name", record: 990, position: 1979)]
}

test "the highest costs, doubts and leeway give exact leads" {
  costs = Costs { missing: 65_535, stray: 65_535, duplicate: 65_535 }
  assessment = regroup.assess(["Oslo", "Ann"], homes(65_535), costs, leeway: 65_535)
  expect assessment.unsure_values.is_empty()

  fields = [homes(65_535)[0], homes(65_535)[1].optional()]
  lone = regroup.assess(["Ann"], fields, costs, leeway: 65_535)
  expect lone.unsure_values == [unsure(0, :skipped, lead: 65_535 * 65_535)]
}
