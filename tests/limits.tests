// Lists that README.md warns of, since they can't say which table they came from, and its remedies.
import regroup { Damage, Field, Reading }

fn is_word(text: Str) -> Bool { text.size > 0 and text.bytes.all(byte => byte.is_letter()) }

fn is_word_or_blank(text: Str) -> Bool { is_word(text) or text.is_blank() }

// Each record's values, as in "Ann Oslo".
fn records_of(reading: Reading<Str, Str>) -> List<Text> {
  reading.records.map(record => record.cells.map(cell => cell.value).join(" "))
}

fn stray(position: Size) -> Damage<Str> { Damage { position, kind: :stray } }

test "a blank only holds its column if the tests accept it" {
  lines = "Ann,Oslo,Bo,,Cy,Lima,Di,Kyiv,Ed,,Fi,Bern".split(',').list()
  shifted = regroup.read(lines, [Field.new("name", is_word), Field.new("city", is_word)])
  expect records_of(shifted) == ["Ann Oslo", "Bo Cy", "Lima Di", "Kyiv Ed", "Fi Bern"]
  expect shifted.damage == [stray(3), stray(9)]

  fields = [Field.new("name", is_word_or_blank), Field.new("city", is_word_or_blank)]
  whole = regroup.read(lines, fields)
  expect records_of(whole) == ["Ann Oslo", "Bo ", "Cy Lima", "Di Kyiv", "Ed ", "Fi Bern"]
  expect whole.damage.is_empty()
}

test "a blank between records is only left out if the tests reject it" {
  lines = "Ann,Oslo,,Bo,Rome,,Cy,Lima".split(',').list()
  whole = regroup.read(lines, [Field.new("name", is_word), Field.new("city", is_word)])
  expect records_of(whole) == ["Ann Oslo", "Bo Rome", "Cy Lima"]
  expect whole.damage == [stray(2), stray(5)]

  fields = [Field.new("name", is_word_or_blank), Field.new("city", is_word_or_blank)]
  expect records_of(regroup.read(lines, fields)) == ["Ann Oslo", " Bo", "Rome ", "Cy Lima"]
}
