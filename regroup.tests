fn is_number(text: Str) -> Bool { text.to_int() is not none }

// Accepts any text but a number, and prefers one that starts with a capital.
fn doubt_of_name(text: Str) -> Doubt? {
  if is_number(text) { none } else if text.get(0) is some('A'..='Z') { 0 } else { 5 }
}

test "a yes or no test gives a perfect fit or a rejection" {
  age = Field.new("age", is_number)
  expect age.doubt_of("30") == 0 and age.doubt_of("Ann") is none
}

test "a graded test says how badly a value fits" {
  name = Field.graded("name", doubt_of_name)
  expect name.doubt_of("Ann") == 0 and name.doubt_of("ann") == 5 and name.doubt_of("30") is none
}

test "a field takes exactly one value unless it says otherwise" {
  age = Field.new("age", is_number)
  expect not age.is_optional and not age.is_repeatable
  expect age.optional().is_optional and not age.optional().is_repeatable
  expect age.repeatable().is_repeatable and not age.repeatable().is_optional
  expect age.optional().repeatable() == age.repeatable().optional()
}

test "the least damage outweighs any doubt" (doubt: Size) {
  expect Penalty { doubt } < Penalty { damage: 1 }
  expect Penalty { damage: 1, doubt } < Penalty { damage: 1, doubt }.plus(doubt: 1)
}
