// How a caller describes the fields of a record.

part of regroup

// How badly a value fits a field that accepts it. 0 is a perfect fit.
pub type Doubt = u16

// A name is only a label for the results. It can be text, or a case of the caller's own type.
pub data Field<Name, Value> {
  name: Name,
  // Returns none for a value that the field must never receive.
  doubt_of: fn(Value) -> Doubt?,
  is_optional: Bool = false,
  is_repeatable: Bool = false,
}

// A field that takes exactly one value, and whose test says just yes or no.
pub fn Field.new(take name: Name, take accepts: fn(Value) -> Bool) -> Field<Name, Value> {
  claim identical(result.name, name) and not result.is_optional and not result.is_repeatable
  claim every value: Value {
    if accepts(value) returns is_yes {
      run_test(result, value) == if is_yes { 0 } else { none }
    }
  }

  Field { name, doubt_of: all_or_nothing(_, accepts) }
}

// A field that takes exactly one value, and whose test says how badly a value fits, or returns none
// to reject it.
pub fn Field.graded(take name: Name, take doubt_of: fn(Value) -> Doubt?) -> Field<Name, Value> {
  claim identical(result.name, name) and not result.is_optional and not result.is_repeatable
  claim identical(result.doubt_of, doubt_of)

  Field { name, doubt_of }
}

// The same field, but a record may leave it out at no penalty.
pub fn Field.optional(take self) -> Field<Name, Value> {
  claim result.is_optional and result.is_repeatable == @is_repeatable
  claim identical(result.name, @name) and identical(result.doubt_of, @doubt_of)

  Field { ..self, is_optional: true }
}

// The same field, but it may take several values in a row.
pub fn Field.repeatable(take self) -> Field<Name, Value> {
  claim result.is_repeatable and result.is_optional == @is_optional
  claim identical(result.name, @name) and identical(result.doubt_of, @doubt_of)

  Field { ..self, is_repeatable: true }
}

// The rules call a test through this, since a caller's test may panic, which a spec function can't.
fn run_test<Name, Value>(field: Field<Name, Value>, value: Value) -> Doubt? {
  claim result == field.doubt_of(value)

  field.doubt_of(value)
}

fn all_or_nothing<Value>(value: Value, accepts: fn(Value) -> Bool) -> Doubt? {
  if accepts(value) { 0 } else { none }
}
