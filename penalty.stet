// What a reading costs, and what each kind of damage adds to that. All the passes share these.

part of regroup

// Damage is never free, or a damaged reading could beat a clean one.
pub type Cost = u16 where it >= 1

// What each kind of damage costs. By default, a value is sooner kept in a record that lacks a field
// than skipped, unless it's a duplicate.
pub data Costs {
  // A required field has no value.
  missing: Cost = 2,
  // A value is skipped, and isn't a duplicate.
  stray: Cost = 3,
  // A value is skipped, and equals the one just before it.
  duplicate: Cost = 1,
}

// What a reading's damage costs, and the sum of the doubts about the values that it places. Neither
// is weighted. `read` ranks damaged readings by their total, which is one number: the damage times
// the list's weight, plus the doubt. `<` doesn't, since it compares damage first.
pub data Penalty { damage: Int = 0, doubt: Int = 0 }

Penalty is Ordered

// Up to this many values and fields, every sum in the search fits in an Int, even at the highest
// costs. Reading a longer list would take hundreds of terabytes.
const max_size = 1 << 45

fn check_sizes(value_count: Size, field_count: Size) {
  if max(value_count, field_count) > max_size { panic("the penalty might not fit in an Int") }
}

// How much doubt one unit of damage is worth.
type Weight = Int where 1 <= it <= prohibitive_weight

// This is more than all the doubts of the longest list, so at this weight the least damage wins.
const prohibitive_weight = 65_536 * max_size

fn Penalty.plus(self, damage: Int = 0, doubt: Int = 0) -> Penalty {
  proved require 0 <= @damage + damage <= Int.max_value() and 0 <= @doubt + doubt <= Int.max_value()

  Penalty { damage: @damage + damage, doubt: @doubt + doubt }
}

// The lower total wins, and then the lower damage. A total may not fit in an Int, so this looks at
// the differences.
fn Penalty.weighs_at_most(self, other: Penalty, weight: Weight) -> Bool {
  proved require is_nonnegative(self), is_nonnegative(other)
  claim result == @score().weighs_at_most(other.score(), weight)

  added_damage = @damage - other.damage
  saved_doubt = other.doubt - @doubt

  // If this doesn't fit either, no difference in doubt can make up for it.
  weighted = added_damage.checked_mul(weight) else return added_damage < 0
  if weighted != saved_doubt { weighted < saved_doubt } else { added_damage <= 0 }
}

// For each number of fields that have been passed, the cost of ending the open record there.
fn ending_costs<Name, Value>(fields: [Field<Name, Value>], costs: Costs) -> List<Int> {
  proved require fields.size <= max_size
  claim are_endings(fields, costs, result)

  var endings = List.filled(fields.size + 1, 0)
  for passed in reverse 1..fields.size {
    endings[passed] = endings[passed + 1] + absence_cost(fields[passed], costs)
  }

  endings
}

fn absence_cost<Name, Value>(field: Field<Name, Value>, costs: Costs) -> Int {
  if field.is_optional { 0 } else { costs.missing }
}

fn skip_cost<Value: Equal>(values: [Value], costs: Costs, position: Size) -> Cost {
  proved require position < values.size

  if is_duplicate(values, position) { costs.duplicate } else { costs.stray }
}
