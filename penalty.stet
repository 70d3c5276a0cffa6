// What a reading costs.

part of regroup

// Damage is never free, or a damaged reading could beat a clean one.
pub type Cost = u16 where it >= 1

// What each kind of damage costs. By default, a value is sooner kept in a record that lacks a field
// than skipped, unless it's a duplicate.
pub data Costs {
  // A required field has no value.
  missing: Cost = 2,
  // A value is skipped, and isn't a duplicate.
  stray: Cost = 3,
  // A value is skipped, and equals the one just before it.
  duplicate: Cost = 1,
}

// The total cost of a reading's damage, and the total doubt about the values that it places. Damage
// is compared first, so no amount of doubt makes a clean reading lose to a damaged one.
pub data Penalty { damage: Int = 0, doubt: Int = 0 }

Penalty is Ordered

// Up to this many values and fields, every sum in the search fits in an Int, even at the highest
// costs. Reading a longer list would take hundreds of terabytes.
const max_size = 1 << 45

fn Penalty.plus(self, damage: Int = 0, doubt: Int = 0) -> Penalty {
  proved require 0 <= @damage + damage <= Int.max_value() and 0 <= @doubt + doubt <= Int.max_value()

  Penalty { damage: @damage + damage, doubt: @doubt + doubt }
}
