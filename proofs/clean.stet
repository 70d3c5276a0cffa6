// Why the quick pass knows whether there's a clean reading. At the prohibitive weight, the least
// that the values can cost has no damage exactly when they can be read without any.

part of regroup

spec fn is_undamaged(score: Score?) -> Bool { score is some(each) and each.damage == 0 }

spec fn are_clean<Name, Value: Equal>(
  values: [Value],
  fields: [Field<Name, Value>],
  costs: Costs,
  position: Int,
  is_clean: [Bool],
) -> Bool {
  is_clean.size == fields.size + 1 and every passed in 0..is_clean.size {
    is_clean[passed]
      == (least(values, fields, costs, prohibitive_weight, position, passed).damage == 0)
  }
}
