// What each place adds to a reading's total. A price is a cost from penalty.stet times the list's
// weight. A total is an i128 here, since that of a long list may not fit in an Int.

part of regroup

// One fault at the highest cost and weight, and one for each of the most fields there can be.
const max_fault_price = 65_535 * 65_535
const max_price: i128 = max_fault_price * max_size

type FaultPrice = i128 where 0 <= it <= max_fault_price
type Price = i128 where 0 <= it <= max_price

// The price of what no reading may do. It's far more than any close reading's total, so the loops
// needn't treat it specially, which would make them much slower.
const impossible: i128 = 1 << 80

type Prices {
  doubts: [List<Doubt?>],
  // For each value, the price of skipping it.
  skips: List<FaultPrice>,
  // For each field, the price of leaving it empty.
  absences: List<FaultPrice>,
  // For each `passed`, the price of ending the open record, if there is one.
  endings: List<Price>,
  is_repeatable: List<Bool>,
}
  claim @doubts.size == @skips.size <= max_size
  claim @is_repeatable.size == @absences.size <= max_size and @endings.size == @absences.size + 1
  claim every row in @doubts { row.size == @absences.size }

fn list_prices<Name, Value: Equal>(
  values: [Value],
  fields: [Field<Name, Value>],
  costs: Costs,
  weight: Weight,
  doubts: [List<Doubt?>],
) -> Prices {
  proved require values.size <= max_size and fields.size <= max_size
  proved require are_doubts_of(values, fields, doubts) and weight == weight_of(values, fields)
  claim are_prices_of(values, fields, costs, result)

  Prices {
    doubts,
    skips: List.filled_by(values.size, at => price_of(skip_cost(values, costs, at), weight)),
    absences: fields.map(field => price_of(absence_cost(field, costs), weight)),
    endings: ending_costs(fields, costs).map(damage => price_of(damage, weight)),
    is_repeatable: fields.map(field => field.is_repeatable),
  }
}

fn price_of(damage: Int, weight: Weight) -> Price {
  proved require 0 <= damage <= 65_535 * max_size and weight <= 65_535
  claim result == damage * weight and (damage > 65_535 or result <= max_fault_price)

  i128(damage) * weight
}

fn Prices.value_count(self) -> Size { @skips.size }

fn Prices.field_count(self) -> Size { @absences.size }

fn doubt_price(answer: Doubt?) -> i128 {
  if answer is some(doubt) { doubt } else { impossible }
}
