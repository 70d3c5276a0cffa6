// What each place adds to a reading's total. Damage is already multiplied by the list's weight
// here, so a total is one number. It's an i128, since that of a long list may not fit in an Int.

part of regroup

// Enough for every field to be missing, at the highest cost and weight.
const max_price: i128 = 65_535 * 65_535 * max_size

type Price = i128 where 0 <= it <= max_price

type Prices {
  doubts: [List<Doubt?>],
  // For each value, the price of skipping it.
  skips: List<Price>,
  // For each field and for the end of the record, the price of leaving all before it empty.
  gaps: List<Price>,
  is_repeatable: List<Bool>,
}

fn list_prices<Name, Value: Equal>(
  values: [Value],
  fields: [Field<Name, Value>],
  costs: Costs,
  weight: Weight,
  doubts: [List<Doubt?>],
) -> Prices {
  skips = List<Price>.filled_by(values.size, position => {
    i128(skip_cost(values, costs, position)) * weight
  })

  var gaps = List<Price>.filled(fields.size + 1, 0)
  for index, field in fields {
    gaps[index + 1] = gaps[index] + i128(absence_cost(field, costs)) * weight
  }

  Prices { doubts, skips, gaps, is_repeatable: fields.map(field => field.is_repeatable) }
}

fn Prices.value_count(self) -> Size { @skips.size }

fn Prices.field_count(self) -> Size { @is_repeatable.size }

// The price of ending the open record, if there is one.
fn Prices.ending(self, passed: Size) -> i128 {
  if passed > 0 { @gaps[@field_count()] - @gaps[passed] } else { 0 }
}

// A total is none if no reading goes that way.
fn lower(a: i128?, b: i128?) -> i128? {
  first = a else return b
  if b is some(second) { min(first, second) } else { first }
}

fn added(total: i128?, price: i128) -> i128? { (try total) + price }
