// What a reading may do, and what it costs. The claims are written in these terms. None of this is
// compiled, and the only helper that it shares with the code is `run_test`.

part of regroup

// A Penalty whose numbers have no limit.
pub spec data Score { damage: Int, doubt: Int }

pub spec fn Score.plus(self, other: Score) -> Score {
  Score { damage: @damage + other.damage, doubt: @doubt + other.doubt }
}

pub spec fn Score.is_at_most(self, other: Score) -> Bool {
  @damage < other.damage or (@damage == other.damage and @doubt <= other.doubt)
}

pub spec fn Score.total(self, weight: Int) -> Int { @damage * weight + @doubt }

// The lower total wins, and then the lower damage.
pub spec fn Score.weighs_at_most(self, other: Score, weight: Int) -> Bool {
  @total(weight) < other.total(weight)
    or (@total(weight) == other.total(weight) and @damage <= other.damage)
}

// A clean reading beats a damaged one, so the weight only counts if both are damaged.
pub spec fn Score.is_as_good_as(self, other: Score, weight: Int) -> Bool {
  if @damage == 0 or other.damage == 0 {
    @is_at_most(other)
  } else {
    @weighs_at_most(other, weight)
  }
}

// The highest doubt that any field gives to any value, and at least 1.
pub spec fn weight_of<Name, Value>(values: [Value], fields: [Field<Name, Value>]) -> Int {
  claim 1 <= result <= 65_535

  last = values.last() else return 1
  max(weight_of(values[..values.size - 1], fields), highest_doubt(last, fields, fields.size))
}

pub spec fn Penalty.score(self) -> Score { Score { damage: @damage, doubt: @doubt } }

// Whether these places make a reading of the whole list.
pub spec fn is_allowed<Name, Value>(
  values: [Value],
  fields: [Field<Name, Value>],
  places: [Place],
) -> Bool {
  places.size == values.size and every position in 0..places.size {
    may_go(values[position], fields, passed_before(places, position), places[position])
  }
}

// The penalty of an allowed reading.
pub spec fn score_of<Name, Value: Equal>(
  values: [Value],
  fields: [Field<Name, Value>],
  costs: Costs,
  places: [Place],
) -> Score {
  score_before(values, fields, costs, places, places.size)
    .plus(ending_score(fields, costs, passed_before(places, places.size)))
}

// Whether a reading has the preferred place at the first value on which the two differ, if any.
pub spec fn wins_tie(places: [Place], other: [Place]) -> Bool {
  places.size == other.size and every position in 0..places.size {
    if every earlier in 0..position { places[earlier] == other[earlier] } {
      places[position] == other[position] or places[position].is_preferred_to(other[position])
    }
  }
}

// The open record comes before a new one, an earlier field before a later one, and skipping last.
spec fn Place.is_preferred_to(self, other: Place) -> Bool {
  match self {
    :joins(field) => if other is :joins(rival) { field < rival } else { true }
    :starts(field) => if other is :starts(rival) { field < rival } else { other is :skipped }
    :skipped => false
  }
}

// Whether the fields are alike, but for doubts that are `factor` times as high.
pub spec fn are_scaled<Name, Value>(
  values: [Value],
  fields: [Field<Name, Value>],
  scaled: [Field<Name, Value>],
  factor: Int,
) -> Bool {
  factor >= 1 and scaled.size == fields.size and every field in 0..fields.size {
    scaled[field].is_optional == fields[field].is_optional
      and scaled[field].is_repeatable == fields[field].is_repeatable
      and every value in values {
        is_multiple(doubt_in(value, fields, field), doubt_in(value, scaled, field), factor)
      }
  }
}

spec fn is_multiple(answer: Doubt?, scaled: Doubt?, factor: Int) -> Bool {
  doubt = answer else return scaled is none
  scaled is some(product) and product == doubt * factor
}

// Whether the records have each value that isn't skipped, once and in order, and as its place says.
pub spec fn are_records_of<Name, Value>(
  values: [Value],
  fields: [Field<Name, Value>],
  places: [Place],
  records: [Record<Name, Value>],
) -> Bool {
  cell_positions(records) == placed_positions(places, places.size)
    and every record in records { is_record_of(values, fields, places, record) }
}

// Whether the list has each value that's skipped, once and in order.
pub spec fn are_skipped_by<Value>(
  values: [Value],
  places: [Place],
  skipped: [Skipped<Value>],
) -> Bool {
  skipped.map(each => Int(each.position)) == skipped_positions(places, places.size)
    and every each in skipped {
      each.position < values.size and identical(each.value, values[each.position])
    }
}

// Whether each of a record's values is in a later field than those before it, or a repeatable one.
pub spec fn is_in_field_order<Name, Value>(
  fields: [Field<Name, Value>],
  places: [Place],
  record: Record<Name, Value>,
) -> Bool {
  every index, cell in record.cells {
    slot_of(places, cell.position) is some(slot)
      and 0 <= slot.field < fields.size
      and every earlier in 0..index {
        slot_of(places, record.cells[earlier].position) is some(before)
          and (before.field < slot.field
            or (before.field == slot.field and fields[slot.field].is_repeatable))
      }
  }
}

// Whether a field that has the cell's name accepts its value.
pub spec fn is_accepted<Name, Value>(
  fields: [Field<Name, Value>],
  cell: Cell<Name, Value>,
) -> Bool {
  any field in 0..fields.size {
    identical(fields[field].name, cell.field) and doubt_in(cell.value, fields, field) is not none
  }
}

// A record's values under one name, in order.
pub spec fn values_named<Name: Equal, Value>(record: Record<Name, Value>, name: Name) -> [Value] {
  record.cells.filter(cell => cell.field == name).map(cell => cell.value)
}

pub spec fn cost_of_damage<Name>(damage: [Damage<Name>], costs: Costs) -> Int {
  claim result >= damage.size

  damage.sum(each => match each.kind {
    :missing(_) => Int(costs.missing)
    :stray => Int(costs.stray)
    :duplicate => Int(costs.duplicate)
  })
}

spec fn placed_positions(places: [Place], end: Int) -> [Int] {
  range_list(0, end).filter(position => places.get(position) is not some(:skipped))
}

spec fn skipped_positions(places: [Place], end: Int) -> [Int] {
  range_list(0, end).filter(position => places.get(position) is some(:skipped))
}

spec fn cell_positions<Name, Value>(records: [Record<Name, Value>]) -> [Int] {
  records.flat_map(record => record.cells.map(cell => Int(cell.position)))
}

spec fn is_record_of<Name, Value>(
  values: [Value],
  fields: [Field<Name, Value>],
  places: [Place],
  record: Record<Name, Value>,
) -> Bool {
  record.cells.size > 0 and every index, cell in record.cells {
    cell.position < min(values.size, places.size)
      and identical(cell.value, values[cell.position])
      and (index == 0) == (places[cell.position] is :starts(_))
      and places[cell.position] is :starts(field) | :joins(field)
      and field < fields.size
      and identical(cell.field, fields[field].name)
  }
}

// The number of fields up to and including the last one that was filled, or 0 if none has been.
spec fn passed_before(places: [Place], position: Int) -> Int {
  claim result >= 0

  if not (0 < position <= places.size) { return 0 }
  passed_after(passed_before(places, position - 1), places[position - 1])
}

spec fn passed_after(passed: Int, place: Place) -> Int {
  if place is :starts(field) | :joins(field) { field + 1 } else { passed }
}

spec fn may_go<Name, Value>(
  value: Value,
  fields: [Field<Name, Value>],
  passed: Int,
  place: Place,
) -> Bool {
  match place {
    :skipped => true
    :starts(field) => doubt_in(value, fields, field) is not none
    :joins(field) => doubt_in(value, fields, field) is not none
      and passed > 0
      and (field >= passed or (field == passed - 1 and fields[field].is_repeatable))
  }
}

spec fn doubt_in<Name, Value>(value: Value, fields: [Field<Name, Value>], field: Int) -> Doubt? {
  opaque

  claim if result is not none { 0 <= field < fields.size }

  if 0 <= field < fields.size { run_test(fields[field], value) } else { none }
}

// The highest doubt that the fields before `end` give to a value, or 0 if they all reject it.
spec fn highest_doubt<Name, Value>(value: Value, fields: [Field<Name, Value>], end: Int) -> Int {
  claim 0 <= result <= 65_535
  claim every field in 0..end { (doubt_in(value, fields, field) else 0) <= result }

  if end <= 0 { return 0 }
  max(highest_doubt(value, fields, end - 1), Int(doubt_in(value, fields, end - 1) else 0))
}

spec fn score_before<Name, Value: Equal>(
  values: [Value],
  fields: [Field<Name, Value>],
  costs: Costs,
  places: [Place],
  position: Int,
) -> Score {
  claim result.damage >= 0 and 0 <= result.doubt <= 65_535 * max(position, 0)

  last = position - 1
  if not (0 <= last < min(places.size, values.size)) { return Score { damage: 0, doubt: 0 } }
  score_before(values, fields, costs, places, last)
    .plus(step_score(values, fields, costs, last, passed_before(places, last), places[last]))
}

// What one value's place adds to the penalty.
spec fn step_score<Name, Value: Equal>(
  values: [Value],
  fields: [Field<Name, Value>],
  costs: Costs,
  position: Int,
  passed: Int,
  place: Place,
) -> Score {
  require 0 <= position < values.size

  value = values[position]
  match place {
    :skipped => Score {
      damage: if is_copy_at(values, position) { costs.duplicate } else { costs.stray },
      doubt: 0,
    }
    :joins(field) => Score {
      damage: gap_cost(fields, costs, passed, field),
      doubt: doubt_in(value, fields, field) else 0,
    }
    :starts(field) => ending_score(fields, costs, passed).plus(Score {
      damage: gap_cost(fields, costs, 0, field),
      doubt: doubt_in(value, fields, field) else 0,
    })
  }
}

// What it costs to end the open record, if there is one.
spec fn ending_score<Name, Value>(
  fields: [Field<Name, Value>],
  costs: Costs,
  passed: Int,
) -> Score {
  Score {
    damage: if passed > 0 { gap_cost(fields, costs, passed, fields.size) } else { 0 },
    doubt: 0,
  }
}

// What it costs to leave the fields in first..end empty.
spec fn gap_cost<Name, Value>(
  fields: [Field<Name, Value>],
  costs: Costs,
  first: Int,
  end: Int,
) -> Int {
  claim if 0 <= first <= end <= fields.size {
    result == costs.missing * fields[first..end].count(field => not field.is_optional)
  }

  claim 0 <= result <= 65_535 * max(end - first, 0)
  decreases max(end - first, 0)

  if not (0 <= first < end <= fields.size) { return 0 }
  gap_cost(fields, costs, first + 1, end)
    + if fields[first].is_optional { 0 } else { costs.missing }
}
