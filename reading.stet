// What a caller gets back. Every position is an index into the caller's list of values.

part of regroup

pub data Reading<Name, Value> {
  records: List<Record<Name, Value>>,
  skipped: List<Skipped<Value>>,
  // In order of position. It's empty exactly when the reading is clean.
  damage: List<Damage<Name>>,
  // Where each value went, by its position.
  places: List<Place>,
  penalty: Penalty,
}

// Has at least one cell. They're in the order of the values, which is also that of the fields.
pub data Record<Name, Value> { cells: List<Cell<Name, Value>> }

pub data Cell<Name, Value> { position: Size, field: Name, value: Value }

pub data Skipped<Value> { position: Size, value: Value }

// Where a value goes. The numbers are indexes into the list of fields.
pub type Place =
  | starts(Size)  // It's the first value of a new record.
  | joins(Size)   // It's in the same record as the last value that wasn't skipped.
  | skipped

// Returns a field's first value, or none if the field is empty. Even a required field can be.
pub fn Record.get<Name: Equal, Value>(self, field: Name) -> read Value? {
  claim (result is none) == every cell in @cells { cell.field != field }
  claim identical(result, values_named(self, field).first())

  cell = try @cells.first_where(cell => cell.field == field)
  cell.value
}

// Returns all of a field's values, in order.
pub fn Record.get_all<Name: Equal, Value: Copy>(self, field: Name) -> List<Value> {
  claim identical(result, values_named(self, field))

  @cells.filter_map(cell => if cell.field == field { cell.value } else { none })
}

fn gather_reading<Name: Copy, Value: Copy + Equal>(
  values: [Value],
  fields: [Field<Name, Value>],
  costs: Costs,
  take assignment: Assignment,
) -> Reading<Name, Value> {
  proved require is_allowed(values, fields, assignment.places)
  proved require assignment.penalty.score() == score_of(values, fields, costs, assignment.places)
  claim result.places == assignment.places and result.penalty == assignment.penalty
  claim is_reading_of(values, fields, costs, result)
  claim every record in result.records { ends_at_last(record) }

  Assignment { places, penalty } = take assignment
  records = gather_records(values, fields, places)
  skipped = gather_skipped(values, places)
  damage = find_damage(values, fields, places)
  proof reports_match_skipped(values, fields, places, skipped, damage)
  proof reports_match_records(values, fields, places, records, damage)
  Reading { records, skipped, damage, places, penalty }
}

fn gather_records<Name: Copy, Value: Copy>(
  values: [Value],
  fields: [Field<Name, Value>],
  places: [Place],
) -> List<Record<Name, Value>> {
  proved require is_allowed(values, fields, places)
  claim are_records_of(values, fields, places, result)
  claim are_numbered(places, places.size, result)
  claim every record in result { ends_at_last(record) }
  claim every record in result { is_in_field_order(fields, places, record) }
  claim result.sum(record => record.cells.size) == places.count(place => place is not :skipped)
  claim every record in result {
    every cell in record.cells { is_accepted(fields, cell) }
  }

  var records = List<Record<Name, Value>>()
  for position, place in places {
    invariant cell_positions(records) == placed_positions(places, position)
    invariant every record in records { is_record_of(values, fields, places, record) }
    invariant are_numbered(places, position, records)
    invariant every record in records {
      ends_at_last(record) and every cell in record.cells { cell.position < position }
    }

    invariant (records.size > 0) == (passed_before(places, position) > 0)
    invariant every record in records { is_in_field_order(fields, places, record) }
    invariant if records.last() is some(open) {
      every cell in open.cells {
        slot_of(places, cell.position) is some(slot)
          and slot.field < passed_before(places, position)
      }
    }

    invariant records.sum(record => record.cells.size)
      == places[..position].count(each => each is not :skipped)
    invariant every record in records {
      every cell in record.cells { is_accepted(fields, cell) }
    }

    :starts(field) | :joins(field) = place else continue
    cell = Cell { position, field: fields[field].name, value: values[position] }
    prove doubt_in(values[position], fields, field) is not none
    prove is_accepted(fields, cell)
    if place is :starts(_) {
      records.push(Record { cells: [cell] })
    } else {
      records[records.size - 1].cells.push(cell)
    }
  }

  records
}

fn gather_skipped<Value: Copy>(values: [Value], places: [Place]) -> List<Skipped<Value>> {
  proved require places.size == values.size
  claim are_skipped_by(values, places, result)
  claim result.size + places.count(place => place is not :skipped) == places.size

  var skipped = List<Skipped<Value>>()
  for position, place in places {
    if place is :skipped { skipped.push(Skipped { position, value: values[position] }) }
  }

  skipped
}
