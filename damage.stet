// Finds and reports the faults of a reading, which are where it assumes that the list was damaged.

part of regroup

// For a skipped value, the position is its own. For a missing one, it's that of the next value that
// wasn't skipped, or the size of the list if there's none.
pub data Damage<Name> { position: Size, kind: DamageKind<Name> }

pub type DamageKind<Name> =
  | missing(Gap<Name>)  // A required field has no value.
  | stray               // A value was skipped, and isn't a duplicate.
  | duplicate           // A value was skipped, and equals the one just before it.

// An empty field, and the index of its record.
pub data Gap<Name> { record: Size, field: Name }

fn find_damage<Name: Copy, Value: Equal>(
  values: [Value],
  fields: [Field<Name, Value>],
  places: [Place],
) -> List<Damage<Name>> {
  proved require is_allowed(values, fields, places)
  claim every fault: Fault {
    faults_of(values, fields, places).has(fault) == is_fault(values, fields, places, fault)
  } by {
    every_fault_is_found(values, fields, places, places.size + 1, fault)
  }

  claim are_in_order(faults_of(values, fields, places)) by {
    faults_are_found_in_order(values, fields, places, places.size + 1)
  }

  claim are_reports_of(fields, faults_of(values, fields, places), result)
  claim every costs: Costs {
    cost_of_damage(result, costs) == score_of(values, fields, costs, places).damage
  }

  var damage = List<Damage<Name>>(), started: Size = 0, passed: Size = 0
  for position, place in places {
    invariant passed == passed_before(places, position) and (started > 0) == (passed > 0)
    invariant started == started_before(places, position) and passed <= fields.size
    invariant are_reports_of(fields, faults_before(values, fields, places, position), damage)
    invariant every costs: Costs {
      cost_of_damage(damage, costs) == score_before(values, fields, costs, places, position).damage
    }

    match place {
      :skipped => {
        kind: DamageKind<Name> = if is_duplicate(values, position) { :duplicate } else { :stray }
        damage.push(Damage { position, kind })
      }
      :joins(field) => {
        if field > passed {
          add_gaps(edit damage, fields, passed, field, started - 1, position)
        }

        passed = field + 1
      }
      :starts(field) => {
        if started > 0 {
          add_gaps(edit damage, fields, passed, fields.size, started - 1, position)
        }

        add_gaps(edit damage, fields, 0, field, started, position)
        started += 1
        passed = field + 1
      }
    }
  }

  if started > 0 {
    add_gaps(edit damage, fields, passed, fields.size, started - 1, places.size)
  }

  damage
}

// Reports the required fields in first..end, which a record left empty.
fn add_gaps<Name: Copy, Value>(
  edit damage: List<Damage<Name>>,
  fields: [Field<Name, Value>],
  first: Size,
  end: Size,
  record: Size,
  position: Size,
) {
  from fields

  proved require first <= end <= fields.size
  claim every found: List<Fault> {
    if are_reports_of(fields, found, old damage) {
      are_reports_of(fields, found + gaps_in(fields, first, end, record, position), damage)
    }
  }

  claim every costs: Costs {
    cost_of_damage(damage, costs)
      == cost_of_damage(old damage, costs) + gap_cost(fields, costs, first, end)
  }

  for index in first..end {
    field = fields[index]
    if not field.is_optional {
      damage.push(Damage { position, kind: :missing(Gap { record, field: field.name }) })
    }
  }
}

fn is_duplicate<Value: Equal>(values: [Value], position: Size) -> Bool {
  proved require position < values.size

  position > 0 and values[position] == values[position - 1]
}
