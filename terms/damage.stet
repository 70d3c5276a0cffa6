// What a caller has to be told, in the terms that the claims use. None of this is compiled.

part of regroup

// One field of one record. Both are indexes, since fields may share a name.
pub spec data Slot { record: Int, field: Int }

// Like a Damage, but it says which field is meant.
pub spec data Fault { position: Int, kind: FaultKind }

pub spec type FaultKind = missing(Slot) | stray | duplicate

// Whether a reading really has this fault, at this position.
pub spec fn is_fault<Name, Value: Equal>(
  values: [Value],
  fields: [Field<Name, Value>],
  places: [Place],
  fault: Fault,
) -> Bool {
  position = fault.position
  is_skipped = places.get(position) is some(:skipped)
  match fault.kind {
    :missing(gap) => 0 <= gap.record < started_before(places, places.size)
      and is_required(fields, gap.field)
      and 0 <= position <= places.size
      and not is_skipped
      and is_passed_at(places, gap, position)
    :stray => is_skipped and not is_copy_at(values, position)
    :duplicate => is_skipped and is_copy_at(values, position)
  }
}

// Whether the faults are in order of position, then of record, then of field, with none twice.
pub spec fn are_in_order(faults: [Fault]) -> Bool {
  every later in 0..faults.size {
    every earlier in 0..later { faults[earlier].is_before(faults[later]) }
  }
}

// Whether there's one report for each fault, in the same order, and it says the same.
pub spec fn are_reports_of<Name, Value>(
  fields: [Field<Name, Value>],
  faults: [Fault],
  damage: [Damage<Name>],
) -> Bool {
  damage.size == faults.size
    and every index in 0..faults.size { is_report_of(fields, faults[index], damage[index]) }
}

// Whether the values that are reported as skipped are just those in the skipped list.
pub spec fn skips_match_reports<Name, Value>(
  skipped: [Skipped<Value>],
  damage: [Damage<Name>],
) -> Bool {
  every position: Size {
    skipped.any(each => each.position == position)
      == damage.any(report => report.position == position and report.kind is not :missing(_))
  }
}

// Whether each required field that a record lacks is reported, under that record's index.
pub spec fn gaps_are_reported<Name, Value>(
  fields: [Field<Name, Value>],
  places: [Place],
  records: [Record<Name, Value>],
  damage: [Damage<Name>],
) -> Bool {
  every index, record in records {
    every field in 0..fields.size {
      if lacks(fields, places, record, field) {
        is_reported_missing(damage, index, fields[field].name)
      }
    }
  }
}

// Whether each report of a missing value names a record, and a required field that it lacks.
pub spec fn reported_gaps_are_real<Name, Value>(
  fields: [Field<Name, Value>],
  places: [Place],
  records: [Record<Name, Value>],
  damage: [Damage<Name>],
) -> Bool {
  every report in damage {
    if report.kind is :missing(gap) {
      gap.record < records.size and any field in 0..fields.size {
        identical(fields[field].name, gap.field)
          and lacks(fields, places, records[gap.record], field)
      }
    }
  }
}

// A reading's faults, as a list. `is_reading_of` says just what this holds and in what order, so it
// doesn't take it on trust.
spec fn faults_of<Name, Value: Equal>(
  values: [Value],
  fields: [Field<Name, Value>],
  places: [Place],
) -> [Fault] {
  faults_before(values, fields, places, places.size + 1)
}

spec fn faults_before<Name, Value: Equal>(
  values: [Value],
  fields: [Field<Name, Value>],
  places: [Place],
  position: Int,
) -> [Fault] {
  if position <= 0 { return [] }
  faults_before(values, fields, places, position - 1)
    + faults_at(values, fields, places, position - 1)
}

spec fn faults_at<Name, Value: Equal>(
  values: [Value],
  fields: [Field<Name, Value>],
  places: [Place],
  position: Int,
) -> [Fault] {
  started = started_before(places, position)
  passed = passed_before(places, position)
  ending = if started > 0 {
    gaps_in(fields, passed, fields.size, started - 1, position)
  } else {
    []
  }

  place = places.get(position) else return ending
  match place {
    :skipped => [
      Fault { position, kind: if is_copy_at(values, position) { :duplicate } else { :stray } },
    ]
    :joins(field) => gaps_in(fields, passed, field, started - 1, position)
    :starts(field) => ending + gaps_in(fields, 0, field, started, position)
  }
}

// The faults of leaving a record's fields in first..end empty.
spec fn gaps_in<Name, Value>(
  fields: [Field<Name, Value>],
  first: Int,
  end: Int,
  record: Int,
  position: Int,
) -> [Fault] {
  claim every fault: Fault {
    result.has(fault)
      == (fault.position == position
        and fault.kind is :missing(gap)
        and gap.record == record
        and first <= gap.field < end
        and is_required(fields, gap.field))
  }

  claim are_in_order(result)
  decreases max(end - first, 0)

  if end <= first { return [] }
  field = end - 1
  earlier = gaps_in(fields, first, field, record, position)
  if is_required(fields, field) {
    earlier + [Fault { position, kind: :missing(Slot { record, field }) }]
  } else {
    earlier
  }
}

// Whether a field is required, and none of the record's values went there.
spec fn lacks<Name, Value>(
  fields: [Field<Name, Value>],
  places: [Place],
  record: Record<Name, Value>,
  field: Int,
) -> Bool {
  is_required(fields, field) and every cell in record.cells {
    if places.get(cell.position) is some(:starts(filled) | :joins(filled)) { filled != field }
  }
}

spec fn is_reported_missing<Name>(damage: [Damage<Name>], record: Int, name: Name) -> Bool {
  any report in damage {
    report.kind is :missing(gap) and gap.record == record and identical(gap.field, name)
  }
}

spec fn is_report_of<Name, Value>(
  fields: [Field<Name, Value>],
  fault: Fault,
  report: Damage<Name>,
) -> Bool {
  report.position == fault.position and match report.kind {
    :missing(gap) => fault.kind is :missing(slot)
      and gap.record == slot.record
      and 0 <= slot.field < fields.size
      and identical(gap.field, fields[slot.field].name)
    :stray => fault.kind is :stray
    :duplicate => fault.kind is :duplicate
  }
}

spec fn is_copy_at<Value: Equal>(values: [Value], position: Int) -> Bool {
  0 < position < values.size and values[position - 1] == values[position]
}

spec fn is_required<Name, Value>(fields: [Field<Name, Value>], field: Int) -> Bool {
  0 <= field < fields.size and not fields[field].is_optional
}

// Whether the values before a position all went to earlier slots, and the rest to later ones.
spec fn is_passed_at(places: [Place], gap: Slot, position: Int) -> Bool {
  every other in 0..places.size {
    if slot_of(places, other) is some(slot) {
      if other < position { slot.is_before(gap) } else { gap.is_before(slot) }
    }
  }
}

// Whether the records of the values before `end` have the indexes that their slots give.
spec fn are_numbered<Name, Value>(
  places: [Place],
  end: Int,
  records: [Record<Name, Value>],
) -> Bool {
  records.size == started_before(places, end)
    and every index, record in records {
      every cell in record.cells {
        slot_of(places, cell.position) is some(slot) and slot.record == index
      }
    }
    and every position in 0..end {
      if slot_of(places, position) is some(slot) {
        0 <= slot.record < records.size
          and any cell in records[slot.record].cells { cell.position == position }
      }
    }
}

// Where a value went, unless it was skipped.
spec fn slot_of(places: [Place], position: Int) -> Slot? {
  :starts(field) | :joins(field) = try places.get(position) else return none
  Slot { record: started_before(places, position + 1) - 1, field }
}

// The number of records that start before a position.
spec fn started_before(places: [Place], position: Int) -> Int {
  claim 0 <= result <= max(position, 0)

  if not (0 < position <= places.size) { return 0 }
  started_before(places, position - 1) + if places[position - 1] is :starts(_) { 1 } else { 0 }
}

spec fn Slot.is_before(self, other: Slot) -> Bool {
  @record < other.record or (@record == other.record and @field < other.field)
}

spec fn Fault.is_before(self, other: Fault) -> Bool {
  @position < other.position
    or (@position == other.position
      and @kind is :missing(gap)
      and other.kind is :missing(later)
      and gap.is_before(later))
}
