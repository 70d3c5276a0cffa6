// Why the faults that `find_damage` comes across are all that a reading has.

part of regroup

// The last slot that was filled before a position. It's in record -1 if there's none.
spec fn last_slot(places: [Place], position: Int) -> Slot {
  Slot { record: started_before(places, position) - 1, field: passed_before(places, position) - 1 }
}

// What `is_allowed` says of the order of the places.
spec fn goes_forward(places: [Place], field_count: Int) -> Bool {
  every position in 0..places.size {
    match places[position] {
      :skipped => true
      :starts(field) => field < field_count
      :joins(field) => 0 < passed_before(places, position) <= field + 1 <= field_count
    }
  }
}

proof fn is_open(places: [Place], field_count: Int, position: Int) {
  require goes_forward(places, field_count), 0 <= position <= places.size, field_count >= 0
  claim (started_before(places, position) > 0) == (passed_before(places, position) > 0)
  claim passed_before(places, position) <= field_count
  decreases position

  if position > 0 { is_open(places, field_count, position - 1) }
}

proof fn slots_never_go_back(places: [Place], field_count: Int, earlier: Int, later: Int) {
  require goes_forward(places, field_count), 0 <= earlier <= later <= places.size
  claim not last_slot(places, later).is_before(last_slot(places, earlier))
  decreases later

  if earlier < later { slots_never_go_back(places, field_count, earlier, later - 1) }
}

proof fn last_slot_was_filled(places: [Place], gap: Slot, position: Int, count: Int) {
  require is_passed_at(places, gap, position),
    gap.record >= 0,
    0 <= count <= position <= places.size
  claim last_slot(places, count).is_before(gap)
  decreases count

  if count > 0 { last_slot_was_filled(places, gap, position, count - 1) }
}

// A gap is passed where it lies between the last slot and the next.
proof fn neighbors_decide(places: [Place], field_count: Int, gap: Slot, position: Int) {
  require goes_forward(places, field_count), gap.record >= 0, 0 <= position <= places.size
  require places.get(position) is not some(:skipped)
  claim is_passed_at(places, gap, position)
    == (last_slot(places, position).is_before(gap)
      and (position == places.size or gap.is_before(last_slot(places, position + 1))))

  if is_passed_at(places, gap, position) { last_slot_was_filled(places, gap, position, position) }

  prove every other in 0..position {
    not last_slot(places, position).is_before(last_slot(places, other + 1))
  } by {
    slots_never_go_back(places, field_count, other + 1, position)
  }

  // The values after this one went at least as far as it did.
  prove every other in position..places.size {
    not last_slot(places, other + 1).is_before(last_slot(places, position + 1))
  } by {
    // That holds for any two positions, since places only go forward.
    slots_never_go_back(places, field_count, position + 1, other + 1)
  }
}

proof fn found_at_its_position<Name, Value: Equal>(
  values: [Value],
  fields: [Field<Name, Value>],
  places: [Place],
  position: Int,
  fault: Fault,
) {
  require goes_forward(places, fields.size), 0 <= position <= places.size
  claim faults_at(values, fields, places, position).has(fault)
    == (fault.position == position and is_fault(values, fields, places, fault))

  is_open(places, fields.size, position)

  if fault.kind is :missing(gap)
      and gap.record >= 0
      and places.get(position) is not some(:skipped) {
    neighbors_decide(places, fields.size, gap, position)
  }
}

proof fn every_fault_is_found<Name, Value: Equal>(
  values: [Value],
  fields: [Field<Name, Value>],
  places: [Place],
  end: Int,
  fault: Fault,
) {
  require goes_forward(places, fields.size), 0 <= end <= places.size + 1
  claim faults_before(values, fields, places, end).has(fault)
    == (fault.position < end and is_fault(values, fields, places, fault))
  decreases end

  if end > 0 {
    every_fault_is_found(values, fields, places, end - 1, fault)
    found_at_its_position(values, fields, places, end - 1, fault)
  }
}

proof fn faults_are_found_in_order<Name, Value: Equal>(
  values: [Value],
  fields: [Field<Name, Value>],
  places: [Place],
  end: Int,
) {
  require end >= 0
  claim are_in_order(faults_before(values, fields, places, end))
  claim every fault in faults_before(values, fields, places, end) { fault.position < end }
  decreases end

  if end > 0 { faults_are_found_in_order(values, fields, places, end - 1) }
}

// The first position whose value went to a slot after the gap, or else the end of the list.
spec fn position_of(places: [Place], gap: Slot, first: Int) -> Int {
  require 0 <= first <= places.size
  claim first <= result <= places.size
  claim result == places.size or (slot_of(places, result) is some(slot) and gap.is_before(slot))
  claim every other in first..result {
    if slot_of(places, other) is some(slot) { not gap.is_before(slot) }
  }

  decreases places.size - first

  if first == places.size or (slot_of(places, first) is some(slot) and gap.is_before(slot)) {
    return first
  }

  position_of(places, gap, first + 1)
}

proof fn empty_slot_is_passed(places: [Place], field_count: Int, gap: Slot) {
  require goes_forward(places, field_count)
  require every position in 0..places.size { slot_of(places, position) != gap }
  claim is_passed_at(places, gap, position_of(places, gap, 0))

  position = position_of(places, gap, 0)

  // The values after this one went at least as far as it did.
  prove every other in position..places.size {
    not last_slot(places, other + 1).is_before(last_slot(places, position + 1))
  } by {
    // That holds for any two positions, since places only go forward.
    slots_never_go_back(places, field_count, position + 1, other + 1)
  }
}

proof fn reports_match_skipped<Name, Value: Equal>(
  values: [Value],
  fields: [Field<Name, Value>],
  places: [Place],
  skipped: [Skipped<Value>],
  damage: [Damage<Name>],
) {
  require goes_forward(places, fields.size), are_skipped_by(values, places, skipped)
  require are_reports_of(fields, faults_of(values, fields, places), damage)
  claim skips_match_reports(skipped, damage)

  faults = faults_of(values, fields, places)

  prove every index in 0..faults.size { is_fault(values, fields, places, faults[index]) } by {
    every_fault_is_found(values, fields, places, places.size + 1, faults[index])
  }

  prove every position: Size {
    if places.get(position) is some(:skipped) {
      damage.any(report => report.position == position and report.kind is not :missing(_))
    }
  } by {
    every_fault_is_found(values, fields, places, places.size + 1, Fault {
      position,
      kind: if is_copy_at(values, position) { :duplicate } else { :stray },
    })
  }
}

proof fn reports_match_records<Name, Value: Equal>(
  values: [Value],
  fields: [Field<Name, Value>],
  places: [Place],
  records: [Record<Name, Value>],
  damage: [Damage<Name>],
) {
  require goes_forward(places, fields.size), are_numbered(places, places.size, records)
  require are_reports_of(fields, faults_of(values, fields, places), damage)
  claim gaps_are_reported(fields, places, records, damage)
  claim reported_gaps_are_real(fields, places, records, damage)

  faults = faults_of(values, fields, places)
  prove every record in 0..records.size {
    every field in 0..fields.size {
      if lacks(fields, places, records[record], field) {
        is_reported_missing(damage, record, fields[field].name)
      }
    }
  } by {
    gap = Slot { record, field }
    empty_slot_is_passed(places, fields.size, gap)
    fault = Fault { position: position_of(places, gap, 0), kind: :missing(gap) }
    every_fault_is_found(values, fields, places, places.size + 1, fault)
  }

  prove every index in 0..faults.size {
    if faults[index].kind is :missing(gap) {
      0 <= gap.record < records.size and lacks(fields, places, records[gap.record], gap.field)
    }
  } by {
    every_fault_is_found(values, fields, places, places.size + 1, faults[index])
  }
}
