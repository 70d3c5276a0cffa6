// Why a record is unsure exactly when a value in its span is, or another value can join it.

part of regroup

// Whether a record's first and last values are at these positions.
spec fn is_span(places: [Place], record: Int, first: Int, last: Int) -> Bool {
  0 <= first <= last < places.size
    and places[first] is :starts(_)
    and field_in(places, record, first) is not none
    and field_in(places, record, last) is not none
    and every later in last + 1..places.size { field_in(places, record, later) is none }
}

proof fn records_never_go_back(places: [Place], end: Int) {
  require 0 <= end <= places.size
  claim every later in 0..=end {
    every earlier in 0..=later {
      started_before(places, earlier) <= started_before(places, later)
    }
  }

  decreases end

  if end > 0 { records_never_go_back(places, end - 1) }
}

proof fn joining_adds_to_the_record(places: [Place], position: Int) {
  require 0 <= position <= places.size

  spec record = started_before(places, position) - 1
  claim joins_next(places, position)
    == any later in position..places.size { field_in(places, record, later) is not none }

  decreases places.size - position

  if position < places.size { joining_adds_to_the_record(places, position + 1) }
}

// Where the record that's open at a position started.
spec fn record_start(places: [Place], position: Int) -> Int {
  claim if started_before(places, position) > 0 {
    0 <= result < position
      and field_in(places, started_before(places, position) - 1, result) is not none
  }

  if position <= 0 or places.get(position - 1) is some(:starts(_)) { return position - 1 }
  record_start(places, position - 1)
}

spec fn agree_in(other: [Place], places: [Place], first: Int, last: Int) -> Bool {
  0 <= first
    and last < places.size == other.size
    and every position in first..=last { other[position] == places[position] }
}

proof fn agreeing_starts_as_many(other: [Place], places: [Place], first: Int, last: Int) {
  require agree_in(other, places, first, last), first <= last + 1
  claim every position in first..=last + 1 {
    started_before(other, position) - started_before(other, first)
      == started_before(places, position) - started_before(places, first)
  }

  decreases last + 1 - first

  if first <= last { agreeing_starts_as_many(other, places, first, last - 1) }
}

proof fn same_span_is_same_record(
  other: [Place],
  places: [Place],
  record: Int,
  first: Int,
  last: Int,
) {
  require is_span(places, record, first, last), agree_in(other, places, first, last)
  require not joins_next(other, last + 1)
  claim has_record(other, places, record)

  records_never_go_back(places, places.size)
  records_never_go_back(other, other.size)
  agreeing_starts_as_many(other, places, first, last)
  joining_adds_to_the_record(other, last + 1)
  index = started_before(other, first)

  // The record that starts there in the other reading is the same one.
  prove every position in 0..places.size {
    field_in(other, index, position) == field_in(places, record, position)
  }
}

proof fn same_record_has_same_span(
  other: [Place],
  index: Int,
  places: [Place],
  record: Int,
  first: Int,
  last: Int,
) {
  require is_span(places, record, first, last), other.size == places.size
  require index >= 0, is_same_record(other, index, places, record)
  claim agree_in(other, places, first, last) and not joins_next(other, last + 1)

  records_never_go_back(places, places.size)
  joining_adds_to_the_record(other, last + 1)

  // If the first value joined a record, that would have an earlier value.
  if other[first] is :joins(_) {
    start = record_start(other, first)
    prove field_in(places, record, start) is not none
  }
}

proof fn span_decides(other: [Place], places: [Place], record: Int, first: Int, last: Int) {
  require is_span(places, record, first, last), other.size == places.size
  claim has_record(other, places, record)
    == (agree_in(other, places, first, last) and not joins_next(other, last + 1))

  spec is_kept = agree_in(other, places, first, last) and not joins_next(other, last + 1)
  if is_kept { same_span_is_same_record(other, places, record, first, last) }
  prove every index in 0..started_before(other, other.size) {
    if is_same_record(other, index, places, record) { is_kept }
  } by {
    same_record_has_same_span(other, index, places, record, first, last)
  }
}

spec fn is_flagged(verdicts: [Verdict], first: Int, last: Int) -> Bool {
  0 <= first <= last < verdicts.size
    and (verdicts[last].can_be_joined
      or any position in first..=last { verdicts[position].unsure is not none })
}

// A reading within the limit that doesn't have a flagged record.
spec fn Prices.without_record(
  self,
  places: [Place],
  limit: Int,
  verdicts: [Verdict],
  first: Int,
  last: Int,
) -> [Place] {
  opaque

  require verdicts.size == places.size == @skips.size, @are_verdicts(places, limit, verdicts)
  require is_flagged(verdicts, first, last), limit < impossible
  claim @is_whole(result) and @total(result) <= limit
  claim not agree_in(result, places, first, last) or joins_next(result, last + 1)
  decreases last - first

  if verdicts[first].unsure is some(unsure) { return @best_via(first, unsure.second_choice) }
  if first < last {
    return @without_record(places, limit, verdicts, first + 1, last)
  }

  @finished_by_joining(@best_start(last + 1, passed_after(0, places[last])))
}

proof fn unflagged_record_is_kept(
  prices: Prices,
  places: [Place],
  limit: Int,
  verdicts: [Verdict],
  first: Int,
  last: Int,
  other: [Place],
) {
  require verdicts.size == places.size == prices.skips.size
  require prices.are_verdicts(places, limit, verdicts), not is_flagged(verdicts, first, last)
  require 0 <= first <= last < places.size, places[last] is not :skipped
  require prices.is_whole(other), prices.total(other) <= limit
  claim agree_in(other, places, first, last) and not joins_next(other, last + 1)

  prove every position in first..=last { other[position] == places[position] } by {
    no_way_via_is_lower(prices, other, position)
  }

  no_prior_is_lower(prices, other, last + 1)
  no_rest_is_lower(prices, other, last + 1)
}

proof fn unsure_record_is_flagged<Name, Value: Equal>(
  values: [Value],
  fields: [Field<Name, Value>],
  costs: Costs,
  leeway: Leeway,
  prices: Prices,
  places: [Place],
  verdicts: [Verdict],
  record: Int,
  first: Int,
  last: Int,
) {
  spec limit = limit_of(values, fields, leeway, prices)

  require are_prices_of(values, fields, costs, prices), verdicts.size == places.size == values.size
  require prices.are_verdicts(places, limit, verdicts), is_span(places, record, first, last)

  claim is_unsure_record(values, fields, costs, leeway, places, record)
    == is_flagged(verdicts, first, last)

  if is_flagged(verdicts, first, last) {
    other: List<Place> = prices.without_record(places, limit, verdicts, first, last)
    close_is_within_limit(values, fields, costs, leeway, prices, other)
    span_decides(other, places, record, first, last)
  } else {
    prove every other: List<Place> {
      if is_close(values, fields, costs, leeway, other) { has_record(other, places, record) }
    } by {
      close_is_within_limit(values, fields, costs, leeway, prices, other)
      unflagged_record_is_kept(prices, places, limit, verdicts, first, last, other)

      // It keeps the span and adds nothing to it, so it has the record.
      span_decides(other, places, record, first, last)
    }
  }
}

// Whether no cell of a record is after its last.
spec fn ends_at_last<Name, Value>(record: Record<Name, Value>) -> Bool {
  every cell in record.cells {
    cell.position <= record.cells[record.cells.size - 1].position
  }
}

proof fn cells_give_the_span<Name, Value>(
  values: [Value],
  fields: [Field<Name, Value>],
  places: [Place],
  records: [Record<Name, Value>],
  index: Int,
) {
  require 0 <= index < records.size, are_numbered(places, places.size, records)
  require is_record_of(values, fields, places, records[index]), ends_at_last(records[index])

  spec cells = records[index].cells
  claim is_span(places, index, cells[0].position, cells[cells.size - 1].position)
}
