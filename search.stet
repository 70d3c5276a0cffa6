// Finds the cheapest place for every value, by dynamic programming.
//
// All that earlier values mean to later ones is `passed`, the number of fields up to and including
// the last one that was filled. It's 0 only before the first record. So the search goes backward
// over the values, and finds for each `passed` the cheapest way to read the rest. Then it goes
// forward, and follows those choices. Cheapest means with the lowest total at a given weight, and
// then with the least damage.

part of regroup

type Assignment { places: List<Place>, penalty: Penalty }

// A value can go in the field that was just filled, in a later one, in a new record, or nowhere. If
// moves cost the same, the first of these wins.
type Move = repeat | advance | start | skip

// What's best for one value, for one number of passed fields. One of these is kept for every such
// pair, so it doesn't hold the field that a move leads to. That's the next one with `is_stop`.
type Choice { move: Move, is_stop: Bool }

// The best choices for one value, and what it and the values after it then cost. Both lists are
// indexed by `passed`.
type Stage { choices: List<Choice>, penalties: List<Penalty> }

// The cheapest way to put a value in a given field or a later one: whether that's the given field,
// and what it and the values after it then cost. That's none if all those fields reject it.
type Onward { is_stop: Bool, penalty: Penalty? }

// A clean reading if there is one, and otherwise the cheapest at the list's weight.
fn best_assignment<Name, Value: Equal>(
  values: [Value],
  fields: [Field<Name, Value>],
  costs: Costs,
  take doubts: List<List<Doubt?>>,
) -> Assignment {
  proved require values.size <= max_size and fields.size <= max_size
  proved require are_doubts_of(values, fields, doubts)
  claim is_winner(values, fields, costs, result.places)
  claim result.penalty.score() == score_of(values, fields, costs, result.places)

  is_clean = has_clean_reading(values, fields, costs, doubts)
  prove every other: List<Place> {
    if is_allowed(values, fields, other) and score_of(values, fields, costs, other).damage == 0 {
      is_clean
    }
  } by {
    no_reading_is_cheaper(values, fields, costs, prohibitive_weight, other, values.size)
  }

  weight = if is_clean { prohibitive_weight } else { list_weight(values, fields, doubts) }
  cheapest_assignment(values, fields, costs, weight, doubts)
}

fn cheapest_assignment<Name, Value: Equal>(
  values: [Value],
  fields: [Field<Name, Value>],
  costs: Costs,
  weight: Weight,
  take doubts: List<List<Doubt?>>,
) -> Assignment {
  proved require values.size <= max_size and fields.size <= max_size
  proved require are_doubts_of(values, fields, doubts)
  claim result.penalty.score() == least(values, fields, costs, weight, 0, 0)
  claim is_allowed(values, fields, result.places)
  claim result.penalty.score() == score_of(values, fields, costs, result.places)
  claim every other: List<Place> {
    if is_allowed(values, fields, other) {
      result.penalty.score().weighs_at_most(score_of(values, fields, costs, other), weight)
    }
  }

  claim every other: List<Place> {
    if is_allowed(values, fields, other)
        and score_of(values, fields, costs, other) == result.penalty.score() {
      wins_tie(result.places, other)
    }
  }

  endings = ending_costs(fields, costs)
  var penalties = endings.map(damage => Penalty { damage })
  var choices = List.filled(values.size, List<Choice>())
  for position in reverse 0..values.size {
    // The penalties are the lowest for the values that are done, and their choices achieve them.
    invariant are_least(values, fields, costs, weight, position, penalties)
    invariant are_doubts_of(values[..position], fields, doubts)
    invariant choices.size == values.size and every done in position..values.size {
      are_best(values, fields, costs, weight, done, choices[done])
    }

    // Each row is dropped once it's used, so that the choices can have its memory.
    row = doubts.remove(position)
    stage = best_stage(values, fields, costs, weight, position, row, endings, penalties)
    choices[position] = take stage.choices
    penalties = take stage.penalties
  }

  prove every other: List<Place> {
    if is_allowed(values, fields, other) {
      penalties[0].score().weighs_at_most(score_of(values, fields, costs, other), weight)
    }
  } by {
    no_reading_is_cheaper(values, fields, costs, weight, other, values.size)
  }

  prove every position in 0..values.size {
    every passed in 0..=fields.size { can_follow(choices[position], passed) }
  } by {
    best_move_can_be_followed(values, fields, costs, weight, position, choices[position], passed)
  }

  places = follow(choices)
  proof best_choices_cost_least(values, fields, costs, weight, choices, places, values.size)
  prove every other: List<Place> {
    if is_allowed(values, fields, other)
        and score_of(values, fields, costs, other) == penalties[0].score() {
      wins_tie(places, other)
    }
  } by {
    best_choices_win_ties(values, fields, costs, weight, choices, places, other)
  }

  Assignment { places, penalty: penalties[0] }
}

fn follow(choices: [List<Choice>]) -> List<Place> {
  proved require every row in choices {
    row.size == choices[0].size
      and row.size > 0
      and every passed in 0..row.size { can_follow(row, passed) }
  }

  claim result.size == choices.size and follows(choices, result)

  var places = List<Place>(), passed: Size = 0
  for position, row in choices {
    invariant places.size == position and passed == passed_before(places, position)

    place = chosen_place(row, passed)
    if place is :starts(field) | :joins(field) { passed = field + 1 }
    places.push(place)
  }

  places
}

// `later` has the penalties of the next value's stage.
fn best_stage<Name, Value: Equal>(
  values: [Value],
  fields: [Field<Name, Value>],
  costs: Costs,
  weight: Weight,
  position: Size,
  doubts: [Doubt?],
  endings: [Int],
  later: [Penalty],
) -> Stage {
  proved require position < values.size <= max_size and fields.size <= max_size
  proved require is_row_of(values[position], fields, doubts)
  proved require are_endings(fields, costs, endings)
  proved require are_least(values, fields, costs, weight, position + 1, later)
  claim are_least(values, fields, costs, weight, position, result.penalties)
  claim are_best(values, fields, costs, weight, position, result.choices)

  onward = best_onward(fields, costs, weight, doubts, later)
  prove every field in 0..fields.size {
    filled_score(doubts[field], later[field + 1])
      == least_filled(values, fields, costs, weight, position, field)
  }

  prove every field in 0..fields.size + 1 {
    maybe_score(onward[field].penalty)
      == least_onward(values, fields, costs, weight, position, field)
  }

  new_record = onward[0].penalty
  skip_damage = skip_cost(values, costs, position)

  var choices = List.filled(later.size, Choice { move: :skip, is_stop: false })
  var penalties = List.filled(later.size, Penalty {})
  for passed in 0..later.size {
    invariant every done in 0..passed {
      is_best_move(values, fields, costs, weight, position, done, choices[done].move)
        and is_best_stop(values, fields, costs, weight, position, done, choices[done].is_stop)
    }

    (move, penalty) = best_move(
      repeat: if passed > 0 and fields[passed - 1].is_repeatable {
        filled_penalty(doubts[passed - 1], later[passed])
      } else {
        none
      },
      advance: if passed > 0 { onward[passed].penalty } else { none },
      start: new_record.map(rest => rest.plus(damage: endings[passed])),
      skip: later[passed].plus(damage: skip_damage),
      weight,
    )

    prove penalty.score() == least(values, fields, costs, weight, position, passed)
    choices[passed] = Choice { move, is_stop: onward[passed].is_stop }
    penalties[passed] = penalty
  }

  Stage { choices, penalties }
}

// What a value and the rest cost if it goes in a field, or none if that field rejects it.
fn filled_penalty(doubt: Doubt?, rest: Penalty) -> Penalty? {
  proved require rest.score().is_within(2 * max_size, max_size - 1)
  claim maybe_score(result) == filled_score(doubt, rest)

  rest.plus(doubt: try doubt)
}

// Has an item for each field, and one for the end of the record. The earlier field wins a tie.
fn best_onward<Name, Value>(
  fields: [Field<Name, Value>],
  costs: Costs,
  weight: Weight,
  doubts: [Doubt?],
  later: [Penalty],
) -> List<Onward> {
  proved require doubts.size == fields.size <= max_size and later.size == fields.size + 1
  proved require every penalty in later { penalty.score().is_within(2 * max_size, max_size - 1) }
  claim are_onward(fields, costs, weight, doubts, later, result, 0)

  var onward = List.filled(fields.size + 1, Onward { is_stop: false, penalty: none })
  for field in reverse 0..fields.size {
    invariant are_onward(fields, costs, weight, doubts, later, onward, field)
    invariant if onward[field].penalty is some(penalty) {
      penalty.score().is_within(2 * max_size + fields.size - field, max_size)
    }

    filled = filled_penalty(doubts[field], later[field + 1])
    beyond = onward[field + 1].penalty.map(rest => rest.plus(absence_cost(fields[field], costs)))
    is_stop = filled is some(penalty) and is_no_worse(penalty, beyond, weight)
    onward[field] = Onward { is_stop, penalty: if is_stop { filled } else { beyond } }
  }

  onward
}

// Takes each move's penalty, or none if it can't be made.
fn best_move(
  repeat: Penalty?,
  advance: Penalty?,
  start: Penalty?,
  skip: Penalty,
  weight: Weight,
) -> (Move, Penalty) {
  proved require is_nonnegative(repeat),
    is_nonnegative(advance),
    is_nonnegative(start),
    is_nonnegative(skip)

  var best = (Move.skip, skip)
  if start is some(rival) and rival.weighs_at_most(best.1, weight) { best = (:start, rival) }
  if advance is some(rival) and rival.weighs_at_most(best.1, weight) { best = (:advance, rival) }
  if repeat is some(rival) and rival.weighs_at_most(best.1, weight) { best = (:repeat, rival) }
  best
}

fn chosen_place(choices: [Choice], passed: Size) -> Place {
  proved require can_follow(choices, passed)
  claim is_chosen(choices, passed, result) and passed_after(passed, result) < choices.size

  match choices[passed].move {
    :repeat => :joins(passed - 1)
    :advance => :joins(next_stop(choices, passed))
    :start => :starts(next_stop(choices, 0))
    :skip => :skipped
  }
}

fn next_stop(choices: [Choice], first: Size) -> Size {
  proved require has_stop(choices, first)
  claim is_next_stop(choices, first, result)

  for field in first..choices.size {
    if choices[field].is_stop { return field }
  }

  never  // A move is only chosen if it leads to a field.
}

fn is_no_worse(penalty: Penalty, other: Penalty?, weight: Weight) -> Bool {
  proved require is_nonnegative(penalty), is_nonnegative(other)

  if other is some(rival) { penalty.weighs_at_most(rival, weight) } else { true }
}
