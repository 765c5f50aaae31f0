// Why adding up a building at a time gives the time that `schedule` takes, a visit at a time.
part of days

// A Progress whose numbers have no limits.
spec data Tally { morning: Int, visits: Int, steps: Int }

spec fn Progress.tally(self) -> Tally {
  Tally { morning: @morning, visits: @visits, steps: @steps }
}

spec fn tally_of(hamlet: Hamlet, terms: Terms, days: [Day]) -> Tally {
  last = days.last() else return Tally { morning: 0, visits: 0, steps: 0 }
  Tally {
    morning: time_to_next_morning(hamlet, terms, days[..days.size - 1]),
    visits: last.visits.size,
    steps: last.steps,
  }
}

spec fn ends_at(days: [Day], stop: Size) -> Bool {
  days.last() is some(last) and last.visits.last() == stop
}

spec fn detour(hamlet: Hamlet, before: Int, stop: Int) -> Int {
  base = hamlet.buildings.size
  hamlet.distance(before, stop) + hamlet.distance(stop, base) - hamlet.distance(before, base)
}

spec fn round_trip(hamlet: Hamlet, stop: Int) -> Int {
  hamlet.distance(hamlet.buildings.size, stop) + hamlet.distance(stop, hamlet.buildings.size)
}

spec fn stop_before(order: [Size], at: Int) -> Size {
  require 0 <= at < order.size

  if at == 0 { order[order.size - 1] } else { order[at - 1] }
}

spec fn are_legs_of(hamlet: Hamlet, work: Work, order: [Size], legs: [Leg]) -> Bool {
  legs.size == order.size and every at, leg in legs {
    leg.dwellings == work.left_at(hamlet, order[at])
      and leg.detour == detour(hamlet, stop_before(order, at), order[at])
      and leg.round_trip == round_trip(hamlet, order[at])
  }
}

// What `add_visit` does to the days. `added` is the walking that the visit would add to today, and
// `alone` is the walking of a day that begins with it.
spec fn after_visit(hamlet: Hamlet, terms: Terms, tally: Tally, added: Int, alone: Int) -> Tally {
  Tally { morning, visits, steps } = tally
  if visits == 0 { return Tally { morning, visits: 1, steps: alone } }
  if minutes_for(hamlet, terms, visits + 1, steps + added) <= terms.hours_per_day * 60 {
    return Tally { morning, visits: visits + 1, steps: steps + added }
  }

  today = max(minutes_for(hamlet, terms, visits, steps), terms.hours_per_day * 60)
  Tally { morning: morning + today, visits: 1, steps: alone }
}

// Several visits to one building, of which only the first adds any walking.
spec fn after_visits(
  hamlet: Hamlet,
  terms: Terms,
  tally: Tally,
  added: Int,
  alone: Int,
  count: Int,
) -> Tally {
  if count <= 0 { return tally }
  earlier = after_visits(hamlet, terms, tally, added, alone, count - 1)
  after_visit(hamlet, terms, earlier, if count == 1 { added } else { 0 }, alone)
}

// All the visits to the stops before `end`.
spec fn after_stops(hamlet: Hamlet, work: Work, terms: Terms, order: [Size], end: Int) -> Tally {
  if end <= 0 or end > order.size { return Tally { morning: 0, visits: 0, steps: 0 } }
  stop = order[end - 1]
  after_visits(
    hamlet,
    terms,
    after_stops(hamlet, work, terms, order, end - 1),
    detour(hamlet, stop_before(order, end - 1), stop),
    round_trip(hamlet, stop),
    work.left_at(hamlet, stop),
  )
}

// The time that a list takes. `schedule` claims that its days end then.
pub spec fn time_for(hamlet: Hamlet, work: Work, terms: Terms, order: [Size]) -> Int {
  tally = after_stops(hamlet, work, terms, order, order.size)
  tally.morning + minutes_for(hamlet, terms, tally.visits, tally.steps)
}

// The visits that today has room for.
proof fn fill_today(
  hamlet: Hamlet,
  terms: Terms,
  tally: Tally,
  added: Int,
  alone: Int,
  count: Int,
) {
  spec steps = if tally.visits == 0 { alone } else { tally.steps + added }

  require tally.visits >= 0, count > 0
  require minutes_for(hamlet, terms, tally.visits + count, steps) <= terms.hours_per_day * 60

  claim after_visits(hamlet, terms, tally, added, alone, count)
    == Tally { morning: tally.morning, visits: tally.visits + count, steps }

  decreases count

  if count > 1 { fill_today(hamlet, terms, tally, added, alone, count - 1) }
}

// If visit number `first` begins a day, then so many `full_days` follow, and then the `rest`.
proof fn fill_later_days(
  hamlet: Hamlet,
  terms: Terms,
  tally: Tally,
  added: Int,
  alone: Int,
  first: Int,
  per_day: Int,
  full_days: Int,
  rest: Int,
) {
  spec begun = after_visits(hamlet, terms, tally, added, alone, first)
  spec day = terms.hours_per_day * 60

  require first > 0, begun.visits == 1, begun.steps == alone, full_days >= 0, 0 < rest <= per_day
  require per_day == 1 or minutes_for(hamlet, terms, per_day, alone) <= day
  require minutes_for(hamlet, terms, per_day + 1, alone) > day

  claim after_visits(hamlet, terms, tally, added, alone, first - 1 + full_days * per_day + rest)
    == Tally {
      morning: begun.morning + full_days * max(minutes_for(hamlet, terms, 1, alone), day),
      visits: rest,
      steps: alone,
    }

  decreases full_days * per_day + rest

  if rest > 1 {
    fill_later_days(hamlet, terms, tally, added, alone, first, per_day, full_days, rest - 1)
  } else if full_days > 0 {
    fill_later_days(hamlet, terms, tally, added, alone, first, per_day, full_days - 1, per_day)
  }
}
