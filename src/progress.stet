// Works out how long a loop takes from each of its stops, without making the days. A search needs
// this many times, so it takes one short step for a building, however many dwellings that has.
part of days

// The dwellings left at a stop, and what it adds to a day's steps: `detour` after the stop before
// it, or `round_trip` by itself.
type Leg { dwellings: Dwellings, detour: Int, round_trip: Int }

// `morning` is the minute at which today began. `visits` and `steps` are today's, as in a Day.
type Progress { morning: Int = 0, visits: Int = 0, steps: Int = 0 }

// Returns when the last day would end, if the loop began at its first stop, its second, and so on.
pub fn minutes_from_each_stop(
  hamlet: Hamlet,
  work: Work,
  terms: Terms,
  order: [Size],
) -> List<Int> {
  claim result.size == order.size
  claim every start, minutes in result {
    minutes == time_for(hamlet, work, terms, begun_at(order, start))
  }

  legs = List.filled_by(order.size, at => {
    Leg.new(hamlet, work, order[if at == 0 { order.size - 1 } else { at - 1 }], order[at])
  })

  List.filled_by(order.size, start => minutes_from(hamlet, work, terms, legs, start))
}

fn Leg.new(hamlet: Hamlet, work: Work, before: Size, stop: Size) -> Leg {
  base = hamlet.base_place()
  Leg {
    dwellings: work.left(hamlet, stop),
    detour: hamlet.steps(before, stop) + hamlet.steps(stop, base) - hamlet.steps(before, base),
    round_trip: hamlet.steps(base, stop) + hamlet.steps(stop, base),
  }
}

fn minutes_from(hamlet: Hamlet, work: Work, terms: Terms, legs: [Leg], start: Size) -> Int {
  claim every order: [Size] {
    if are_legs_of(hamlet, work, order, legs) and start < legs.size {
      result == time_for(hamlet, work, terms, begun_at(order, start))
    }
  }

  var progress = Progress {}
  for at in start..start + legs.size {
    invariant every order: [Size] {
      if are_legs_of(hamlet, work, order, legs) and start < legs.size {
        progress.tally() == after_stops(hamlet, work, terms, begun_at(order, start), at - start)
      }
    }

    progress.add(hamlet, terms, legs[if at < legs.size { at } else { at - legs.size }])
  }

  progress.morning + working_minutes(hamlet, terms, progress.visits, progress.steps)
}

fn Progress.add(edit self, hamlet: Hamlet, terms: Terms, leg: Leg) {
  proved require @visits >= 0
  claim @visits > 0
  claim @tally()
    == after_visits(hamlet, terms, (old self).tally(), leg.detour, leg.round_trip, leg.dwellings)

  spec before = @tally()
  steps = if @visits == 0 { leg.round_trip } else { @steps + leg.detour }
  room = most_visits(hamlet, terms, steps) - @visits
  if leg.dwellings <= room {
    proof fill_today(hamlet, terms, before, leg.detour, leg.round_trip, leg.dwellings)
    (@visits, @steps) = (@visits + leg.dwellings, steps)
    return
  }

  // Today ends, after any of these visits that it has room for.
  if room > 0 {
    proof fill_today(hamlet, terms, before, leg.detour, leg.round_trip, room)
    @morning += terms.day_minutes()
  } else if @visits > 0 {
    @morning += length_of_day(hamlet, terms, @visits, @steps)
  }

  // The rest take some days that are all alike, and then part or all of one more.
  left = leg.dwellings - max(room, 0)
  per_day = max(most_visits(hamlet, terms, leg.round_trip), 1)
  full_days = (left - 1) / per_day
  spec first = max(room, 0) + 1
  prove after_visits(hamlet, terms, before, leg.detour, leg.round_trip, first)
    == Tally { morning: @morning, visits: 1, steps: leg.round_trip }
  proof fill_later_days(
    hamlet,
    terms,
    before,
    leg.detour,
    leg.round_trip,
    first,
    per_day,
    full_days,
    left - full_days * per_day,
  )
  @morning += full_days * length_of_day(hamlet, terms, 1, leg.round_trip)
  (@visits, @steps) = (left - full_days * per_day, leg.round_trip)
}

// Returns how many visits fit in a day with this much walking. It's negative if the walk doesn't.
fn most_visits(hamlet: Hamlet, terms: Terms, steps: Int) -> Int {
  claim minutes_for(hamlet, terms, result, steps) <= terms.hours_per_day * 60
  claim minutes_for(hamlet, terms, result + 1, steps) > terms.hours_per_day * 60

  spare_minutes = terms.day_minutes() - working_minutes(hamlet, terms, 0, steps)
  spare_minutes.floor_div(terms.minutes_per_dwelling)
}

// A day that's over counts in full, or for longer if it ran over.
fn length_of_day(hamlet: Hamlet, terms: Terms, visits: Int, steps: Int) -> Int {
  max(working_minutes(hamlet, terms, visits, steps), terms.day_minutes())
}
