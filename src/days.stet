// Divides a walking order into working days. Each day is a loop from the base and back.
part progress, proofs/days, proofs/progress

import ./hamlet { Dwellings, Hamlet, no_detour_is_shorter, no_distance_to_itself }
import ./terms { Terms }
import ./work { Work }

// `visits` has a building once for each of its dwellings that's visited that day. `steps` counts
// the squares walked, including the way back.
pub data Day { visits: List<Size>, steps: Int }

// The distance from the base through each of these buildings in turn.
spec fn steps_out(hamlet: Hamlet, visits: [Size]) -> Int {
  claim result >= 0

  last = visits.last() else return 0
  earlier = visits[..visits.size - 1]
  steps_out(hamlet, earlier) + hamlet.distance(earlier.last() else hamlet.buildings.size, last)
}

// The same, and then back to the base.
pub spec fn loop_steps(hamlet: Hamlet, visits: [Size]) -> Int {
  last = visits.last() else return 0
  steps_out(hamlet, visits) + hamlet.distance(last, hamlet.buildings.size)
}

// Whether a day counts every leg of its walk, at its distance by paths.
pub spec fn counts_every_leg(hamlet: Hamlet, day: Day) -> Bool {
  day.visits.size > 0 and day.steps == loop_steps(hamlet, day.visits)
}

// Whether these visits, with the walk out and back, fit in so many hours. Nothing is rounded.
spec fn fits_in(hamlet: Hamlet, terms: Terms, visits: [Size], hours: Int) -> Bool {
  spare_minutes = hours * 60 - visits.size * terms.minutes_per_dwelling
  loop_steps(hamlet, visits) * hamlet.metres_per_square <= spare_minutes * terms.metres_per_minute
}

pub spec fn fits_in_a_day(hamlet: Hamlet, terms: Terms, visits: [Size]) -> Bool {
  fits_in(hamlet, terms, visits, terms.hours_per_day)
}

pub spec fn fits_in_last_day(hamlet: Hamlet, terms: Terms, visits: [Size]) -> Bool {
  fits_in(hamlet, terms, visits, terms.short_day_hours else terms.hours_per_day)
}

// Whether there's any way to make these visits, in this order, in so many full working days.
pub spec fn can_finish(hamlet: Hamlet, terms: Terms, visits: [Size], days: Int) -> Bool {
  decreases visits.size

  visits.size == 0
    or (days > 0 and any cut in 0..visits.size {
      can_finish(hamlet, terms, visits[..cut], days - 1)
        and fits_in_a_day(hamlet, terms, visits[cut..])
    })
}

// The same in the days before the plane, of which the last may be short.
pub spec fn can_finish_in_time(hamlet: Hamlet, terms: Terms, visits: [Size]) -> Bool {
  any cut in 0..=visits.size {
    can_finish(hamlet, terms, visits[..cut], terms.days - 1)
      and fits_in_last_day(hamlet, terms, visits[cut..])
  }
}

// The minutes for some visits and some walking, which is rounded up to a whole minute.
pub spec fn minutes_for(hamlet: Hamlet, terms: Terms, visits: Int, steps: Int) -> Int {
  metres = steps * hamlet.metres_per_square
  visits * terms.minutes_per_dwelling
    + (metres + terms.metres_per_minute - 1).floor_div(terms.metres_per_minute)
}

// Each of these buildings in turn, once for each of its dwellings that are left.
pub spec fn visits_to(hamlet: Hamlet, work: Work, stops: [Size]) -> [Size] {
  last = stops.last() else return []
  visits_to(hamlet, work, stops[..stops.size - 1]) + repeated(last, work.left_at(hamlet, last))
}

spec fn repeated(stop: Size, times: Int) -> [Size] {
  claim result.size == max(times, 0) and every each in result { each == stop }
  claim every other: Size {
    result.count_of(other) == if other == stop { max(times, 0) } else { 0 }
  }

  if times <= 0 { [] } else { repeated(stop, times - 1) + [stop] }
}

// The visits of all these days, in the order that they're made.
pub spec fn visits_in(days: [Day]) -> [Size] {
  last = days.last() else return []
  visits_in(days[..days.size - 1]) + last.visits
}

// A day runs over only if it has a single visit, and ends only if it has no time for the next.
pub spec fn are_full_days(hamlet: Hamlet, terms: Terms, days: [Day]) -> Bool {
  every at, day in days {
    counts_every_leg(hamlet, day)
      and (day.visits.size == 1 or fits_in_a_day(hamlet, terms, day.visits))
      and if at > 0 {
        not fits_in_a_day(hamlet, terms, days[at - 1].visits + [day.visits[0]])
      }
  }
}

// Whether these days are over before the plane, each within its own hours.
pub spec fn are_in_time(hamlet: Hamlet, terms: Terms, days: [Day]) -> Bool {
  days.size <= terms.days
    and every day in days { fits_in_a_day(hamlet, terms, day.visits) }
    and if days.size == terms.days { fits_in_last_day(hamlet, terms, days[days.size - 1].visits) }
}

// What's left over at the end of a day is lost, so each but the last counts in full.
pub spec fn time_taken(hamlet: Hamlet, terms: Terms, days: [Day]) -> Int {
  last = days.last() else return 0
  time_to_next_morning(hamlet, terms, days[..days.size - 1])
    + minutes_for(hamlet, terms, last.visits.size, last.steps)
}

pub spec fn time_to_next_morning(hamlet: Hamlet, terms: Terms, days: [Day]) -> Int {
  days.sum(
    day => max(minutes_for(hamlet, terms, day.visits.size, day.steps), terms.hours_per_day * 60)
  )
}

// The same loop, from another of its stops.
pub spec fn begun_at(order: [Size], start: Int) -> [Size] {
  require 0 <= start <= order.size

  order[start..] + order[..start]
}

pub fn Day.minutes(self, hamlet: Hamlet, terms: Terms) -> Int {
  claim result == minutes_for(hamlet, terms, @visits.size, @steps)
  claim if counts_every_leg(hamlet, self) {
    (result <= terms.hours_per_day * 60) == fits_in_a_day(hamlet, terms, @visits)
  }

  working_minutes(hamlet, terms, @visits.size, @steps)
}

fn working_minutes(hamlet: Hamlet, terms: Terms, visits: Int, steps: Int) -> Int {
  // Rounding never takes time off the walk.
  claim (result - visits * terms.minutes_per_dwelling) * terms.metres_per_minute
    >= steps * hamlet.metres_per_square

  claim result == minutes_for(hamlet, terms, visits, steps)
  claim (result <= terms.hours_per_day * 60)
    == (steps * hamlet.metres_per_square
      <= (terms.hours_per_day * 60 - visits * terms.minutes_per_dwelling) * terms.metres_per_minute)

  walking = (steps * hamlet.metres_per_square).ceil_div(terms.metres_per_minute)
  visits * terms.minutes_per_dwelling + walking
}

// Fills each day with the visits that leave time to walk back. A day has at least one visit,
// however long that makes it, and a large building may take the same worker more than one day.
pub fn schedule(hamlet: Hamlet, work: Work, terms: Terms, order: [Size]) -> List<Day> {
  require order.all(stop => not work.is_finished(hamlet, stop))
  claim are_full_days(hamlet, terms, result)
  claim visits_in(result) == visits_to(hamlet, work, order)
  claim result.sum(day => day.visits.size) == order.sum(stop => work.left_at(hamlet, stop))
  claim time_taken(hamlet, terms, result) == time_for(hamlet, work, terms, order)

  var days = List<Day>()
  for at, stop in order {
    invariant tally_of(hamlet, terms, days) == after_stops(hamlet, work, terms, order, at)
    invariant if at == 0 { days.size == 0 } else { ends_at(days, order[at - 1]) }
    invariant days.sum(day => day.visits.size)
      == order[..at].sum(done => work.left_at(hamlet, done))
    invariant visits_in(days) == visits_to(hamlet, work, order[..at])

    proof no_distance_to_itself(hamlet, stop)
    spec tally = tally_of(hamlet, terms, days)
    spec added = detour(hamlet, stop_before(order, at), stop)
    for visited in 0..work.left(hamlet, stop) {
      invariant tally_of(hamlet, terms, days)
        == after_visits(hamlet, terms, tally, added, round_trip(hamlet, stop), visited)
      invariant if visited > 0 {
        ends_at(days, stop)
      } else if at == 0 {
        days.size == 0
      } else {
        ends_at(days, order[at - 1])
      }

      invariant visits_in(days) == visits_to(hamlet, work, order[..at]) + repeated(stop, visited)
      invariant days.sum(day => day.visits.size)
        == order[..at].sum(done => work.left_at(hamlet, done)) + visited

      add_visit(hamlet, terms, edit days, stop)
    }
  }

  days
}

fn add_visit(hamlet: Hamlet, terms: Terms, edit days: List<Day>, stop: Size) {
  proved require are_full_days(hamlet, terms, days)
  claim are_full_days(hamlet, terms, days)
  claim visits_in(days) == visits_in(old days) + [stop]
  claim days.sum(day => day.visits.size) == (old days).sum(day => day.visits.size) + 1
  claim ends_at(days, stop)
  claim every before: Size {
    if (old days).size == 0 or ends_at(old days, before) {
      tally_of(hamlet, terms, days) == after_visit(
        hamlet,
        terms,
        tally_of(hamlet, terms, old days),
        detour(hamlet, before, stop),
        round_trip(hamlet, stop),
      )
    }
  }

  base = hamlet.base_place()
  if not days.is_empty() {
    edit today = days[days.size - 1]
    here = today.visits[today.visits.size - 1]
    steps =
      today.steps - hamlet.steps(here, base) + hamlet.steps(here, stop) + hamlet.steps(stop, base)
    if working_minutes(hamlet, terms, today.visits.size + 1, steps) <= terms.day_minutes() {
      today.visits.push(stop)
      today.steps = steps
      return
    }
  }

  days.push(Day { visits: [stop], steps: hamlet.steps(base, stop) + hamlet.steps(stop, base) })
}
