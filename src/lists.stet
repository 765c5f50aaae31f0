// Works out each worker's visiting list and estimate from the plan.
import ./days { Day, counts_every_leg, fits_in_a_day, schedule }
import ./hamlet { Hamlet }
import ./plan { Plan }
import ./route { walking_order }
import ./terms { Terms }

pub table Verdict | words: Str {
  on_time         | "on time"
  late            | "late"
  long_day        | "overtime"
  no_path         | "no path"
}

// All that one worker has to do.
pub data Round {
  stops: List<Size>,  // buildings in the order to visit them, ending with those that have no path
  days: List<Day>,    // for the stops that have a path
  load: Int,          // in minutes
  verdict: Verdict,
}

pub data Lists { rounds: List<Round>, unassigned: List<Size> }

pub fn Lists.of(hamlet: Hamlet, plan: Plan) -> Lists {
  claim result.rounds.size == plan.workers.size

  // A building is on its owner's list once, and on no other. With no owner, it's unassigned.
  claim every worker, round in result.rounds {
    every building: Size {
      round.stops.count_of(building) == if plan.is_owner(worker, building) { 1 } else { 0 }
    }
  }

  claim every building: Size {
    result.unassigned.count_of(building) == if plan.is_owner(none, building) { 1 } else { 0 }
  }

  // No building is forgotten or visited twice.
  claim every building in 0..plan.owners.size {
    result.rounds.sum(round => round.stops.count_of(building))
        + result.unassigned.count_of(building)
      == 1
  }

  var rounds = List<Round>()
  for next in 0..plan.workers.size {
    invariant rounds.size == next

    invariant every building in 0..plan.owners.size {
      rounds.sum(round => round.stops.count_of(building))
        == if plan.owners[building] is some(owner) and owner < next { 1 } else { 0 }
    }

    rounds.push(Round.of(hamlet, plan.terms, plan.area(next)))
  }

  Lists { rounds, unassigned: plan.area(none) }
}

pub fn Round.of(hamlet: Hamlet, terms: Terms, area: [Size]) -> Round {
  claim is_permutation(result.stops, area)
  claim every day in result.days { counts_every_leg(hamlet, day) }

  // Nobody is told that they're on time whose visits and walking don't fit before the plane.
  claim if result.verdict is :on_time {
    result.days.size <= terms.days
      and every stop in area { hamlet.places[stop] is not none }
      and every day in result.days { fits_in_a_day(hamlet, terms, day.visits) }
      and result.days.sum(day => day.visits.size)
        == area.sum(stop => hamlet.buildings[stop].dwellings)
  }

  cut_off = area.filter(building => not hamlet.has_path_to(building))
  order = walking_order(hamlet, area.filter(building => hamlet.has_path_to(building)))
  days = schedule(hamlet, terms, order)
  load = minutes_until_done(hamlet, terms, days)
    + hamlet.dwellings_in(cut_off) * terms.minutes_per_dwelling
  verdict: Verdict = if days.size > terms.days or load > terms.days * terms.day_minutes() {
    :late
  } else if not cut_off.is_empty() {
    :no_path
  } else if days.any(day => day.minutes(hamlet, terms) > terms.day_minutes()) {
    :long_day
  } else {
    :on_time
  }

  Round { stops: order + cut_off, days, load, verdict }
}

// What's left over at the end of a day is lost, so each but the last counts in full.
fn minutes_until_done(hamlet: Hamlet, terms: Terms, days: [Day]) -> Int {
  last = days.last() else return 0
  earlier = days[..days.size - 1].sum(day => max(day.minutes(hamlet, terms), terms.day_minutes()))
  earlier + last.minutes(hamlet, terms)
}

pub fn Round.metres(self, hamlet: Hamlet) -> Int {
  @days.sum(day => day.steps) * hamlet.metres_per_square
}
