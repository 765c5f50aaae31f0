// Works out each worker's visiting list and estimate from the plan.
part proofs/lists

import ./days {
  Day, are_full_days, are_in_time, are_reached, begun_at, can_finish_in_time, counts_every_leg,
  fits_in_a_day, fits_in_last_day, full_days_are_in_time, minutes_for, minutes_from_each_stop,
  schedule, time_for, time_taken, time_to_next_morning, visits_in, visits_to, visits_follow_stops,
}
import ./hamlet { Hamlet }
import ./plan { Plan }
import ./route { walking_order }
import ./terms { Terms }
import ./work { Work }

pub table Warning | words: Str {
  late            | "late"
  no_path         | "no path"
  overtime        | "overtime"
}

// All that one worker has left to do.
pub data Round {
  stops: List<Size>,  // buildings in the order to visit them, ending with those that have no path
  days: List<Day>,  // for the stops that have a path
  load: Int,  // in minutes
  warnings: List<Warning>,  // all that apply, in the table's order. With none, it's on time.
}

// A finished building is in no round, and isn't among the `unassigned`.
pub data Lists { rounds: List<Round>, unassigned: List<Size> }

// Whether this is the round that `Round.of` makes of what's left of the worker's area.
pub spec fn is_round_of(hamlet: Hamlet, plan: Plan, worker: Size, round: Round) -> Bool {
  opaque

  area = plan.unfinished_of(hamlet, worker)
  Round.of(hamlet, plan.work, plan.terms, area) returns _
    and Round.of(hamlet, plan.work, plan.terms, area) == round
}

pub spec fn are_rounds_of(hamlet: Hamlet, plan: Plan, rounds: [Round]) -> Bool {
  rounds.size == plan.workers.size
    and every worker, round in rounds { is_round_of(hamlet, plan, worker, round) }
}

pub spec fn are_lists_of(hamlet: Hamlet, plan: Plan, lists: Lists) -> Bool {
  are_rounds_of(hamlet, plan, lists.rounds) and lists.unassigned == plan.unfinished_of(hamlet, none)
}

pub fn Lists.of(hamlet: Hamlet, plan: Plan) -> Lists {
  claim are_lists_of(hamlet, plan, result)

  // An unfinished building is on its owner's list once, and on no other. With no owner, it's
  // unassigned.
  claim every worker, round in result.rounds {
    every building: Size {
      round.stops.count_of(building)
        == if plan.is_left_to(hamlet, worker, building) { 1 } else { 0 }
    }
  }

  claim every building: Size {
    result.unassigned.count_of(building)
      == if plan.is_left_to(hamlet, none, building) { 1 } else { 0 }
  }

  // No building is forgotten or visited twice, and nobody is sent to one that's finished.
  claim every building in 0..plan.owners.size {
    result.rounds.sum(round => round.stops.count_of(building))
        + result.unassigned.count_of(building)
      == if plan.work.left_at(hamlet, building) > 0 { 1 } else { 0 }
  }

  var rounds = List<Round>()
  for next in 0..plan.workers.size {
    invariant rounds.size == next

    invariant every building in 0..plan.owners.size {
      rounds.sum(round => round.stops.count_of(building))
        == if plan.owners[building] is some(owner)
            and owner < next
            and plan.work.left_at(hamlet, building) > 0 {
              1
            } else {
              0
            }
    }

    rounds.push(Round.in_plan(hamlet, plan, next))
  }

  Lists { rounds, unassigned: plan.unfinished(hamlet, none) }
}

// Returns all the workers, in the order of their letters.
pub fn Lists.crew(self) -> List<Size> { List.filled_by(@rounds.size, worker => worker) }

// Returns the workers who have the heaviest load.
pub fn Lists.heaviest(self) -> List<Size> {
  claim every worker in result { @has_heaviest_load(worker) }

  most = @rounds.map(round => round.load).max()
  @crew().filter(worker => @rounds[worker].load == most)
}

pub spec fn Lists.has_heaviest_load(self, worker: Size) -> Bool {
  worker < @rounds.size and @rounds.all(round => round.load <= @rounds[worker].load)
}

pub fn Round.in_plan(hamlet: Hamlet, plan: Plan, worker: Size) -> Round {
  claim is_round_of(hamlet, plan, worker, result)
  claim every building: Size {
    result.stops.count_of(building) == if plan.is_left_to(hamlet, worker, building) { 1 } else { 0 }
  }

  Round.of(hamlet, plan.work, plan.terms, plan.unfinished(hamlet, worker))
}

// None of the buildings may be finished.
pub fn Round.of(hamlet: Hamlet, work: Work, terms: Terms, area: [Size]) -> Round {
  claim is_permutation(result.stops, area)
  claim are_full_days(hamlet, terms, result.days)

  // The days follow the list, with a visit to each dwelling that's left and has a path, and no
  // other.
  claim visits_in(result.days)
    == visits_to(hamlet, work, result.stops.filter(stop => hamlet.reaches(stop)))
  claim every building: Size {
    visits_in(result.days).count_of(building)
      == if hamlet.reaches(building) {
        area.count_of(building) * work.left_at(hamlet, building)
      } else {
        0
      }
  }

  // Nobody is told that they're on time whose visits and walking don't fit before the plane.
  claim if result.warnings.is_empty() {
    are_in_time(hamlet, terms, result.days)
      and every stop in area { hamlet.reaches(stop) }
      and result.days.sum(day => day.visits.size) == area.sum(stop => work.left_at(hamlet, stop))
  }

  // Nor is anybody told that they aren't, if there's any way to divide their list among the days.
  claim result.warnings.is_empty()
    == (are_reached(hamlet, area)
      and can_finish_in_time(hamlet, terms, visits_to(hamlet, work, result.stops)))

  // The load is the time until the last day ends, and then the visits that no path leads to.
  claim result.load
    == time_taken(hamlet, terms, result.days)
      + area.filter(stop => not hamlet.reaches(stop)).sum(stop => work.left_at(hamlet, stop))
        * terms.minutes_per_dwelling

  // It always leaves enough time for every dwelling and every metre.
  claim (result.load - area.sum(stop => work.left_at(hamlet, stop)) * terms.minutes_per_dwelling)
      * terms.metres_per_minute
    >= result.days.sum(day => day.steps) * hamlet.metres_per_square

  // Those that have a path come first. Begun at any of them, and walked in either direction, the
  // list wouldn't take a day less, and nobody is late who'd be in time that way.
  spec walked = result.stops.filter(stop => hamlet.reaches(stop))
  spec cut_off_time = result.load - time_for(hamlet, work, terms, walked)
  claim result.stops == walked + area.filter(stop => not hamlet.reaches(stop))
  claim time_taken(hamlet, terms, result.days) == time_for(hamlet, work, terms, walked)
  claim takes_fewest_days(hamlet, work, terms, walked, cut_off_time)
  claim if result.warnings.has(:late) {
    takes_over(hamlet, work, terms, walked, terms.time_allowed() - cut_off_time)
  }

  // A worker is late who needs more than the time before the plane, and not one who needs just
  // that.
  claim result.warnings.has(:late) == (result.load > terms.time_allowed())

  // Each of the other warnings is given just when it applies, whatever else does.
  claim result.warnings.has(:no_path) == not are_reached(hamlet, area)
  claim result.warnings.has(:overtime) == not all_fit(hamlet, terms, result.days)

  cut_off = area.filter(building => not hamlet.has_path_to(building))
  cut_off_minutes = work.left_in(hamlet, cut_off) * terms.minutes_per_dwelling
  shortest = walking_order(hamlet, area.filter(building => hamlet.has_path_to(building)))
  order = with_best_start(hamlet, work, terms, shortest, cut_off_minutes)
  prove cut_off == area.filter(stop => not hamlet.reaches(stop))
  proof parts_make_the_area(hamlet, work, area, order, cut_off)
  prove cut_off.is_empty() == are_reached(hamlet, area)
  days = schedule(hamlet, work, terms, order)
  proof visits_follow_stops(hamlet, work, order)
  proof full_days_are_in_time(hamlet, terms, days)
  load = minutes_until_done(hamlet, terms, days) + cut_off_minutes
  proof time_covers_the_work(hamlet, terms, days)
  proof load_tells_if_in_time(hamlet, terms, days)
  warnings = warnings_for(hamlet, terms, days, load, cut_off)
  Round { stops: order + cut_off, days, load, warnings }
}

// Whether a loop takes longer than this, from each of its stops and in both directions.
spec fn takes_over(hamlet: Hamlet, work: Work, terms: Terms, order: [Size], minutes: Int) -> Bool {
  opaque

  every start in 0..order.size {
    time_for(hamlet, work, terms, begun_at(order, start)) > minutes
      and time_for(hamlet, work, terms, begun_at(order.reversed(), start)) > minutes
  }
}

// Whether every way round a loop runs into the day that this one ends on, with `extra` minutes
// more.
spec fn takes_fewest_days(
  hamlet: Hamlet,
  work: Work,
  terms: Terms,
  order: [Size],
  extra: Int,
) -> Bool {
  opaque

  takes_over(
    hamlet,
    work,
    terms,
    order,
    last_morning(terms, time_for(hamlet, work, terms, order) + extra) - extra,
  )
}

// Whether a loop takes no longer than this, unless every way round it does.
spec fn fits_if_any_way_does(
  hamlet: Hamlet,
  work: Work,
  terms: Terms,
  order: [Size],
  minutes: Int,
) -> Bool {
  time_for(hamlet, work, terms, order) <= minutes or takes_over(hamlet, work, terms, order, minutes)
}

// When the last of the whole days begins, for a load of so many minutes.
spec fn last_morning(terms: Terms, load: Int) -> Int {
  (load - 1).floor_div(terms.hours_per_day * 60) * terms.hours_per_day * 60
}

// Where the days end depends on where a loop begins. This returns the quickest way round it, if
// that saves a whole day or catches the plane once the `extra` minutes are added, and otherwise
// leaves it as it is.
fn with_best_start(
  hamlet: Hamlet,
  work: Work,
  terms: Terms,
  order: [Size],
  extra: Int,
) -> List<Size> {
  spec time_left = terms.time_allowed() - extra
  claim is_permutation(result, order)
  claim takes_fewest_days(hamlet, work, terms, result, extra)
  claim fits_if_any_way_does(hamlet, work, terms, result, time_left)

  // Unless the last day is short, only a whole day is reason to change it.
  claim if takes_fewest_days(hamlet, work, terms, order, extra)
      and (terms.short_day_hours is none
        or fits_if_any_way_does(hamlet, work, terms, order, time_left)) {
    result == order
  }

  backward = order.reversed()
  minutes = minutes_from_each_stop(hamlet, work, terms, order)
    + minutes_from_each_stop(hamlet, work, terms, backward)
  best = minutes.find_min_by(each => each) else return []
  proof least_is_quickest(hamlet, work, terms, order, minutes, best)
  proof quickest_takes_fewest_days(hamlet, work, terms, order, extra, minutes[best])
  proof late_from_every_stop(hamlet, work, terms, order, extra)
  (least, usual) = (minutes[best] + extra, minutes[0] + extra)
  saves_a_day = terms.whole_days(least) != terms.whole_days(usual)
  catches_the_plane = least <= terms.minutes_before_plane() < usual
  if not saves_a_day and not catches_the_plane { return order }

  prove if saves_a_day { not takes_fewest_days(hamlet, work, terms, order, extra) }
  (way, start) = if best < order.size { (order, best) } else { (backward[..], best - order.size) }
  prove minutes[best] == time_for(hamlet, work, terms, begun_at(way, start))
  proof same_ways_round(hamlet, work, terms, order, way, start, minutes[best] - 1)
  proof quickest_takes_fewest_days(hamlet, work, terms, begun_at(way, start), extra, minutes[best])
  way[start..] + way[..start]
}

spec fn all_fit(hamlet: Hamlet, terms: Terms, days: [Day]) -> Bool {
  every day in days { fits_in_a_day(hamlet, terms, day.visits) }
}

fn warnings_for(
  hamlet: Hamlet,
  terms: Terms,
  days: [Day],
  load: Int,
  cut_off: [Size],
) -> List<Warning> {
  proved require every day in days { counts_every_leg(hamlet, day) }
  claim result.has(:late) == (load > terms.time_allowed())
  claim result.has(:no_path) == (cut_off.size > 0)
  claim result.has(:overtime) == not all_fit(hamlet, terms, days)
  claim result.is_empty()
    == (load <= terms.time_allowed() and cut_off.size == 0 and all_fit(hamlet, terms, days))

  var warnings = List<Warning>()
  if load > terms.minutes_before_plane() { warnings.push(:late) }
  if not cut_off.is_empty() { warnings.push(:no_path) }
  if days.any(day => day.minutes(hamlet, terms) > terms.day_minutes()) { warnings.push(:overtime) }
  warnings
}

fn minutes_until_done(hamlet: Hamlet, terms: Terms, days: [Day]) -> Int {
  claim result == time_taken(hamlet, terms, days)

  last = days.last() else return 0
  earlier = days[..days.size - 1].sum(day => max(day.minutes(hamlet, terms), terms.day_minutes()))
  earlier + last.minutes(hamlet, terms)
}

// Returns the words for each warning, or else just "on time".
pub fn Round.verdict(self) -> List<Str> {
  if @warnings.is_empty() { ["on time"] } else { @warnings.map(warning => warning.words) }
}

pub fn Round.metres(self, hamlet: Hamlet) -> Int {
  @days.sum(day => day.steps) * hamlet.metres_per_square
}
