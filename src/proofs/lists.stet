// Why a round's stops and load are what its claims say.
part of lists

proof fn parts_make_the_area(hamlet: Hamlet, area: [Size], order: [Size], cut_off: [Size]) {
  require is_permutation(order + cut_off, area)
  require are_reached(hamlet, order), every stop in cut_off { not hamlet.reaches(stop) }
  claim (order + cut_off).filter(stop => hamlet.reaches(stop)) == order
  claim area.sum(stop => hamlet.dwellings_at(stop))
    == order.sum(stop => hamlet.dwellings_at(stop)) + cut_off.sum(stop => hamlet.dwellings_at(stop))

  prove order.filter(stop => hamlet.reaches(stop)) == order
  prove cut_off.filter(stop => hamlet.reaches(stop)).size == 0

  permutation_sum(order + cut_off, area, stop => hamlet.dwellings_at(stop))
}

proof fn time_covers_the_work(hamlet: Hamlet, terms: Terms, days: [Day]) {
  require every day in days { counts_every_leg(hamlet, day) }
  claim (
    time_taken(hamlet, terms, days) - days.sum(day => day.visits.size) * terms.minutes_per_dwelling
  ) * terms.metres_per_minute >= days.sum(day => day.steps) * hamlet.metres_per_square
  claim time_taken(hamlet, terms, days) > (days.size - 1) * terms.hours_per_day * 60
  claim time_taken(hamlet, terms, days) <= time_to_next_morning(hamlet, terms, days)
  claim time_to_next_morning(hamlet, terms, days) >= days.size * terms.hours_per_day * 60
  decreases days.size

  if days.last() is some(last) {
    time_covers_the_work(hamlet, terms, days[..days.size - 1])
    minutes = minutes_for(hamlet, terms, last.visits.size, last.steps)
    prove (minutes - last.visits.size * terms.minutes_per_dwelling) * terms.metres_per_minute
      >= last.steps * hamlet.metres_per_square
    prove last.steps >= 0 and minutes > 0
  }
}

proof fn fitting_days_take_no_longer(hamlet: Hamlet, terms: Terms, days: [Day]) {
  require every day in days { counts_every_leg(hamlet, day) }
  claim if all_fit(hamlet, terms, days) {
    time_to_next_morning(hamlet, terms, days) == days.size * terms.hours_per_day * 60
  }

  decreases days.size

  if days.last() is some(last) and all_fit(hamlet, terms, days) {
    fitting_days_take_no_longer(hamlet, terms, days[..days.size - 1])
    prove minutes_for(hamlet, terms, last.visits.size, last.steps) <= terms.hours_per_day * 60
  }
}

// A worker's round depends only on their own buildings and the terms.
pub proof fn round_stays(hamlet: Hamlet, before: Plan, after: Plan, worker: Size, round: Round) {
  require after.terms == before.terms, after.owners.size == before.owners.size
  require every building in 0..before.owners.size {
    after.is_owner(worker, building) == before.is_owner(worker, building)
  }

  claim is_round_of(hamlet, after, worker, round) == is_round_of(hamlet, before, worker, round)

  area_stays(before, after, worker, before.owners.size)
}

proof fn area_stays(before: Plan, after: Plan, worker: Size, end: Size) {
  require every building in 0..end {
    after.is_owner(worker, building) == before.is_owner(worker, building)
  }

  claim after.area_up_to(worker, end) == before.area_up_to(worker, end)
  decreases end

  if end > 0 { area_stays(before, after, worker, end - 1) }
}

pub proof fn has_one_round(hamlet: Hamlet, plan: Plan, worker: Size, round: Round, other: Round) {
  require is_round_of(hamlet, plan, worker, round), is_round_of(hamlet, plan, worker, other)
  claim round == other
}
