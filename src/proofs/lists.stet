// Why a round's stops and load are what its claims say.
part of lists

proof fn parts_make_the_area(
  hamlet: Hamlet,
  work: Work,
  area: [Size],
  order: [Size],
  cut_off: [Size],
) {
  require is_permutation(order + cut_off, area)
  require are_reached(hamlet, order), every stop in cut_off { not hamlet.reaches(stop) }
  claim (order + cut_off).filter(stop => hamlet.reaches(stop)) == order
  claim area.sum(stop => work.left_at(hamlet, stop))
    == order.sum(stop => work.left_at(hamlet, stop))
      + cut_off.sum(stop => work.left_at(hamlet, stop))

  prove order.filter(stop => hamlet.reaches(stop)) == order
}

proof fn time_covers_the_work(hamlet: Hamlet, terms: Terms, days: [Day]) {
  require every day in days { counts_every_leg(hamlet, day) }
  claim (
    time_taken(hamlet, terms, days) - days.sum(day => day.visits.size) * terms.minutes_per_dwelling
  ) * terms.metres_per_minute >= days.sum(day => day.steps) * hamlet.metres_per_square
  claim time_taken(hamlet, terms, days) > (days.size - 1) * terms.hours_per_day * 60
  claim time_taken(hamlet, terms, days) <= time_to_next_morning(hamlet, terms, days)
  claim time_to_next_morning(hamlet, terms, days) >= days.size * terms.hours_per_day * 60
  decreases days.size

  if days.last() is some(last) { time_covers_the_work(hamlet, terms, days[..days.size - 1]) }
}

proof fn fitting_days_take_no_longer(hamlet: Hamlet, terms: Terms, days: [Day]) {
  require every day in days { counts_every_leg(hamlet, day) }
  claim if all_fit(hamlet, terms, days) {
    time_to_next_morning(hamlet, terms, days) == days.size * terms.hours_per_day * 60
  }

  decreases days.size

  if days.last() is some(last) and all_fit(hamlet, terms, days) {
    fitting_days_take_no_longer(hamlet, terms, days[..days.size - 1])
    prove minutes_for(hamlet, terms, last.visits.size, last.steps) <= terms.hours_per_day * 60
  }
}

proof fn load_tells_if_in_time(hamlet: Hamlet, terms: Terms, days: [Day]) {
  spec load = time_taken(hamlet, terms, days)

  require every day in days { counts_every_leg(hamlet, day) }

  claim if days.size > terms.days { load > terms.time_allowed() }
  claim are_in_time(hamlet, terms, days)
    == (all_fit(hamlet, terms, days) and load <= terms.time_allowed())

  fitting_days_take_no_longer(hamlet, terms, days)
  if days.last() is some(last) and all_fit(hamlet, terms, days) {
    rounding_keeps_the_fit(hamlet, terms, last)
  }
}

proof fn rounding_keeps_the_fit(hamlet: Hamlet, terms: Terms, day: Day) {
  spec minutes = minutes_for(hamlet, terms, day.visits.size, day.steps)

  require counts_every_leg(hamlet, day)

  claim fits_in_a_day(hamlet, terms, day.visits) == (minutes <= terms.hours_per_day * 60)
  claim fits_in_last_day(hamlet, terms, day.visits)
    == (minutes <= (terms.short_day_hours else terms.hours_per_day) * 60)
}

// `minutes` has the time from each stop going forward, and then from each going backward.
proof fn least_is_quickest(
  hamlet: Hamlet,
  work: Work,
  terms: Terms,
  order: [Size],
  minutes: [Int],
  best: Size,
) {
  require minutes.size == 2 * order.size, best < minutes.size
  require every each in minutes { minutes[best] <= each }
  require every start in 0..order.size {
    minutes[start] == time_for(hamlet, work, terms, begun_at(order, start))
      and minutes[order.size + start]
        == time_for(hamlet, work, terms, begun_at(order.reversed(), start))
  }

  claim takes_over(hamlet, work, terms, order, minutes[best] - 1)
  claim not takes_over(hamlet, work, terms, order, minutes[best])
  claim minutes[0] == time_for(hamlet, work, terms, order)
}

proof fn quickest_takes_fewest_days(
  hamlet: Hamlet,
  work: Work,
  terms: Terms,
  order: [Size],
  extra: Int,
  least: Int,
) {
  spec day = terms.hours_per_day * 60
  spec time = time_for(hamlet, work, terms, order)

  require takes_over(hamlet, work, terms, order, least - 1), least <= time

  claim if (least + extra).ceil_div(day) == (time + extra).ceil_div(day) {
    takes_fewest_days(hamlet, work, terms, order, extra)
  } else {
    takes_over(hamlet, work, terms, order, least)
      or not takes_fewest_days(hamlet, work, terms, order, extra)
  }

  last_mornings_compare(terms, least + extra, time + extra)
}

proof fn last_mornings_compare(terms: Terms, less: Int, more: Int) {
  spec day = terms.hours_per_day * 60

  require less <= more

  claim (less.ceil_div(day) == more.ceil_div(day)) == (last_morning(terms, more) < less)
}

// A loop that's begun elsewhere, or walked backward, has the same ways round it.
proof fn same_ways_round(
  hamlet: Hamlet,
  work: Work,
  terms: Terms,
  order: [Size],
  way: [Size],
  start: Int,
  minutes: Int,
) {
  require way == order or way == order.reversed(), 0 <= start < order.size
  require takes_over(hamlet, work, terms, order, minutes)
  claim takes_over(hamlet, work, terms, begun_at(way, start), minutes)

  prove order.reversed().reversed() == order
  prove every next in 0..order.size {
    begun_at(begun_at(way, start), next) == begun_at(way, wrapped(start + next, order.size))
      and begun_at(begun_at(way, start).reversed(), next)
        == begun_at(way.reversed(), wrapped(order.size - start + next, order.size))
  }
}

spec fn wrapped(at: Int, size: Int) -> Int {
  if at < size { at } else { at - size }
}

// If every day is full, the plane comes between two of them.
proof fn late_from_every_stop(hamlet: Hamlet, work: Work, terms: Terms, order: [Size], extra: Int) {
  spec allowed = terms.days * terms.hours_per_day * 60
  spec load = time_for(hamlet, work, terms, order) + extra

  claim if load > allowed and takes_fewest_days(hamlet, work, terms, order, extra) {
    takes_over(hamlet, work, terms, order, allowed - extra)
  }

  // A late list's last day begins after the plane has gone.
  prove if load > allowed { last_morning(terms, load) >= allowed }
}
