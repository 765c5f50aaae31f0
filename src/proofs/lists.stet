// Why a round's stops and load are what its claims say.
part of lists

proof fn parts_make_the_area(hamlet: Hamlet, area: [Size], order: [Size], cut_off: [Size]) {
  require is_permutation(order + cut_off, area)
  require are_reached(hamlet, order), every stop in cut_off { not hamlet.reaches(stop) }
  claim (order + cut_off).filter(stop => hamlet.reaches(stop)) == order
  claim area.sum(stop => hamlet.dwellings_at(stop))
    == order.sum(stop => hamlet.dwellings_at(stop)) + cut_off.sum(stop => hamlet.dwellings_at(stop))

  prove order.filter(stop => hamlet.reaches(stop)) == order
}

proof fn time_covers_the_work(hamlet: Hamlet, terms: Terms, days: [Day]) {
  require every day in days { counts_every_leg(hamlet, day) }
  claim (
    time_taken(hamlet, terms, days) - days.sum(day => day.visits.size) * terms.minutes_per_dwelling
  ) * terms.metres_per_minute >= days.sum(day => day.steps) * hamlet.metres_per_square
  claim time_taken(hamlet, terms, days) > (days.size - 1) * terms.hours_per_day * 60
  claim time_taken(hamlet, terms, days) <= time_to_next_morning(hamlet, terms, days)
  claim time_to_next_morning(hamlet, terms, days) >= days.size * terms.hours_per_day * 60
  decreases days.size

  if days.last() is some(last) { time_covers_the_work(hamlet, terms, days[..days.size - 1]) }
}

proof fn fitting_days_take_no_longer(hamlet: Hamlet, terms: Terms, days: [Day]) {
  require every day in days { counts_every_leg(hamlet, day) }
  claim if all_fit(hamlet, terms, days) {
    time_to_next_morning(hamlet, terms, days) == days.size * terms.hours_per_day * 60
  }

  decreases days.size

  if days.last() is some(last) and all_fit(hamlet, terms, days) {
    fitting_days_take_no_longer(hamlet, terms, days[..days.size - 1])
    prove minutes_for(hamlet, terms, last.visits.size, last.steps) <= terms.hours_per_day * 60
  }
}
