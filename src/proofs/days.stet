// Why filling each day in turn finishes in time whenever any other division of the visits would.
part of days

pub proof fn full_days_are_in_time(hamlet: Hamlet, terms: Terms, days: [Day]) {
  require are_full_days(hamlet, terms, days), are_reached(hamlet, visits_in(days))
  claim can_finish_in_time(hamlet, terms, visits_in(days)) == are_in_time(hamlet, terms, days)

  visits = visits_in(days)
  full_days_are_best(hamlet, terms, days, terms.days)
  if are_in_time(hamlet, terms, days) {
    if days.size < terms.days {
      prove visits[..visits.size] == visits
        and fits_in_last_day(hamlet, terms, visits[visits.size..])
    } else {
      earlier = days[..days.size - 1]
      fitting_days_finish(hamlet, terms, earlier, terms.days - 1)
      cut = visits_in(earlier).size
      prove visits[..cut] == visits_in(earlier) and visits[cut..] == days[days.size - 1].visits
    }
  } else {
    prove every cut in 0..=visits.size {
      if can_finish(hamlet, terms, visits[..cut], terms.days - 1) {
        not fits_in_last_day(hamlet, terms, visits[cut..])
      }
    } by {
      if fits_in_last_day(hamlet, terms, visits[cut..]) {
        least_is_left_for_last(hamlet, terms, days, cut)
      }
    }
  }
}

// Any other division leaves at least as much for the last day as full days do.
proof fn least_is_left_for_last(hamlet: Hamlet, terms: Terms, days: [Day], cut: Int) {
  spec visits = visits_in(days)

  require are_full_days(hamlet, terms, days), are_reached(hamlet, visits), 0 <= cut <= visits.size
  require can_finish(hamlet, terms, visits[..cut], terms.days - 1)
  require fits_in_last_day(hamlet, terms, visits[cut..])

  claim are_in_time(hamlet, terms, days)

  if cut == visits.size {
    full_days_are_best(hamlet, terms, days, terms.days - 1)
  } else {
    prove can_finish(hamlet, terms, visits, terms.days)
    if days.size == terms.days {
      last = days.size - 1
      start = start_of(days, last)
      if start < cut {
        none_is_ahead(hamlet, terms, days, last, cut, terms.days - 1)
      }

      // So our last day is a part of its last day.
      prove visits[cut..][start - cut..visits.size - cut] == days[last].visits
      part_is_no_longer(hamlet, visits[cut..], start - cut, visits.size - cut)
    }
  }
}

proof fn full_days_are_best(hamlet: Hamlet, terms: Terms, days: [Day], allowed: Int) {
  require allowed >= 0, are_full_days(hamlet, terms, days), are_reached(hamlet, visits_in(days))
  claim can_finish(hamlet, terms, visits_in(days), allowed)
    == (days.size <= allowed and every day in days { fits_in_a_day(hamlet, terms, day.visits) })

  visits = visits_in(days)
  if can_finish(hamlet, terms, visits, allowed) {
    if days.size > 0 {
      none_is_ahead(hamlet, terms, days, days.size - 1, visits.size, allowed)
    }

    prove every at, day in days { fits_in_a_day(hamlet, terms, day.visits) } by {
      lies_at(days, at)
      each_fits_alone(hamlet, terms, visits, allowed, start_of(days, at))
    }
  } else if days.size <= allowed
      and every day in days { fits_in_a_day(hamlet, terms, day.visits) } {
    fitting_days_finish(hamlet, terms, days, allowed)
  }
}

pub spec fn are_reached(hamlet: Hamlet, stops: [Size]) -> Bool {
  every stop in stops { hamlet.reaches(stop) }
}

// How many visits come before a day.
spec fn start_of(days: [Day], at: Int) -> Int {
  require 0 <= at <= days.size

  visits_in(days[..at]).size
}

proof fn lies_at(days: [Day], at: Int) {
  require 0 <= at < days.size
  claim start_of(days, at + 1) == start_of(days, at) + days[at].visits.size
  claim start_of(days, at + 1) <= visits_in(days).size
  claim visits_in(days)[start_of(days, at)..start_of(days, at + 1)] == days[at].visits
  decreases days.size

  if at < days.size - 1 { lies_at(days[..days.size - 1], at) }
}

proof fn fitting_days_finish(hamlet: Hamlet, terms: Terms, days: [Day], allowed: Int) {
  require days.size <= allowed
  require every day in days {
    day.visits.size > 0 and fits_in_a_day(hamlet, terms, day.visits)
  }

  claim can_finish(hamlet, terms, visits_in(days), allowed)
  decreases days.size

  if days.last() is some(last) {
    earlier = days[..days.size - 1]
    fitting_days_finish(hamlet, terms, earlier, allowed - 1)
    cut = visits_in(earlier).size
    prove visits_in(days)[..cut] == visits_in(earlier) and visits_in(days)[cut..] == last.visits
  }
}

// No division gets to the first visit of one of these days sooner.
proof fn none_is_ahead(
  hamlet: Hamlet,
  terms: Terms,
  days: [Day],
  at: Int,
  done: Int,
  allowed: Int,
) {
  require are_full_days(hamlet, terms, days), are_reached(hamlet, visits_in(days))
  require 0 <= at < days.size, start_of(days, at) < done <= visits_in(days).size
  require can_finish(hamlet, terms, visits_in(days)[..done], allowed)
  claim allowed > at
  decreases at

  if at > 0 {
    visits = visits_in(days)[..done]
    (start, end) = (start_of(days, at - 1), start_of(days, at))
    lies_at(days, at - 1)
    lies_at(days, at)

    // The day before ended because it had no time for this one's first visit.
    prove not fits_in_a_day(hamlet, terms, visits[start..end + 1])
    prove every cut in 0..visits.size {
      if can_finish(hamlet, terms, visits[..cut], allowed - 1)
          and fits_in_a_day(hamlet, terms, visits[cut..]) {
        allowed > at
      }
    } by {
      if cut <= start {
        // Its last day would hold one of ours, and the visit that ours had no time for.
        part_fits(hamlet, terms, visits[cut..], start - cut, end + 1 - cut)
      } else {
        none_is_ahead(hamlet, terms, days, at - 1, cut, allowed - 1)
      }
    }
  }
}

proof fn each_fits_alone(hamlet: Hamlet, terms: Terms, visits: [Size], allowed: Int, at: Int) {
  require are_reached(hamlet, visits),
    can_finish(hamlet, terms, visits, allowed),
    0 <= at < visits.size
  claim fits_in_a_day(hamlet, terms, visits[at..at + 1])
  decreases visits.size

  prove every cut in 0..visits.size {
    if can_finish(hamlet, terms, visits[..cut], allowed - 1)
        and fits_in_a_day(hamlet, terms, visits[cut..]) {
      fits_in_a_day(hamlet, terms, visits[at..at + 1])
    }
  } by {
    if cut <= at {
      part_fits(hamlet, terms, visits[cut..], at - cut, at + 1 - cut)
    } else {
      each_fits_alone(hamlet, terms, visits[..cut], allowed - 1, at)
    }
  }
}

// Any stretch of a day that fits would fit by itself.
proof fn part_fits(hamlet: Hamlet, terms: Terms, visits: [Size], from: Int, to: Int) {
  require are_reached(hamlet, visits),
    fits_in_a_day(hamlet, terms, visits),
    0 <= from < to <= visits.size
  claim fits_in_a_day(hamlet, terms, visits[from..to])

  part_is_no_longer(hamlet, visits, from, to)
}

proof fn part_is_no_longer(hamlet: Hamlet, visits: [Size], from: Int, to: Int) {
  require are_reached(hamlet, visits), 0 <= from < to <= visits.size
  claim loop_steps(hamlet, visits[from..to]) <= loop_steps(hamlet, visits)
  decreases visits.size

  last = visits.size - 1
  if to <= last {
    part_is_no_longer(hamlet, visits[..last], from, to)
    no_detour_is_shorter(hamlet, visits[last - 1], visits[last], hamlet.buildings.size)
  } else {
    later_start_is_no_longer(hamlet, visits, from)
  }
}

proof fn later_start_is_no_longer(hamlet: Hamlet, visits: [Size], from: Int) {
  require are_reached(hamlet, visits), 0 <= from < visits.size
  claim steps_out(hamlet, visits[from..]) <= steps_out(hamlet, visits)
  decreases visits.size

  last = visits.size - 1
  if from < last {
    later_start_is_no_longer(hamlet, visits[..last], from)
  } else if last > 0 {
    later_start_is_no_longer(hamlet, visits[..last], last - 1)
    no_detour_is_shorter(hamlet, hamlet.buildings.size, visits[last - 1], visits[last])
  }
}

pub proof fn visits_follow_stops(hamlet: Hamlet, work: Work, stops: [Size]) {
  claim every visit in visits_to(hamlet, work, stops) { stops.has(visit) }
  claim every building: Size {
    visits_to(hamlet, work, stops).count_of(building)
      == stops.count_of(building) * work.left_at(hamlet, building)
  }

  decreases stops.size

  if stops.last() is some(last) { visits_follow_stops(hamlet, work, stops[..stops.size - 1]) }
}
