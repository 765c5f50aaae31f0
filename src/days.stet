// Divides a walking order into working days. Each day is a loop from the base and back.
import ./hamlet { Hamlet }
import ./terms { Terms }

// `visits` has a building once for each of its dwellings that's visited that day. `steps` counts
// the squares walked, including the way back.
pub data Day { visits: List<Size>, steps: Int }

// The distance from the base through each of these buildings in turn.
spec fn steps_out(hamlet: Hamlet, visits: [Size]) -> Int {
  last = visits.last() else return 0
  earlier = visits[..visits.size - 1]
  steps_out(hamlet, earlier) + hamlet.distance(earlier.last() else hamlet.buildings.size, last)
}

// Whether a day counts every leg of its walk, at its distance by paths.
pub spec fn counts_every_leg(hamlet: Hamlet, day: Day) -> Bool {
  day.visits.last() is some(last)
    and day.steps == steps_out(hamlet, day.visits) + hamlet.distance(last, hamlet.buildings.size)
}

pub fn Day.minutes(self, hamlet: Hamlet, terms: Terms) -> Int {
  working_minutes(hamlet, terms, @visits.size, @steps)
}

fn working_minutes(hamlet: Hamlet, terms: Terms, visits: Int, steps: Int) -> Int {
  // Rounding never takes time off the walk.
  claim (result - visits * terms.minutes_per_dwelling) * terms.metres_per_minute
    >= steps * hamlet.metres_per_square

  walking = (steps * hamlet.metres_per_square).ceil_div(terms.metres_per_minute)
  visits * terms.minutes_per_dwelling + walking
}

// Fills each day with the visits that leave time to walk back. A day has at least one visit,
// however long that makes it, and a large building may take the same worker more than one day.
pub fn schedule(hamlet: Hamlet, terms: Terms, order: [Size]) -> List<Day> {
  claim every day in result { counts_every_leg(hamlet, day) }
  claim result.sum(day => day.visits.size) == order.sum(stop => hamlet.buildings[stop].dwellings)

  var days = List<Day>()
  for at, stop in order {
    invariant days.sum(day => day.visits.size)
      == order[..at].sum(done => hamlet.buildings[done].dwellings)

    for visited in 0..hamlet.buildings[stop].dwellings {
      invariant every day in days { counts_every_leg(hamlet, day) }
      invariant days.sum(day => day.visits.size)
        == order[..at].sum(done => hamlet.buildings[done].dwellings) + visited

      add_visit(hamlet, terms, edit days, stop)
    }
  }

  days
}

fn add_visit(hamlet: Hamlet, terms: Terms, edit days: List<Day>, stop: Size) {
  proved require every day in days { counts_every_leg(hamlet, day) }
  claim every day in days { counts_every_leg(hamlet, day) }
  claim days.sum(day => day.visits.size) == (old days).sum(day => day.visits.size) + 1

  base = hamlet.base_place()
  if not days.is_empty() {
    edit today = days[days.size - 1]
    here = today.visits[today.visits.size - 1]
    steps =
      today.steps - hamlet.steps(here, base) + hamlet.steps(here, stop) + hamlet.steps(stop, base)
    if working_minutes(hamlet, terms, today.visits.size + 1, steps) <= terms.day_minutes() {
      today.visits.push(stop)
      today.steps = steps
      return
    }
  }

  days.push(Day { visits: [stop], steps: hamlet.steps(base, stop) + hamlet.steps(stop, base) })
}
