import ./helpers { drawn, nothing_done, plainly_left, seeded_drawing, seeded_work }

const street = """
  .....2....3
  @##########
  """

fn summary(hamlet: Hamlet, terms: Terms, order: [Size]) -> List<(List<Size>, Int)> {
  schedule(hamlet, nothing_done(hamlet), terms, order)
    .map(day => (copy day.visits, day.minutes(hamlet, terms)))
}

test "a day is its visits, and the walk out and back" {
  expect summary(drawn(street), Terms {}, [0, 1]) == [([0, 0, 1, 1, 1], 5 * 20 + 20)]
  expect summary(drawn(street), Terms {}, []) == []
}

test "a day may be exactly full, and the next begins from the base again" {
  expect summary(drawn(street), Terms { hours_per_day: 2 }, [0, 1]).size == 1
  expect summary(drawn(street), Terms { hours_per_day: 2, minutes_per_dwelling: 21 }, [0, 1])
    == [([0, 0, 1, 1], 4 * 21 + 20), ([1], 21 + 20)]
}

test "a visit that no day has time for gets a long day of its own" {
  expect summary(drawn(street), Terms { hours_per_day: 1, metres_per_minute: 3 }, [0])
    == [([0], 20 + 167), ([0], 20 + 167)]
}

// Whether a day of these visits ends in time, worked out from scratch and without rounding.
fn fits(hamlet: Hamlet, terms: Terms, visits: [Size]) -> Bool {
  var here = hamlet.base_place(), metres = 0
  for next in copy visits + [hamlet.base_place()] {
    metres += hamlet.steps(here, next) * hamlet.metres_per_square
    here = next
  }

  spare_minutes = terms.hours_per_day * 60 - visits.size * terms.minutes_per_dwelling
  metres <= spare_minutes * terms.metres_per_minute
}

test "the days visit each dwelling that's left in order, and are as full as they can be" (
  seed: u16,
  terms: Terms,
) {
  hamlet = drawn(seeded_drawing(seed))
  work = seeded_work(hamlet, seed)
  var order = List<Size>(), dwellings = List<Size>()
  for index in 0..hamlet.buildings.size {
    left = plainly_left(hamlet, work, index)
    if left == 0 or not hamlet.has_path_to(index) { continue }
    order.push(index)
    dwellings.grow_by(left, index)
  }

  days = schedule(hamlet, work, terms, order)
  expect days.flat_map(day => copy day.visits) == dwellings
  for number, day in days {
    expect fits(hamlet, terms, day.visits) or day.visits.size == 1
    expect fits(hamlet, terms, day.visits) == (day.minutes(hamlet, terms) <= terms.day_minutes())
    if days.get(number + 1) is some(next) {
      expect not fits(hamlet, terms, day.visits + [next.visits[0]])
    }
  }
}

test "the quick figure for each start is when its scheduled days end" (
  seed: u16,
  terms: Terms,
  has_short_visits: Bool,
) {
  hamlet = drawn(seeded_drawing(seed).replace("2", "9"))
  minutes = if has_short_visits { 1 + seed % 40 } else { terms.minutes_per_dwelling }
  used = Terms { ..terms, minutes_per_dwelling: minutes }
  all: List<Size> = List.filled_by(hamlet.buildings.size, building => building)
  work = seeded_work(hamlet, seed)
  order =
    all.filter(building => hamlet.has_path_to(building) and not work.is_finished(hamlet, building))
  expected = List.filled_by(order.size, start => {
    var morning = 0, evening = 0
    for day in schedule(hamlet, work, used, order[start..] + order[..start]) {
      evening = morning + day.minutes(hamlet, used)
      morning = max(evening, morning + used.day_minutes())
    }

    evening
  })

  expect minutes_from_each_stop(hamlet, work, used, order) == expected
}
