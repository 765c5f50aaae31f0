import random
import ./helpers {
  drawn, nothing_done, painted, plainly_left, seeded_drawing, seeded_work, with_done,
}

const shore = """
  .....2....3~1
  @##########~~
  """

fn estimate(terms: Terms, area: [Size]) -> (Int, Text) {
  round = Round.of(drawn(shore), Work.new(3), terms, area)
  (round.load, round.verdict().join(", "))
}

test "each building is on its owner's list, or is unassigned" {
  lists = Lists.of(drawn(shore), painted("B.B"))
  expect lists.rounds.map(round => copy round.stops) == [[], [0, 2]] and lists.unassigned == [1]
}

test "a round goes by the dwellings left, and a finished building is no stop" {
  lists = Lists.of(drawn(shore), with_done(painted(each("AAA", "A..")), [1, 3, 1]))
  round = lists.rounds[0]
  expect round.stops == [0] and lists.unassigned == []
  expect (round.load, round.verdict().join(", ")) == (20 + 10, "on time")
}

test "a load that exactly fills the days is on time, and a little more isn't" {
  terms = Terms { days: 1, hours_per_day: 2 }
  expect estimate(terms, [0, 1]) == (120, "on time")
  expect estimate(Terms { ..terms, metres_per_minute: 49 }, [0, 1]) == (120 + 20 + 21, "late")
  expect estimate(terms, []) == (0, "on time")
}

test "a load that exactly fills a short last day is on time, and is still counted in full days" {
  terms = Terms { days: 2, hours_per_day: 2, short_day_hours: 1, minutes_per_dwelling: 40 }
  expect estimate(terms, [1]) == (120 + 40 + 20, "on time")
  expect estimate(Terms { ..terms, minutes_per_dwelling: 41 }, [1]) == (120 + 41 + 20, "late")
  expect estimate(Terms { ..terms, minutes_per_dwelling: 41, days: 3 }, [1]).1 == "on time"
  expect estimate(Terms { ..terms, days: 1 }, []) == (0, "on time")
}

test "a building with no path comes last, and its area is never on time" {
  round = Round.of(drawn(shore), Work.new(3), Terms {}, [2, 1])
  expect round.stops == [1, 2] and round.metres(drawn(shore)) == 1000
  expect (round.load, round.verdict().join(", ")) == (4 * 20 + 20, "no path")
  expect estimate(Terms { days: 1, hours_per_day: 1, minutes_per_dwelling: 61 }, [2])
    == (61, "late, no path")
}

test "a day that's too long is overtime, even with days to spare" {
  expect estimate(Terms { days: 9, hours_per_day: 1, metres_per_minute: 10 }, [0])
    == (140, "overtime")
}

// The minutes that a list takes in this order, with the visits that have no path at its end.
fn time_needed(hamlet: Hamlet, work: Work, terms: Terms, order: [Size], cut_off: [Size]) -> Int {
  var morning = 0, evening = 0
  for day in schedule(hamlet, work, terms, order) {
    evening = morning + day.minutes(hamlet, terms)
    morning = max(evening, morning + terms.day_minutes())
  }

  evening + cut_off.sum(stop => plainly_left(hamlet, work, stop)) * terms.minutes_per_dwelling
}

fn days_needed(hamlet: Hamlet, work: Work, terms: Terms, order: [Size], cut_off: [Size]) -> Int {
  time_needed(hamlet, work, terms, order, cut_off).ceil_div(terms.day_minutes())
}

// From the words in NOTES.md, a day at a time.
fn is_plainly_late(terms: Terms, load: Int) -> Bool {
  var left = load
  for _ in 1..terms.days { left -= terms.hours_per_day * 60 }
  left > (terms.short_day_hours else terms.hours_per_day) * 60
}

// Every way to go round a loop, from any stop and in either direction.
fn ways_round(order: [Size]) -> List<List<Size>> {
  var ways: List<List<Size>> = [order]
  for start in 0..order.size {
    for step in [1, -1] {
      ways.push(List.filled_by(order.size, at => order[(start + step * at).floor_mod(order.size)]))
    }
  }

  ways
}

// Returns whether the list differs from the walking order.
fn expect_fewest_days(hamlet: Hamlet, work: Work, terms: Terms, area: [Size]) -> Bool {
  round = Round.of(hamlet, work, terms, area)
  cut_off = area.filter(stop => not hamlet.has_path_to(stop))
  order = copy round.stops[..area.size - cut_off.size]
  expect round.stops == order + cut_off

  fewest = ways_round(order).map(way => days_needed(hamlet, work, terms, way, cut_off)).min()
    else panic("there's always one")
  expect round.load.ceil_div(terms.day_minutes()) == fewest
  is_late = ways_round(order)
    .all(way => is_plainly_late(terms, time_needed(hamlet, work, terms, way, cut_off)))
  expect round.load == time_needed(hamlet, work, terms, order, cut_off)
  expect round.warnings.has(:late) == is_late
  if terms.short_day_hours is none { expect round.warnings.has(:late) == (fewest > terms.days) }

  shortest = walking_order(hamlet, area.filter(stop => hamlet.has_path_to(stop)))
  expect ways_round(shortest).has(order)
  is_as_good = days_needed(hamlet, work, terms, shortest, cut_off) == fewest
    and is_plainly_late(terms, time_needed(hamlet, work, terms, shortest, cut_off)) == is_late
  expect (order == shortest) == is_as_good
  order != shortest
}

// Returns a hamlet with buildings of up to nine dwellings, and about half of them as an area.
fn seeded_area(seed: u16) -> (Hamlet, List<Size>) {
  hamlet = drawn(seeded_drawing(seed).replace("2", "{2 + seed % 8}"))
  var rng = random.new(seed)
  all: List<Size> = List.filled_by(hamlet.buildings.size, building => building)
  area = all.filter(_ => rng.below(2) == 0)
  (hamlet, area)
}

test "a list takes the fewest days of any way round its loop, and changes only to save one or be in time" (
  seed: u16,
  terms: Terms,
) {
  (hamlet, area) = seeded_area(seed)
  work = seeded_work(hamlet, seed)
  _ = expect_fewest_days(
    hamlet,
    work,
    terms,
    area.filter(stop => not work.is_finished(hamlet, stop)),
  )
}

// With most terms, it makes no difference where a loop begins.
test "a list takes the fewest days of any way round, when days are short and half spent on foot" {
  var changed = 0
  for seed in 0..300 {
    (hamlet, area) = seeded_area(u16(seed))
    terms = Terms {
      days: 1 + seed % 7,
      hours_per_day: 1 + seed % 3,
      minutes_per_dwelling: 5 + seed % 17,
      metres_per_minute: 15 + seed % 41,
    }

    if expect_fewest_days(hamlet, nothing_done(hamlet), terms, area) { changed += 1 }
  }

  expect changed >= 30
}

// The plane comes on the day that the list ends, so a few minutes can make its worker late.
test "nobody is late whose loop would fit in a short last day, if it began elsewhere" {
  var rescued = 0
  for seed in 0..150 {
    (hamlet, area) = seeded_area(u16(seed))
    work = nothing_done(hamlet)
    var terms = Terms {
      hours_per_day: 3 + seed % 3,
      minutes_per_dwelling: 5 + seed % 17,
      metres_per_minute: 10 + seed % 21,
    }

    usual = Round.of(hamlet, work, terms, area)
    terms.days = max(terms.whole_days(usual.load), 1)
    for hours in 1..terms.hours_per_day {
      terms.short_day_hours = hours
      _ = expect_fewest_days(hamlet, work, terms, area)
      if Round.of(hamlet, work, terms, area).stops != usual.stops { rescued += 1 }
    }
  }

  expect rescued >= 15
}
