import ./helpers { drawn, painted }

const cove = """
  .....2....3~1
  @##########~~
  """

fn estimate(terms: Terms, area: [Size]) -> (Int, Verdict) {
  round = Round.of(drawn(cove), terms, area)
  (round.load, round.verdict)
}

test "each building is on its owner's list, or is unassigned" {
  lists = Lists.of(drawn(cove), painted("B.B"))
  expect lists.rounds.map(round => copy round.stops) == [[], [0, 2]] and lists.unassigned == [1]
}

test "a load that exactly fills the days is on time, and a little more isn't" {
  terms = Terms { days: 1, hours_per_day: 2 }
  expect estimate(terms, [0, 1]) == (120, :on_time)
  expect estimate(Terms { ..terms, metres_per_minute: 49 }, [0, 1]) == (120 + 20 + 21, :late)
  expect estimate(terms, []) == (0, :on_time)
}

test "a building with no path comes last, and its area is never on time" {
  round = Round.of(drawn(cove), Terms {}, [2, 1])
  expect round.stops == [1, 2] and round.metres(drawn(cove)) == 1000
  expect (round.load, round.verdict) == (4 * 20 + 20, :no_path)
  expect estimate(Terms { days: 1, hours_per_day: 1, minutes_per_dwelling: 61 }, [2]) == (61, :late)
}

test "a day that's too long is flagged, even with days to spare" {
  expect estimate(Terms { days: 9, hours_per_day: 1, metres_per_minute: 10 }, [0])
    == (140, :long_day)
}
