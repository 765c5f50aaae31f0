import ./helpers { drawn, is_plainly_connected, painted, seeded_drawing, seeded_plan }

fn suggestions(hamlet: Hamlet, plan: Plan) -> List<Suggestion> {
  suggest(hamlet, Blocks.of(hamlet), plan, Lists.of(hamlet, plan))
}

fn moves(drawing: Str, letters: Str) -> List<List<Size>> {
  suggestions(drawn(drawing), painted(letters)).map(each => copy each.transfer.buildings)
}

fn loads(hamlet: Hamlet, plan: Plan) -> List<Int> {
  Lists.of(hamlet, plan).rounds.map(round => round.load)
}

test "only the building at the border is offered" {
  expect moves("1.1.1.1.1\n@########", "AAAAB") == [[3]]
}

test "the border is where the paths meet, and not across the water" {
  // H0 and H1 face each other, but the way between them passes all of A's other doors.
  expect moves("#1~1#\n#1~.#\n#.~.#\n#1~.#\n#.~.#\n@#=##", "ABAA") == [[3]]
}

test "a dead end goes with the building at its mouth" {
  expect moves("9.1.1\n@####\n..#..\n..#1.", "AABA") == [[1, 3]]
}

test "nothing is offered if loads are level, or it would only move the problem" {
  expect moves("1.1\n#@#", "AB") == []
  expect moves("9.9.9\n##@##", "AAB") == []
  expect moves("1.1\n#@#", each("..", "AA")) == []
}

test "an area with a building that no path reaches takes no part" {
  expect moves("1.1.1.1~.\n@######~1", each("AAABA", "AAABB")) == []
}

test "each suggestion keeps both areas connected and eases the heaviest load" (seed: u16) {
  cove = drawn(seeded_drawing(seed))
  plan = seeded_plan(cove, seed)
  before = loads(cove, plan)
  for suggestion in suggestions(cove, plan) {
    Transfer { giver, taker, .. } = suggestion.transfer
    after = loads(cove, suggestion.plan)
    expect before.max() == before[giver] and max(after[giver], after[taker]) < before[giver]
    expect (after[giver], after[taker]) == (suggestion.giver.load, suggestion.taker.load)
    for worker in 0..plan.workers.size {
      is_involved = worker == giver or worker == taker
      expect is_plainly_connected(cove, suggestion.plan, worker)
        == (is_involved or is_plainly_connected(cove, plan, worker))
    }
  }
}

test "if there's no suggestion, then no single building would help" (seed: u16) {
  cove = drawn(seeded_drawing(seed))
  plan = seeded_plan(cove, seed)
  if not suggestions(cove, plan).is_empty() { return }
  before = loads(cove, plan)
  for building, owner in plan.owners {
    giver = owner else continue
    if before.max() != before[giver] { continue }
    for taker in 0..plan.workers.size {
      var after = copy plan
      after.paint([building], taker)
      if [giver, taker].all(worker => is_plainly_connected(cove, after, worker)) {
        now = loads(cove, after)
        expect max(now[giver], now[taker]) >= before[giver]
      }
    }
  }
}
