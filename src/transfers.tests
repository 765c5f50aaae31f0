import random
import ./helpers {
  drawn, is_plainly_connected, painted, seeded_drawing, seeded_plan, seeded_work, tern_inlet,
  with_done, worked_plan,
}
import ./lists { Lists }
import ./terms { Terms }
import ./work { Count }

fn suggestions(hamlet: Hamlet, plan: Plan) -> List<Suggestion> {
  suggest(hamlet, Blocks.of(hamlet), plan, Lists.of(hamlet, plan))
}

fn moves(drawing: Str, letters: Str, done: [Count] = []) -> List<List<Size>> {
  suggestions(drawn(drawing), with_done(painted(letters), done))
    .map(each => copy each.relief.transfer.buildings)
}

fn loads(hamlet: Hamlet, plan: Plan) -> List<Int> {
  Lists.of(hamlet, plan).rounds.map(round => round.load)
}

fn is_late(plan: Plan, load: Int) -> Bool { load > plan.terms.minutes_before_plane() }

// What may move

test "only the building at the border is offered" {
  expect moves("1.1.1.1.1\n@########", "AAAAB") == [[3]]
}

test "the border is where the paths meet, and not across the water" {
  // H0 and H1 face each other, but the way between them passes all of A's other doors.
  expect moves("#1~1#\n#1~.#\n#.~.#\n#1~.#\n#.~.#\n@#=##", "ABAA") == [[3]]
}

test "a dead end goes with the building at its mouth" {
  expect moves("9.1.1\n@####\n..#..\n..#1.", "AABA") == [[1, 3]]
}

test "nothing is offered if loads are level, or it would only move the problem" {
  expect moves("1.1\n#@#", "AB") == []
  expect moves("9.9.9\n##@##", "AAB") == []
  expect moves("1.1\n#@#", each("..", "AA")) == []
}

test "a building that no path reaches stays where it is, and the rest of its area can move" {
  expect moves("1.1.1.1~.\n@######~1", "AAABA") == [[2]]
  expect moves("2.2.1.1~.\n@######~1", "AAABB") == [[2]]
  expect moves("1~.2.2.1.1\n~~@#######", "BAAAB") == [[3]]
}

test "a worker whose only building has no path is offered something, beside one who has nothing" {
  found = suggestions(drawn("2.2~1\n@##~~"), painted("AAC"))
  expect Set.of(found.map(each => each.relief.transfer.taker)) == Set.of([1, 2])
}

test "a begun building stays, and so does whatever would have to take it along" {
  expect moves("2.2.2.1\n@######", "AAAB", [0, 0, 1]) == []
  expect moves("9.1.2\n@####\n..#..\n..#2.", "AABA", [1, 0, 0, 1]) == []
}

test "a finished building is left behind, and the border is beyond it" {
  expect moves("9.1.2\n@####\n..#..\n..#2.", "AABA", [0, 0, 0, 2]) == [[1]]
  expect moves("2.2.2.1\n@######", "AAAB", [0, 0, 2]) == [[1]]
}

test "a giver keeps the piece where work has begun, though it's the smaller" {
  expect moves("5.1.1\n@####\n..#..\n..#5.", "AABA", [0, 0, 0, 1]) == [[0, 1]]
}

// Each way of easing a worker

test "when two tie for the heaviest, a suggestion eases one and leaves the other as it was" {
  street = drawn("4.4.4.1.1.4.4.4\n#######@#######")
  plan = painted("AAABCDDD")
  expect loads(street, plan) == [254, 22, 22, 254]
  found = suggestions(street, plan)
  expect found.map(each => loads(street, each.relief.plan))
    == [[174, 106, 22, 254], [254, 22, 106, 174]]

  // The other's turn is next.
  expect suggestions(street, found[0].relief.plan).map(each => loads(street, each.relief.plan))
    == [[174, 106, 106, 174]]
}

test "two buildings go together if the first would only leave a day half empty" {
  // A's first day is H1 and H2, and it has no room for a visit to H3 even with one of them gone.
  street = drawn("1.1.1.........2\n@##############")
  var plan = painted("BAAA")
  plan.terms = Terms { days: 2, hours_per_day: 1 }
  expect loads(street, plan) == [168, 20]
  expect suggestions(street, plan).map(each => loads(street, each.relief.plan)) == [[108, 88]]
}

test "a neighbour with no room passes something on first" {
  street = drawn("2.5.6.4.4.4\n@##########")
  [suggestion] = suggestions(street, painted("CBBAAA")) else panic("there should be one")
  expect suggestion.preparation?.plan == painted("CCBAAA")
  expect suggestion.relief.plan == painted("CCBBAA")
}

// In these, the taker's load drops as their area grows.
test "two who tie for the heaviest are both eased, if one building would do that" {
  expect_right_with_short_day(each(3691, 25113, 27175, 37039, 40849, 62665))
}

test "two buildings go together for a late worker whose load isn't the heaviest" {
  street = drawn("1.1.1.........2~9\n@##############~~")
  var plan = painted("BAAAC")
  plan.terms = Terms { days: 2, hours_per_day: 1 }
  expect loads(street, plan) == [168, 20, 180]
  expect suggestions(street, plan).map(each => loads(street, each.relief.plan)) == [[108, 88, 180]]
}

test "a late worker's taker may end exactly at the plane, on a short last day too" {
  street = drawn("2.2.3~9\n@####~~")
  var plan = painted("BAAC")
  plan.terms = Terms { days: 1, short_day_hours: 2, minutes_per_dwelling: 29 }
  expect suggestions(street, plan).map(each => loads(street, each.relief.plan)) == [[95, 120, 261]]
  plan.terms.metres_per_minute = 49
  expect suggestions(street, plan).is_empty()
}

// On drawn plans, each suggestion is sound

fn expect_good_advice(hamlet: Hamlet, plan: Plan) {
  before = loads(hamlet, plan)
  found = suggestions(hamlet, plan)
  for suggestion in found {
    relief = suggestion.relief
    eased = before[relief.transfer.giver]
    if suggestion.preparation is some(first) { expect_sound(hamlet, plan, first, eased) }
    expect_sound(hamlet, suggestion.preparation?.plan else plan, relief, eased)

    after = loads(hamlet, relief.plan)
    involved = suggestion.moves().flat_map(move => [move.transfer.giver, move.transfer.taker])
    for worker, load in after {
      expect if involved.has(worker) { load < eased } else { load == before[worker] }
    }

    if before.max() != eased {
      expect is_late(plan, eased) and not is_late(plan, after[relief.transfer.taker])
      expect suggestion.preparation is none
      expect found.all(other => other.relief.transfer.giver == relief.transfer.giver)
    }
  }
}

fn expect_sound(hamlet: Hamlet, plan: Plan, move: Move, eased: Int) {
  Transfer { giver, taker, .. } = move.transfer
  expect move.plan.work == plan.work
  for building, owner in plan.owners {
    if not hamlet.has_path_to(building) or plan.work.counts[building] > 0 {
      expect move.plan.owners[building] == owner
    }
  }

  after = loads(hamlet, move.plan)
  expect max(after[giver], after[taker]) < eased
  expect (after[giver], after[taker]) == (move.giver.load, move.taker.load)
  for worker in 0..plan.workers.size {
    is_involved = worker == giver or worker == taker
    expect is_plainly_connected(hamlet, move.plan, worker)
      == (is_involved or is_plainly_connected(hamlet, plan, worker))
  }
}

test "each suggestion keeps both areas connected and eases the heaviest load, or a late one" (
  seed: u16,
) {
  hamlet = drawn(seeded_drawing(seed))
  expect_good_advice(hamlet, each(seeded_plan(hamlet, seed), worked_plan(hamlet, seed)))
}

// Seeded plans seldom have a tie, or need two steps.
test "each suggestion is sound on a street where loads tie and neighbours have no room" {
  var ties = 0, two_steps = 0
  for sizes in 0..81 {
    (a, b, c, d) =
      (sizes % 3 * 2 + 2, sizes / 3 % 3 * 2 + 2, sizes / 9 % 3 * 2 + 2, sizes / 27 * 2 + 2)
    street = drawn("{a}.{b}.{c}.{d}.{d}.{c}.{b}.{a}\n#######@#######")
    for letters in ["AABBCCDD", "AAABCDDD", "ABBCCDDD", "ABBBCCCD"] {
      plan = painted(letters)
      expect_good_advice(street, plan)
      before = loads(street, plan)
      found = suggestions(street, plan)
      if before.count(load => load == before.max()) > 1 { ties += found.size }
      two_steps += found.count(each => each.preparation is not none)
      expect_good_advice(street, with_done(plan, seeded_work(street, u16(sizes)).counts))
    }
  }

  expect ties > 0 and two_steps > 0
}

// On drawn plans, no easy transfer is missed

// Nobody who could be eased of a single building is passed over for a lighter worker, or for none.
fn expect_none_is_missed(hamlet: Hamlet, plan: Plan) {
  before = loads(hamlet, plan)
  eased = suggestions(hamlet, plan).first()?.relief.transfer.giver
  for building, owner in plan.owners {
    giver = owner else continue
    if eased is some(worker) and before[worker] >= before[giver] { continue }
    is_heaviest = before.max() == before[giver]
    if not is_heaviest and not is_late(plan, before[giver]) { continue }
    if not hamlet.has_path_to(building) or plan.work.counts[building] > 0 { continue }
    for taker in 0..plan.workers.size {
      var after = copy plan
      after.paint([building], taker)
      if [giver, taker].all(worker => is_plainly_connected(hamlet, after, worker)) {
        now = loads(hamlet, after)
        expect max(now[giver], now[taker]) >= before[giver]
          or (not is_heaviest and is_late(plan, now[taker]))
      }
    }
  }
}

test "if there's no suggestion, then no single building would help" (seed: u16) {
  hamlet = drawn(seeded_drawing(seed))
  expect_none_is_missed(hamlet, each(seeded_plan(hamlet, seed), worked_plan(hamlet, seed)))
}

fn expect_right_with_short_day(seed: u16) {
  hamlet = drawn(seeded_drawing(seed).replace("2", "4"))
  var plan = worked_plan(hamlet, seed)
  plan.terms = Terms {
    days: 1 + seed % 4,
    hours_per_day: 4,
    short_day_hours: 1 + seed % 3,
    metres_per_minute: 10 + seed % 11,
  }

  expect_good_advice(hamlet, plan)
  expect_none_is_missed(hamlet, plan)
}

// A load may then drop as an area grows, since its list begins elsewhere to catch the plane.
test "with a short last day too, suggestions are sound and no single building is missed" (
  seed: u16,
) {
  expect_right_with_short_day(seed)
}

// With the usual terms, hardly anybody is late. Here the plane comes at about the crew's average
// load, and the first worker has often begun each building that has several dwellings.
fn tight_plan(hamlet: Hamlet, seed: u16) -> Plan {
  var plan = seeded_plan(hamlet, seed)
  if plan.workers.is_empty() { return plan }
  if seed % 2 == 0 {
    for building in plan.area(0) {
      if hamlet.buildings[building].dwellings > 1 { plan.record(building, 1) }
    }
  }

  plan.terms.hours_per_day = 2 + seed % 3
  plan.terms.days = plan.terms.whole_days(loads(hamlet, plan).sum() / plan.workers.size)
  if seed % 5 == 0 { plan.terms.short_day_hours = 1 }
  plan
}

// Takes the best suggestion until there's none, and checks each plan on the way.
fn take_all_advice(hamlet: Hamlet, take plan: Plan) {
  loop {
    expect_good_advice(hamlet, plan)
    expect_none_is_missed(hamlet, plan)
    best = suggestions(hamlet, plan).first() else return
    plan = copy best.relief.plan
  }
}

test "no single building is missed that would ease a late worker, when only some are late" {
  for seed in 0..300 {
    hamlet = drawn(seeded_drawing(u16(seed)).replace("2", "{2 + seed % 8}"))
    take_all_advice(hamlet, tight_plan(hamlet, u16(seed)))
  }
}

test "no single building is missed on the sample, from wherever its areas begin" {
  set_time_limit(120s)
  inlet = tern_inlet()
  for seed in 0..60 { take_all_advice(inlet, tight_plan(inlet, u16(seed))) }
}

// Returns a street of a few houses with uneven gaps, and a plan for each place where the border
// between two workers could be.
fn seeded_street(seed: u16, most_dwellings: Int) -> (Hamlet, List<Plan>) {
  var rng = random.new(seed), houses = ""
  count = 3 + rng.below(6)
  for _ in 0..count {
    houses.add("{".".repeat(rng.below(4) * rng.below(8))}{1 + rng.below(most_dwellings)}")
  }

  terms = Terms { hours_per_day: 1 + rng.below(3), minutes_per_dwelling: 10 + rng.below(40) }
  plans = List.filled_by(count - 1, at => {
    var plan = painted("A".repeat(at + 1) + "B".repeat(count - at - 1))
    plan.terms = terms
    plan
  })

  (drawn("{houses}\n@{"#".repeat(houses.size - 1)}"), plans)
}

test "if there's no suggestion on a street, then no other place for the border would help" (
  seed: u16,
) {
  (street, plans) = seeded_street(seed, most_dwellings: 2)
  least = plans.filter_map(plan => loads(street, plan).max()).min()
  for plan in plans {
    if suggestions(street, plan).is_empty() { expect loads(street, plan).max() == least }
  }
}

// Returns the heaviest load after each place for the border that moves no begun building.
fn with_border_moved(street: Hamlet, plan: Plan) -> List<Int> {
  var found = List<Int>()
  for border_at in 0..=plan.owners.size {
    var after = copy plan
    for building, count in plan.work.counts {
      if count == 0 {
        after.paint([building], if building < border_at { 0 } else { 1 })
      }
    }

    if [0, 1].all(worker => is_plainly_connected(street, after, worker)) {
      found.extend(loads(street, after).sorted().last_items(1))
    }
  }

  found
}

test "if there's no suggestion on a street, then no border that moves no begun building would help" (
  seed: u16,
) {
  (street, plans) = seeded_street(seed, most_dwellings: 3)
  for fresh in plans {
    plan = with_done(fresh, seeded_work(street, seed).counts)
    if suggestions(street, plan).is_empty() {
      expect loads(street, plan).max() == with_border_moved(street, plan).min()
    }
  }
}

// The suggestions alone even out the sample

test "the suggestions alone get three workers through the sample before the plane" {
  inlet = tern_inlet()
  var plan = painted("A".repeat(inlet.buildings.size - 1) + ".")  // The last is on the island.
  for name in ["Bo", "Cy"] { plan.add_worker(name) }
  while suggestions(inlet, plan).first() is some(best) { plan = copy best.relief.plan }
  expect Lists.of(inlet, plan).rounds.all(round => round.warnings.is_empty())
}

test "the suggestions leave none of three workers late on the sample, when one has the island" {
  inlet = tern_inlet()
  var plan = painted("A".repeat(inlet.buildings.size - 1) + each("A", "B"))
  while plan.workers.size < 3 { plan.add_worker("Extra {plan.workers.size}") }
  while suggestions(inlet, plan).first() is some(best) { plan = copy best.relief.plan }
  expect Lists.of(inlet, plan).rounds.all(round => round.warnings is [] | [:no_path])
}
