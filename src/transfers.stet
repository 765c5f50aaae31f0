// Suggests border transfers. The search only proposes, and `judge` decides what may be shown.
import ./areas { first_door, is_connected, open_to, pieces }
import ./blocks { Blocks }
import ./ground { Direction }
import ./hamlet { Hamlet }
import ./lists { Round, are_rounds_of }
import ./plan { Plan }
import ./suggestion {
  Move, Suggestion, Transfer, eases, harms_nobody, is_good_advice, is_sound,
  sound_steps_harm_nobody,
}
import ./walking { steps_from }

// Working out a transfer's routes is the slow part, so the search stops once this many have passed.
const enough = 24
const max_shown = 4

// If the first search finds nothing, many more follow. Each of those tries only this many groups.
const later_tries = 24

// What a move has to leave each worker's load under.
type Limits { giver: Int, taker: Int } where taker <= giver

type Scope {
  takers: List<Size>,
  tries: Size? = none,      // the most groups to try, if there's a limit
  widens: Bool = false,     // whether a group grows until it eases the giver
  needs_room: Bool = true,  // whether a taker has to be under their limit beforehand too
}

// Returns a few ways to ease the heaviest load, the best first. If there are none, they're for the
// heaviest of the other late workers who can be eased.
pub fn suggest(hamlet: Hamlet, blocks: Blocks, plan: Plan, rounds: [Round]) -> List<Suggestion> {
  proved require are_rounds_of(hamlet, plan, rounds)
  claim every suggestion in result { is_good_advice(hamlet, plan, rounds, suggestion) }

  heaviest = rounds.map(round => round.load).max() else return []
  var found = List<Suggestion>()
  for giver, round in rounds {
    invariant every suggestion in found { eases(hamlet, plan, rounds, heaviest, suggestion) }

    if round.load == heaviest {
      found.append(ways_to_ease(hamlet, blocks, plan, rounds, giver))
    }
  }

  if found.is_empty() {
    found = between_the_heaviest(hamlet, blocks, plan, rounds, heaviest)
  }

  if found.is_empty() {
    return for_a_late_worker(hamlet, blocks, plan, rounds, heaviest)
  }

  found.sort_by(suggestion => rank(suggestion.relief))
  found.truncate(max_shown)
  prove every suggestion in found { harms_nobody(hamlet, plan, rounds, heaviest, suggestion) } by {
    sound_steps_harm_nobody(hamlet, plan, rounds, heaviest, suggestion)
  }

  found
}

// A load can drop as its area grows, since the days then end at other stops. So one of those who
// tie for the heaviest may still be able to take from another.
fn between_the_heaviest(
  hamlet: Hamlet,
  blocks: Blocks,
  plan: Plan,
  rounds: [Round],
  heaviest: Int,
) -> List<Suggestion> {
  claim every suggestion in result { eases(hamlet, plan, rounds, heaviest, suggestion) }

  crew: List<Size> = List.filled_by(rounds.size, worker => worker)
  tied = Scope {
    takers: crew.filter(worker => rounds[worker].load == heaviest),
    tries: later_tries,
    needs_room: false,
  }

  limits = Limits { giver: heaviest, taker: heaviest }
  for giver in tied.takers {
    found = moves_from(hamlet, blocks, plan, rounds, giver, limits, tied)
    if not found.is_empty() { return found.map(relief => Suggestion { relief }) }
  }

  []
}

// Goes through the late workers who have less than the heaviest load, until one can be eased.
fn for_a_late_worker(
  hamlet: Hamlet,
  blocks: Blocks,
  plan: Plan,
  rounds: [Round],
  heaviest: Int,
) -> List<Suggestion> {
  proved require are_rounds_of(hamlet, plan, rounds)
  claim every suggestion in result { is_good_advice(hamlet, plan, rounds, suggestion) }

  time = plan.terms.minutes_before_plane()
  crew: List<Size> = List.filled_by(rounds.size, worker => worker)
  late = crew.filter(worker => time < rounds[worker].load < heaviest)
  anybody = Scope { takers: crew, tries: later_tries, widens: true }
  for giver in late.sorted_by(worker => -rounds[worker].load) {
    load = rounds[giver].load
    limits = Limits { giver: load, taker: time + 1 }
    found = moves_from(hamlet, blocks, plan, rounds, giver, limits, anybody)
      .map(relief => Suggestion { relief })
    prove every suggestion in found { harms_nobody(hamlet, plan, rounds, load, suggestion) } by {
      sound_steps_harm_nobody(hamlet, plan, rounds, load, suggestion)
    }

    if not found.is_empty() { return found }
  }

  []
}

fn rank(move: Move) -> (Int, Int) {
  (max(move.giver.load, move.taker.load), move.giver.load + move.taker.load)
}

fn ways_to_ease(
  hamlet: Hamlet,
  blocks: Blocks,
  plan: Plan,
  rounds: [Round],
  giver: Size,
) -> List<Suggestion> {
  require giver < rounds.size
  claim every suggestion in result { eases(hamlet, plan, rounds, rounds[giver].load, suggestion) }

  load = rounds[giver].load
  limits = Limits { giver: load, taker: load }
  crew: List<Size> = List.filled_by(rounds.size, worker => worker)
  direct = moves_from(hamlet, blocks, plan, rounds, giver, limits, Scope { takers: crew })
  if not direct.is_empty() { return direct.map(relief => Suggestion { relief }) }

  anybody = Scope { takers: crew, tries: later_tries }
  wider = moves_from(hamlet, blocks, plan, rounds, giver, limits, Scope { ..anybody, widens: true })
  if not wider.is_empty() { return wider.map(relief => Suggestion { relief }) }

  var found = List<Suggestion>()
  for neighbour in 0..rounds.size {
    invariant every suggestion in found { eases(hamlet, plan, rounds, load, suggestion) }

    if neighbour == giver or border(hamlet, plan, giver, neighbour).is_empty() { continue }
    for first in moves_from(hamlet, blocks, plan, rounds, neighbour, limits, anybody) {
      var then = copy rounds
      (then[neighbour], then[first.transfer.taker]) = (first.giver, first.taker)

      // Nobody else has any more room than before, or a new border.
      changed = Scope { takers: [neighbour, first.transfer.taker], tries: later_tries }
      reliefs = moves_from(hamlet, blocks, first.plan, then, giver, limits, changed)
      if reliefs.first() is some(relief) { found.push(Suggestion { preparation: first, relief }) }
    }
  }

  found
}

// Returns the giver's best few moves that leave both loads under their limits.
fn moves_from(
  hamlet: Hamlet,
  blocks: Blocks,
  plan: Plan,
  rounds: [Round],
  giver: Size,
  limits: Limits,
  scope: Scope,
) -> List<Move> {
  claim every move in result {
    move.transfer.giver == giver
      and is_sound(hamlet, plan, limits.giver, move)
      and move.taker.load < limits.taker
  }

  var found = List<Move>()
  for (taker, buildings) in proposals(hamlet, blocks, plan, rounds, giver, limits, scope) {
    if found.size == enough { break }
    if judge(hamlet, plan, limits, Transfer { giver, taker, buildings }) is some(move) {
      found.push(move)
    }
  }

  found.sort_by(move => rank(move))
  found.truncate(max_shown)
  found
}

pub fn may_move(hamlet: Hamlet, plan: Plan, building: Size) -> Bool {
  hamlet.has_path_to(building) and not plan.work.is_begun(building)
}

fn judge(hamlet: Hamlet, plan: Plan, limits: Limits, transfer: Transfer) -> Move? {
  claim if result is some(move) {
    move.transfer == transfer
      and is_sound(hamlet, plan, limits.giver, move)
      and move.taker.load < limits.taker
  }

  if transfer.buildings.is_empty() or transfer.giver == transfer.taker { return none }
  if not transfer.buildings.all(building => plan.owners[building] == transfer.giver) { return none }
  if not transfer.buildings.all(building => may_move(hamlet, plan, building)) { return none }
  var after = copy plan
  after.paint(transfer.buildings, transfer.taker)
  if not is_connected(hamlet, after, transfer.giver) { return none }
  if not is_connected(hamlet, after, transfer.taker) { return none }

  taker = Round.in_plan(hamlet, after, transfer.taker)
  if taker.load >= limits.taker { return none }
  giver = Round.in_plan(hamlet, after, transfer.giver)
  if giver.load >= limits.giver { return none }
  Move { transfer, plan: after, giver, taker }
}

// Returns the takers and buildings that are worth judging, the most promising first.
fn proposals(
  hamlet: Hamlet,
  blocks: Blocks,
  plan: Plan,
  rounds: [Round],
  giver: Size,
  limits: Limits,
  scope: Scope,
) -> List<(Size, List<Size>)> {
  // Workers who have nothing left would be offered much the same, so only the first is.
  first_idle = rounds.find_where(round => round.stops.is_empty())
  var offers = List<(Size, List<Size>)>()
  for taker in scope.takers {
    round = rounds[taker]
    if taker == giver or (scope.needs_room and round.load >= limits.taker) { continue }
    if round.stops.is_empty() and first_idle != taker { continue }
    for group in groups(hamlet, blocks, plan, border(hamlet, plan, giver, taker)) {
      offers.push((taker, group))
    }
  }

  if scope.tries is some(tries) {
    offers.sort_by(
      ((taker, group)) => rough_rank(hamlet, plan, limits, rounds[giver], rounds[taker], group)
    )
    offers.truncate(tries)
  }

  var found = Set<(Size, List<Size>)>()
  for (taker, group) in offers {
    var buildings = with_cut_off(hamlet, plan, giver, taker, group)
    if scope.widens {
      widen(hamlet, plan, giver, taker, limits.giver, edit buildings)
    }

    found.add((taker, buildings))
  }

  found.keys().sorted_by(
    ((taker, buildings)) => rough_rank(
      hamlet,
      plan,
      limits,
      rounds[giver],
      rounds[taker],
      buildings,
    )
  )
}

// Returns the giver's buildings that may move, and that the taker can walk up to. A taker with
// nothing left to walk to can start at any.
fn border(hamlet: Hamlet, plan: Plan, giver: Size, taker: Size) -> List<Size> {
  movable = plan.area(giver).filter(building => may_move(hamlet, plan, building))
  start = first_door(hamlet, plan, taker) else return movable
  reached = steps_from(open_to(hamlet, plan.work, plan.owners, taker), start)
  movable.filter(building => {
    door = hamlet.places[building] else return false
    reached.has(door) or Direction.all.any(direction => reached.has(door.toward(direction)))
  })
}

// Each building may move by itself, with those that face it, or with its owner's part of its block.
// Those that are begun stay behind.
fn groups(hamlet: Hamlet, blocks: Blocks, plan: Plan, buildings: [Size]) -> Set<List<Size>> {
  var found = Set<List<Size>>()
  for building in buildings {
    block = blocks.around(building).filter(
      other => plan.owners[other] == plan.owners[building] and may_move(hamlet, plan, other)
    )
    found.add([building])
    found.add(block.filter(other => hamlet.places[other] == hamlet.places[building]))
    found.add(block)
  }

  found
}

// Adds whatever the group would cut off from the giver, such as the rest of a dead end. The giver
// keeps a piece that has a begun building, or else the largest.
fn with_cut_off(hamlet: Hamlet, plan: Plan, giver: Size, taker: Size, group: [Size]) -> List<Size> {
  var after = copy plan
  after.paint(group, taker)
  var parts = pieces(hamlet, after, giver)
  best = parts.find_max_by(piece => {
    (piece.any(building => plan.work.is_begun(building)), plan.work.left_in(hamlet, piece))
  })

  if best is some(kept) { _ = parts.remove(kept) }
  (copy group + parts.flat_map(piece => copy piece)).sorted()
}

// Giving up a few visits may save nothing, if their time is then lost at the end of a day. So this
// adds the nearest buildings at the new border, until the giver's load is under the limit.
fn widen(
  hamlet: Hamlet,
  plan: Plan,
  giver: Size,
  taker: Size,
  limit: Int,
  edit buildings: List<Size>,
) {
  start = buildings[0]
  loop {
    var after = copy plan
    after.paint(buildings, taker)
    if Round.in_plan(hamlet, after, giver).load < limit { return }
    next =
      border(hamlet, after, giver, taker).min_by(other => hamlet.steps(start, other)) else return
    buildings = with_cut_off(hamlet, plan, giver, taker, buildings + [next])
  }
}

// Guesses how far the taker would be over their limit, and then the heavier of the two loads, as if
// all dwellings cost the giver the same.
fn rough_rank(
  hamlet: Hamlet,
  plan: Plan,
  limits: Limits,
  giver: Round,
  taker: Round,
  buildings: [Size],
) -> (Int, Int) {
  moved = giver.load / plan.work.left_in(hamlet, giver.stops) * plan.work.left_in(hamlet, buildings)
  (max(taker.load + moved - limits.taker, 0), max(giver.load - moved, taker.load + moved))
}
