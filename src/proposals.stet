// Guesses which transfers are worth judging. A mistake here can cost a good suggestion, but can't
// lead to a bad one.
import ./areas { first_door, open_to, pieces }
import ./blocks { Blocks }
import ./ground { Direction }
import ./hamlet { Hamlet }
import ./judge { Limits, may_move }
import ./lists { Round }
import ./plan { Plan }
import ./walking { steps_from }

// How far a search goes.
pub data Scope {
  takers: List<Size>,
  tries: Size? = none,      // the most groups to try, if there's a limit
  widens: Bool = false,     // whether a group grows until it eases the giver
  needs_room: Bool = true,  // whether a taker has to be under their limit beforehand too
}

// Returns the takers and buildings that are worth judging, the most promising first.
pub fn proposals(
  hamlet: Hamlet,
  blocks: Blocks,
  plan: Plan,
  rounds: [Round],
  giver: Size,
  limits: Limits,
  scope: Scope,
) -> List<(Size, List<Size>)> {
  // Workers who have nothing left would be offered much the same, so only the first is.
  first_idle = rounds.find_where(round => round.stops.is_empty())
  var offers = List<(Size, List<Size>)>()
  for taker in scope.takers {
    round = rounds[taker]
    if taker == giver or (scope.needs_room and round.load >= limits.taker) { continue }
    if round.stops.is_empty() and first_idle != taker { continue }
    for group in groups(hamlet, blocks, plan, border(hamlet, plan, giver, taker)) {
      offers.push((taker, group))
    }
  }

  if scope.tries is some(tries) {
    offers.sort_by(
      ((taker, group)) => rough_rank(hamlet, plan, limits, rounds[giver], rounds[taker], group)
    )
    offers.truncate(tries)
  }

  var found = Set<(Size, List<Size>)>()
  for (taker, group) in offers {
    var buildings = with_cut_off(hamlet, plan, giver, taker, group)
    if scope.widens {
      widen(hamlet, plan, giver, taker, limits.giver, edit buildings)
    }

    found.add((taker, buildings))
  }

  found.keys().sorted_by(
    ((taker, buildings)) => rough_rank(
      hamlet,
      plan,
      limits,
      rounds[giver],
      rounds[taker],
      buildings,
    )
  )
}

// Returns the giver's buildings that may move, and that the taker can walk up to. A taker with
// nothing left to walk to can start at any.
pub fn border(hamlet: Hamlet, plan: Plan, giver: Size, taker: Size) -> List<Size> {
  movable = plan.area(giver).filter(building => may_move(hamlet, plan, building))
  start = first_door(hamlet, plan, taker) else return movable
  reached = steps_from(open_to(hamlet, plan.work, plan.owners, taker), start)
  movable.filter(building => {
    door = hamlet.places[building] else return false
    reached.has(door) or Direction.all.any(direction => reached.has(door.toward(direction)))
  })
}

// Each building may move by itself, with those that face it, or with its owner's part of its block.
// Those that are begun stay behind.
fn groups(hamlet: Hamlet, blocks: Blocks, plan: Plan, buildings: [Size]) -> Set<List<Size>> {
  var found = Set<List<Size>>()
  for building in buildings {
    block = blocks.around(building).filter(
      other => plan.owners[other] == plan.owners[building] and may_move(hamlet, plan, other)
    )
    found.add([building])
    found.add(block.filter(other => hamlet.places[other] == hamlet.places[building]))
    found.add(block)
  }

  found
}

// Adds whatever the group would cut off from the giver, such as the rest of a dead end. The giver
// keeps a piece that has a begun building, or else the largest.
fn with_cut_off(hamlet: Hamlet, plan: Plan, giver: Size, taker: Size, group: [Size]) -> List<Size> {
  var after = copy plan
  after.paint(group, taker)
  var parts = pieces(hamlet, after, giver)
  best = parts.find_max_by(piece => {
    (piece.any(building => plan.work.is_begun(building)), plan.work.left_in(hamlet, piece))
  })

  if best is some(kept) { _ = parts.remove(kept) }
  (copy group + parts.flat_map(piece => copy piece)).sorted()
}

// Giving up a few visits may save nothing, if their time is then lost at the end of a day. So this
// adds the nearest buildings at the new border, until the giver's load is under the limit.
fn widen(
  hamlet: Hamlet,
  plan: Plan,
  giver: Size,
  taker: Size,
  limit: Int,
  edit buildings: List<Size>,
) {
  start = buildings[0]
  loop {
    var after = copy plan
    after.paint(buildings, taker)
    if Round.in_plan(hamlet, after, giver).load < limit { return }
    next =
      border(hamlet, after, giver, taker).min_by(other => hamlet.steps(start, other)) else return
    buildings = with_cut_off(hamlet, plan, giver, taker, buildings + [next])
  }
}

// Guesses how far the taker would be over their limit, and then the heavier of the two loads, as if
// all dwellings cost the giver the same.
fn rough_rank(
  hamlet: Hamlet,
  plan: Plan,
  limits: Limits,
  giver: Round,
  taker: Round,
  buildings: [Size],
) -> (Int, Int) {
  moved = giver.load / plan.work.left_in(hamlet, giver.stops) * plan.work.left_in(hamlet, buildings)
  (max(taker.load + moved - limits.taker, 0), max(giver.load - moved, taker.load + moved))
}
