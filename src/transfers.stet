// Suggests border transfers. The search only proposes, and `judge` decides what may be shown.
import ./areas { is_connected, is_one_piece, open_to, pieces }
import ./blocks { Blocks }
import ./ground { Direction }
import ./hamlet { Hamlet }
import ./lists { Lists, Round }
import ./plan { Plan }
import ./walking { steps_from }

// Working out a transfer's routes is the slow part, so the search stops once this many have passed.
const enough = 24
const max_shown = 4

pub data Transfer { giver: Size, taker: Size, buildings: List<Size> }

// A transfer, the plan that it leads to, and the two workers' rounds in that plan.
pub data Suggestion { transfer: Transfer, plan: Plan, giver: Round, taker: Round }

// Only the transfer's buildings change hands, and each goes from the giver to the taker.
spec fn moves_only(transfer: Transfer, before: Plan, after: Plan) -> Bool {
  after.owners.size == before.owners.size and every building, owner in before.owners {
    if transfer.buildings.has(building) {
      owner == transfer.giver and after.owners[building] == transfer.taker
    } else {
      after.owners[building] == owner
    }
  }
}

spec fn is_sound(hamlet: Hamlet, plan: Plan, heaviest: Int, suggestion: Suggestion) -> Bool {
  moves_only(suggestion.transfer, plan, suggestion.plan)
    and is_one_piece(hamlet, suggestion.plan.owners, suggestion.transfer.giver)
    and is_one_piece(hamlet, suggestion.plan.owners, suggestion.transfer.taker)
    and suggestion.giver.load < heaviest
    and suggestion.taker.load < heaviest
}

// Returns a few transfers from whoever has the heaviest load, the best first.
pub fn suggest(hamlet: Hamlet, blocks: Blocks, plan: Plan, lists: Lists) -> List<Suggestion> {
  claim every suggestion in result {
    lists.rounds.get(suggestion.transfer.giver) is some(eased)
      and every round in lists.rounds { round.load <= eased.load }
      and is_sound(hamlet, plan, eased.load, suggestion)
  }

  heaviest = lists.rounds.map(round => round.load).max() else return []
  var found = List<Suggestion>()
  for transfer in proposals(hamlet, blocks, plan, lists, heaviest) {
    invariant every suggestion in found {
      lists.rounds.get(suggestion.transfer.giver) is some(eased)
        and eased.load == heaviest
        and is_sound(hamlet, plan, heaviest, suggestion)
    }

    if found.size == enough { break }
    if lists.rounds[transfer.giver].load != heaviest { continue }
    if judge(hamlet, plan, heaviest, transfer) is some(suggestion) { found.push(suggestion) }
  }

  found.sort_by(each => (max(each.giver.load, each.taker.load), each.giver.load + each.taker.load))
  found.truncate(max_shown)
  found
}

fn judge(hamlet: Hamlet, plan: Plan, heaviest: Int, transfer: Transfer) -> Suggestion? {
  claim if result is some(suggestion) {
    suggestion.transfer == transfer and is_sound(hamlet, plan, heaviest, suggestion)
  }

  if not transfer.buildings.all(building => plan.owners[building] == transfer.giver) { return none }
  var after = copy plan
  after.paint(transfer.buildings, transfer.taker)
  if not is_connected(hamlet, after, transfer.giver) { return none }
  if not is_connected(hamlet, after, transfer.taker) { return none }

  taker = Round.of(hamlet, plan.terms, after.area(transfer.taker))
  if taker.load >= heaviest { return none }
  giver = Round.of(hamlet, plan.terms, after.area(transfer.giver))
  if giver.load >= heaviest { return none }
  Suggestion { transfer, plan: after, giver, taker }
}

// Returns the transfers that are worth judging, the most promising first.
fn proposals(
  hamlet: Hamlet,
  blocks: Blocks,
  plan: Plan,
  lists: Lists,
  heaviest: Int,
) -> List<Transfer> {
  // Workers who have nothing yet would all be offered the same, so only the first is.
  first_idle = lists.rounds.find_where(round => round.stops.is_empty())
  var transfers = Set<Transfer>()
  for giver, given in lists.rounds {
    if given.load < heaviest { continue }
    for taker, taken in lists.rounds {
      if taken.load >= heaviest or (taken.stops.is_empty() and first_idle != taker) { continue }
      for group in groups(hamlet, blocks, plan, border(hamlet, plan, giver, taker)) {
        transfers.add(Transfer {
          giver,
          taker,
          buildings: with_cut_off(hamlet, plan, giver, taker, group),
        })
      }
    }
  }

  transfers.keys().sorted_by(transfer => rough_load(hamlet, lists, transfer))
}

// Returns the giver's buildings that the taker can walk up to. A taker with no area can start at
// any of them.
fn border(hamlet: Hamlet, plan: Plan, giver: Size, taker: Size) -> List<Size> {
  home = plan.owners.find(taker) else return plan.area(giver)
  start = hamlet.places[home] else return []
  reached = steps_from(open_to(hamlet, plan.owners, taker), start)
  plan.area(giver).filter(building => {
    door = hamlet.places[building] else return false
    reached.has(door) or Direction.all.any(direction => reached.has(door.toward(direction)))
  })
}

// Each building may move by itself, with those that face it, or with its owner's part of its block.
fn groups(hamlet: Hamlet, blocks: Blocks, plan: Plan, buildings: [Size]) -> Set<List<Size>> {
  var found = Set<List<Size>>()
  for building in buildings {
    block = blocks.around(building).filter(other => plan.owners[other] == plan.owners[building])
    found.add([building])
    found.add(block.filter(other => hamlet.places[other] == hamlet.places[building]))
    found.add(block)
  }

  found
}

// Adds whatever the group would cut off from the giver's largest piece, such as the rest of a dead
// end.
fn with_cut_off(hamlet: Hamlet, plan: Plan, giver: Size, taker: Size, group: [Size]) -> List<Size> {
  var after = copy plan
  after.paint(group, taker)
  var parts = pieces(hamlet, after, giver)
  if parts.find_max_by(piece => hamlet.dwellings_in(piece)) is some(kept) { _ = parts.remove(kept) }
  (copy group + parts.flat_map(piece => copy piece)).sorted()
}

// Guesses the heavier of the two loads afterward, as if all dwellings cost the giver the same.
fn rough_load(hamlet: Hamlet, lists: Lists, transfer: Transfer) -> Int {
  (giver, taker) = (lists.rounds[transfer.giver], lists.rounds[transfer.taker])
  moved = giver.load / hamlet.dwellings_in(giver.stops) * hamlet.dwellings_in(transfer.buildings)
  max(giver.load - moved, taker.load + moved)
}
