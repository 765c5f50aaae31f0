// The check that each step of a suggestion has to pass. The search may propose anything, so this
// is the part of it that has to be right.
import ./areas { is_connected }
import ./hamlet { Hamlet }
import ./lists { Round }
import ./plan { Plan }
import ./suggestion { Move, Transfer, is_sound }

// What a move has to leave each worker's load under.
pub data Limits { giver: Int, taker: Int } where taker <= giver

pub fn may_move(hamlet: Hamlet, plan: Plan, building: Size) -> Bool {
  hamlet.has_path_to(building) and not plan.work.is_begun(building)
}

// Returns the move that a transfer makes, or none if it may not be suggested.
pub fn judge(hamlet: Hamlet, plan: Plan, limits: Limits, transfer: Transfer) -> Move? {
  claim if result is some(move) {
    move.transfer == transfer
      and is_sound(hamlet, plan, limits.giver, move)
      and move.taker.load < limits.taker
  }

  if transfer.buildings.is_empty() or transfer.giver == transfer.taker { return none }
  if not transfer.buildings.all(building => plan.owners[building] == transfer.giver) { return none }
  if not transfer.buildings.all(building => may_move(hamlet, plan, building)) { return none }
  var after = copy plan
  after.paint(transfer.buildings, transfer.taker)
  if not is_connected(hamlet, after, transfer.giver) { return none }
  if not is_connected(hamlet, after, transfer.taker) { return none }

  taker = Round.in_plan(hamlet, after, transfer.taker)
  if taker.load >= limits.taker { return none }
  giver = Round.in_plan(hamlet, after, transfer.giver)
  if giver.load >= limits.giver { return none }
  Move { transfer, plan: after, giver, taker }
}
