// What a suggested transfer is, and what it promises. The promises are spec functions, which the
// claims of `judge` and `transfers.suggest` are written in.
part proofs/suggestion

import ./areas { is_one_piece }
import ./hamlet { Hamlet }
import ./lists { Round, are_rounds_of, is_round_of }
import ./plan { Plan }

pub data Transfer { giver: Size, taker: Size, buildings: List<Size> }

// A transfer, the plan that it leads to, and the two workers' rounds in that plan.
pub data Move { transfer: Transfer, plan: Plan, giver: Round, taker: Round }

// `relief` is a move from the worker who's eased. If that's the heaviest load, and its taker has no
// room for it yet, a `preparation` comes first, in which the taker passes something on.
pub data Suggestion { preparation: Move? = none, relief: Move }

pub fn Suggestion.moves(self) -> List<Move> {
  if @preparation is some(first) { [first, @relief] } else { [@relief] }
}

// Only the transfer's buildings change hands, and each goes from the giver to the taker. The crew,
// their absent buildings, the terms, the day and the counts stay as they were.
spec fn moves_only(transfer: Transfer, before: Plan, after: Plan) -> Bool {
  after.workers == before.workers
    and after.absent == before.absent
    and after.terms == before.terms
    and after.today == before.today
    and after.work == before.work
    and after.owners.size == before.owners.size
    and every building, owner in before.owners {
      if transfer.buildings.has(building) {
        owner == transfer.giver and after.owners[building] == transfer.taker
      } else {
        after.owners[building] == owner
      }
    }
}

// Something moves, and all that does has a path and isn't begun. Both areas are connected
// afterward, and the loads of those areas are under the limit.
pub spec fn is_sound(hamlet: Hamlet, plan: Plan, limit: Int, move: Move) -> Bool {
  move.transfer.buildings.size > 0
    and every building in move.transfer.buildings {
      hamlet.reaches(building) and plan.work.count_at(building) == 0
    }
    and move.transfer.giver != move.transfer.taker
    and moves_only(move.transfer, plan, move.plan)
    and is_round_of(hamlet, move.plan, move.transfer.giver, move.giver)
    and is_round_of(hamlet, move.plan, move.transfer.taker, move.taker)
    and is_one_piece(hamlet, move.plan.work, move.plan.owners, move.transfer.giver)
    and is_one_piece(hamlet, move.plan.work, move.plan.owners, move.transfer.taker)
    and move.giver.load < limit
    and move.taker.load < limit
}

pub spec fn eases(
  hamlet: Hamlet,
  plan: Plan,
  rounds: [Round],
  load: Int,
  suggestion: Suggestion,
) -> Bool {
  rounds.get(suggestion.relief.transfer.giver) is some(eased)
    and eased.load == load
    and match suggestion.preparation {
      none => is_sound(hamlet, plan, load, suggestion.relief)
      some(first) => is_sound(hamlet, plan, load, first)
        and is_sound(hamlet, first.plan, load, suggestion.relief)
    }
}

// The load that's eased is the heaviest. Or else it's a late one, and there's a single step, whose
// taker isn't late afterward.
spec fn is_called_for(plan: Plan, rounds: [Round], load: Int, suggestion: Suggestion) -> Bool {
  rounds.all(round => round.load <= load)
    or (suggestion.preparation is none
      and suggestion.relief.taker.load <= plan.terms.time_allowed() < load)
}

// The round that a suggestion gives a worker once all of it is made, or none if they take no part.
pub spec fn Suggestion.round_for(self, worker: Size) -> Round? {
  if @relief.round_for(worker) is some(round) { return round }
  (try @preparation).round_for(worker)
}

spec fn Move.round_for(self, worker: Size) -> Round? {
  if worker == @transfer.giver { @giver } else if worker == @transfer.taker { @taker } else { none }
}

// How the whole crew is left once all of a suggestion is made. Whoever takes part has a connected
// area, and less than the load that's eased. Everybody else has the round that they had, even if
// its load is as heavy, and an area that was connected still is.
pub spec fn harms_nobody(
  hamlet: Hamlet,
  plan: Plan,
  rounds: [Round],
  load: Int,
  suggestion: Suggestion,
) -> Bool {
  after = suggestion.relief.plan
  every worker, before in rounds {
    match suggestion.round_for(worker) {
      some(round) => is_round_of(hamlet, after, worker, round)
        and round.load < load
        and is_one_piece(hamlet, after.work, after.owners, worker)
      none => is_round_of(hamlet, after, worker, before)
        and if is_one_piece(hamlet, plan.work, plan.owners, worker) {
          is_one_piece(hamlet, after.work, after.owners, worker)
        }
    }
  }
}

// Rules 3, 4 and 8 of NOTES.md, for a plan that has these rounds.
pub spec fn is_good_advice(
  hamlet: Hamlet,
  plan: Plan,
  rounds: [Round],
  suggestion: Suggestion,
) -> Bool {
  rounds.get(suggestion.relief.transfer.giver) is some(eased)
    and is_called_for(plan, rounds, eased.load, suggestion)
    and eases(hamlet, plan, rounds, eased.load, suggestion)
    and harms_nobody(hamlet, plan, rounds, eased.load, suggestion)
    and leaves_begun_work(plan, suggestion.relief.plan)
}

// Every count is as it was, and whoever began a building still has it.
pub spec fn leaves_begun_work(before: Plan, after: Plan) -> Bool {
  after.work == before.work and every building, owner in before.owners {
    if before.work.count_at(building) > 0 { after.is_owner(owner, building) }
  }
}

// This worker now has less, and no other round has changed without ending under their old load.
// Either that was the heaviest, or they were late and nobody has become so.
pub spec fn is_lighter(before: [Round], after: [Round], eased: Size, time_allowed: Int) -> Bool {
  after.size == before.size
    and eased < before.size
    and after[eased].load < before[eased].load
    and every worker, round in before {
      after[worker] == round or after[worker].load < before[eased].load
    }
    and (before.all(round => round.load <= before[eased].load)
      or (before[eased].load > time_allowed and every worker, round in before {
        if after[worker].load > time_allowed { round.load > time_allowed }
      }))
}
