// Why checking each step's two workers is enough for the whole crew.
part of suggestion

pub proof fn sound_steps_harm_nobody(
  hamlet: Hamlet,
  plan: Plan,
  rounds: [Round],
  load: Int,
  suggestion: Suggestion,
) {
  require are_rounds_of(hamlet, plan, rounds), eases(hamlet, plan, rounds, load, suggestion)
  claim harms_nobody(hamlet, plan, rounds, load, suggestion)

  match suggestion.preparation {
    none => leaves_the_others(hamlet, plan, suggestion.relief)
    some(first) => {
      leaves_the_others(hamlet, plan, first)
      leaves_the_others(hamlet, first.plan, suggestion.relief)
    }
  }
}

proof fn leaves_the_others(hamlet: Hamlet, plan: Plan, move: Move) {
  require moves_only(move.transfer, plan, move.plan)
  claim every worker: Size {
    if move.round_for(worker) is none and is_one_piece(hamlet, plan.work, plan.owners, worker) {
      is_one_piece(hamlet, move.plan.work, move.plan.owners, worker)
    }
  }

  claim every worker: Size {
    every round: Round {
      if move.round_for(worker) is none and is_round_of(hamlet, plan, worker, round) {
        is_round_of(hamlet, move.plan, worker, round)
      }
    }
  }
}

pub proof fn good_advice_lightens(
  hamlet: Hamlet,
  plan: Plan,
  before: [Round],
  suggestion: Suggestion,
  after: [Round],
) {
  require are_rounds_of(hamlet, plan, before), is_good_advice(hamlet, plan, before, suggestion)
  require are_rounds_of(hamlet, suggestion.relief.plan, after)
  claim is_lighter(before, after, suggestion.relief.transfer.giver, plan.terms.time_allowed())

  prove after.size == before.size
}
