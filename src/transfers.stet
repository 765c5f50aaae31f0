// Suggests border transfers. The search only proposes, and `judge` decides what may be shown.
import ./blocks { Blocks }
import ./hamlet { Hamlet }
import ./judge { Limits, judge }
import ./lists { Round, are_rounds_of }
import ./plan { Plan }
import ./proposals { Scope, border, proposals }
import ./suggestion {
  Move, Suggestion, Transfer, eases, harms_nobody, is_good_advice, is_sound,
  sound_steps_harm_nobody,
}

// Working out a transfer's routes is the slow part, so the search stops once this many have passed.
const enough = 24
const max_shown = 4

// If the first search finds nothing, many more follow. Each of those tries only this many groups.
const later_tries = 24

// Returns a few ways to ease the heaviest load, the best first. If there are none, they're for the
// heaviest of the other late workers who can be eased.
pub fn suggest(hamlet: Hamlet, blocks: Blocks, plan: Plan, rounds: [Round]) -> List<Suggestion> {
  proved require are_rounds_of(hamlet, plan, rounds)
  claim every suggestion in result { is_good_advice(hamlet, plan, rounds, suggestion) }

  heaviest = rounds.map(round => round.load).max() else return []
  var found = List<Suggestion>()
  for giver, round in rounds {
    invariant every suggestion in found { eases(hamlet, plan, rounds, heaviest, suggestion) }

    if round.load == heaviest {
      found.append(ways_to_ease(hamlet, blocks, plan, rounds, giver))
    }
  }

  if found.is_empty() {
    found = between_the_heaviest(hamlet, blocks, plan, rounds, heaviest)
  }

  if found.is_empty() {
    return for_a_late_worker(hamlet, blocks, plan, rounds, heaviest)
  }

  found.sort_by(suggestion => rank(suggestion.relief))
  found.truncate(max_shown)
  prove every suggestion in found { harms_nobody(hamlet, plan, rounds, heaviest, suggestion) } by {
    sound_steps_harm_nobody(hamlet, plan, rounds, heaviest, suggestion)
  }

  found
}

// A load can drop as its area grows, since the days then end at other stops. So one of those who
// tie for the heaviest may still be able to take from another.
fn between_the_heaviest(
  hamlet: Hamlet,
  blocks: Blocks,
  plan: Plan,
  rounds: [Round],
  heaviest: Int,
) -> List<Suggestion> {
  claim every suggestion in result { eases(hamlet, plan, rounds, heaviest, suggestion) }

  crew: List<Size> = List.filled_by(rounds.size, worker => worker)
  tied = Scope {
    takers: crew.filter(worker => rounds[worker].load == heaviest),
    tries: later_tries,
    needs_room: false,
  }

  limits = Limits { giver: heaviest, taker: heaviest }
  for giver in tied.takers {
    found = moves_from(hamlet, blocks, plan, rounds, giver, limits, tied)
    if not found.is_empty() { return found.map(relief => Suggestion { relief }) }
  }

  []
}

// Goes through the late workers who have less than the heaviest load, until one can be eased.
fn for_a_late_worker(
  hamlet: Hamlet,
  blocks: Blocks,
  plan: Plan,
  rounds: [Round],
  heaviest: Int,
) -> List<Suggestion> {
  proved require are_rounds_of(hamlet, plan, rounds)
  claim every suggestion in result { is_good_advice(hamlet, plan, rounds, suggestion) }

  time = plan.terms.minutes_before_plane()
  crew: List<Size> = List.filled_by(rounds.size, worker => worker)
  late = crew.filter(worker => time < rounds[worker].load < heaviest)
  anybody = Scope { takers: crew, tries: later_tries, widens: true }
  for giver in late.sorted_by(worker => -rounds[worker].load) {
    load = rounds[giver].load
    limits = Limits { giver: load, taker: time + 1 }
    found = moves_from(hamlet, blocks, plan, rounds, giver, limits, anybody)
      .map(relief => Suggestion { relief })
    prove every suggestion in found { harms_nobody(hamlet, plan, rounds, load, suggestion) } by {
      sound_steps_harm_nobody(hamlet, plan, rounds, load, suggestion)
    }

    if not found.is_empty() { return found }
  }

  []
}

fn rank(move: Move) -> (Int, Int) {
  (max(move.giver.load, move.taker.load), move.giver.load + move.taker.load)
}

fn ways_to_ease(
  hamlet: Hamlet,
  blocks: Blocks,
  plan: Plan,
  rounds: [Round],
  giver: Size,
) -> List<Suggestion> {
  require giver < rounds.size
  claim every suggestion in result { eases(hamlet, plan, rounds, rounds[giver].load, suggestion) }

  load = rounds[giver].load
  limits = Limits { giver: load, taker: load }
  crew: List<Size> = List.filled_by(rounds.size, worker => worker)
  direct = moves_from(hamlet, blocks, plan, rounds, giver, limits, Scope { takers: crew })
  if not direct.is_empty() { return direct.map(relief => Suggestion { relief }) }

  anybody = Scope { takers: crew, tries: later_tries }
  wider = moves_from(hamlet, blocks, plan, rounds, giver, limits, Scope { ..anybody, widens: true })
  if not wider.is_empty() { return wider.map(relief => Suggestion { relief }) }

  var found = List<Suggestion>()
  for neighbour in 0..rounds.size {
    invariant every suggestion in found { eases(hamlet, plan, rounds, load, suggestion) }

    if neighbour == giver or border(hamlet, plan, giver, neighbour).is_empty() { continue }
    for first in moves_from(hamlet, blocks, plan, rounds, neighbour, limits, anybody) {
      var then = copy rounds
      (then[neighbour], then[first.transfer.taker]) = (first.giver, first.taker)

      // Nobody else has any more room than before, or a new border.
      changed = Scope { takers: [neighbour, first.transfer.taker], tries: later_tries }
      reliefs = moves_from(hamlet, blocks, first.plan, then, giver, limits, changed)
      if reliefs.first() is some(relief) { found.push(Suggestion { preparation: first, relief }) }
    }
  }

  found
}

// Returns the giver's best few moves that leave both loads under their limits.
fn moves_from(
  hamlet: Hamlet,
  blocks: Blocks,
  plan: Plan,
  rounds: [Round],
  giver: Size,
  limits: Limits,
  scope: Scope,
) -> List<Move> {
  claim every move in result {
    move.transfer.giver == giver
      and is_sound(hamlet, plan, limits.giver, move)
      and move.taker.load < limits.taker
  }

  var found = List<Move>()
  for (taker, buildings) in proposals(hamlet, blocks, plan, rounds, giver, limits, scope) {
    if found.size == enough { break }
    if judge(hamlet, plan, limits, Transfer { giver, taker, buildings }) is some(move) {
      found.push(move)
    }
  }

  found.sort_by(move => rank(move))
  found.truncate(max_shown)
  found
}
