// Searches for border transfers, in the order that `suggest` gives. In each search, `proposals`
// guesses what might help, and `judge` decides what may be shown.
import ./blocks { Blocks }
import ./hamlet { Hamlet }
import ./judge { Limits, judge }
import ./lists { Lists, Round, are_rounds_of }
import ./plan { Plan }
import ./proposals { Scope, border, proposals }
import ./suggestion {
  Move, Suggestion, Transfer, eases, is_good_advice, is_sound, sound_steps_harm_nobody,
}
import ./terms { Terms }

// Working out a transfer's routes is the slow part, so the search stops once this many have passed.
const enough = 24
const max_shown = 4

// If the first search finds nothing, many more follow. Each of those tries only this many groups.
const later_tries = 24

// The ways to ease a worker's load.
type Way =
  | direct         // a building or a block at the border goes to a worker who has room
  | widened        // so do the ones behind it, until that saves the giver something
  | in_two_steps   // a neighbour first passes something on, to make room
  | between_ties   // the taker has the heaviest load too
  | taker_on_time  // like `widened`, but the taker mustn't end up late

// Returns a few ways to ease the heaviest load, the best first. If there are none, they're for the
// heaviest of the other late workers who can be eased.
pub fn suggest(hamlet: Hamlet, blocks: Blocks, plan: Plan, lists: Lists) -> List<Suggestion> {
  proved require are_rounds_of(hamlet, plan, lists.rounds)
  claim every suggestion in result { is_good_advice(hamlet, plan, lists.rounds, suggestion) }

  heaviest = lists.heaviest()
  var found = List<Suggestion>()
  for giver in heaviest {
    found.append(
      first_found(hamlet, blocks, plan, lists, [giver], [:direct, :widened, :in_two_steps])
    )
  }

  if found.is_empty() {
    found = first_found(hamlet, blocks, plan, lists, heaviest, [:between_ties])
  }

  if found.is_empty() {
    late = lists.crew()
      .filter(worker => lists.rounds[worker].warnings.has(:late) and not heaviest.has(worker))
      .sorted_by(worker => -lists.rounds[worker].load)
    found = first_found(hamlet, blocks, plan, lists, late, [:taker_on_time])
  }

  found.sort_by(suggestion => rank(suggestion.relief))
  found.truncate(max_shown)
  found
}

fn Way.scope(self, lists: Lists) -> Scope {
  match self {
    :direct => Scope { takers: lists.crew() }
    :widened | :taker_on_time => Scope { takers: lists.crew(), tries: later_tries, widens: true }
    :in_two_steps => Scope { takers: lists.crew(), tries: later_tries }

    // A load can drop as its area grows, since the days then end at other stops. So a worker who
    // has no room may still be able to take something.
    :between_ties => Scope { takers: lists.heaviest(), tries: later_tries, needs_room: false }
  }
}

// Both workers have to end under the load that's being eased.
fn Way.limits(self, terms: Terms, load: Int) -> Limits {
  // A worker who needs exactly the time before the plane is on time, and a minute more is late.
  least_late_load = terms.minutes_before_plane() + 1
  Limits { giver: load, taker: if self is :taker_on_time { least_late_load } else { load } }
}

// Tries each way for each giver in turn, and returns what's found by the first that finds anything.
fn first_found(
  hamlet: Hamlet,
  blocks: Blocks,
  plan: Plan,
  lists: Lists,
  givers: [Size],
  ways: [Way],
) -> List<Suggestion> {
  proved require are_rounds_of(hamlet, plan, lists.rounds)

  // Only the heaviest load may be eased by making somebody late.
  proved require every giver in givers {
    lists.has_heaviest_load(giver) or every way in ways { way is :taker_on_time }
  }

  claim every suggestion in result { is_good_advice(hamlet, plan, lists.rounds, suggestion) }

  rounds = lists.rounds
  for giver in givers {
    load = rounds[giver].load
    for way in ways {
      (limits, scope) = (way.limits(plan.terms, load), way.scope(lists))
      found = if way is :in_two_steps {
        after_making_room(hamlet, blocks, plan, rounds, giver, limits, scope)
      } else {
        moves_from(hamlet, blocks, plan, rounds, giver, limits, scope)
          .map(relief => Suggestion { relief })
      }

      prove every suggestion in found { is_good_advice(hamlet, plan, rounds, suggestion) } by {
        sound_steps_harm_nobody(hamlet, plan, rounds, load, suggestion)
      }

      if not found.is_empty() { return found }
    }
  }

  []
}

// Returns the suggestions in which a neighbour passes something on, and the giver then has a move.
fn after_making_room(
  hamlet: Hamlet,
  blocks: Blocks,
  plan: Plan,
  rounds: [Round],
  giver: Size,
  limits: Limits,
  scope: Scope,
) -> List<Suggestion> {
  proved require giver < rounds.size and limits.giver == rounds[giver].load
  claim every suggestion in result { eases(hamlet, plan, rounds, limits.giver, suggestion) }

  var found = List<Suggestion>()
  for neighbour in 0..rounds.size {
    if neighbour == giver or border(hamlet, plan, giver, neighbour).is_empty() { continue }
    for first in moves_from(hamlet, blocks, plan, rounds, neighbour, limits, scope) {
      var then = copy rounds
      (then[neighbour], then[first.transfer.taker]) = (first.giver, first.taker)

      // Nobody else has any more room than before, or a new border.
      changed = Scope { ..scope, takers: [neighbour, first.transfer.taker] }
      reliefs = moves_from(hamlet, blocks, first.plan, then, giver, limits, changed)
      if reliefs.first() is some(relief) { found.push(Suggestion { preparation: first, relief }) }
    }
  }

  found
}

// Returns the giver's best few moves that leave both loads under their limits.
fn moves_from(
  hamlet: Hamlet,
  blocks: Blocks,
  plan: Plan,
  rounds: [Round],
  giver: Size,
  limits: Limits,
  scope: Scope,
) -> List<Move> {
  claim every move in result {
    move.transfer.giver == giver
      and is_sound(hamlet, plan, limits.giver, move)
      and move.taker.load < limits.taker
  }

  var found = List<Move>()
  for (taker, buildings) in proposals(hamlet, blocks, plan, rounds, giver, limits, scope) {
    if found.size == enough { break }
    if judge(hamlet, plan, limits, Transfer { giver, taker, buildings }) is some(move) {
      found.push(move)
    }
  }

  found.sort_by(move => rank(move))
  found.truncate(max_shown)
  found
}

// The best move leaves the heavier of its two loads lightest, and then their total.
fn rank(move: Move) -> (Int, Int) {
  (max(move.giver.load, move.taker.load), move.giver.load + move.taker.load)
}
