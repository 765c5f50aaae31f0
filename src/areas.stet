// Whether an area hangs together. NOTES.md says what "connected by paths" means here.
import ./ground { Square }
import ./hamlet { Hamlet }
import ./plan { Plan }
import ./walking { can_walk, steps_from }
import ./work { Work }

spec fn has_door_at(hamlet: Hamlet, building: Int, square: Square) -> Bool {
  hamlet.places.get(building) is some(some(door)) and door == square
}

// A worker may pass a square of path unless only other workers have doors there. A finished
// building's door counts only for its own worker.
spec fn may_pass(
  hamlet: Hamlet,
  work: Work,
  owners: [Size?],
  worker: Size,
  square: Square,
) -> Bool {
  is_own = any building, owner in owners {
    owner == worker and has_door_at(hamlet, building, square)
  }

  is_taken = any building, owner in owners {
    owner is not none
      and work.left_at(hamlet, building) > 0
      and has_door_at(hamlet, building, square)
  }

  hamlet.ground.paths.has(square) and (is_own or not is_taken)
}

spec fn reaches_door(hamlet: Hamlet, open: Set<Square>, start: Square, building: Int) -> Bool {
  hamlet.places.get(building) is some(some(door))
    and any steps: u32 { can_walk(open, start, door, steps) }
}

spec fn is_joined_by(
  hamlet: Hamlet,
  work: Work,
  owners: [Size?],
  worker: Size,
  open: Set<Square>,
  start: Square,
) -> Bool {
  every square in open { may_pass(hamlet, work, owners, worker, square) }
    and every building, owner in owners {
      if owner == worker and hamlet.reaches(building) and work.left_at(hamlet, building) > 0 {
        reaches_door(hamlet, open, start, building)
      }
    }
}

// From some one spot, the worker can walk to the door of each of their unfinished buildings, by
// squares that they may pass. A building with no path has no door.
pub spec fn is_one_piece(hamlet: Hamlet, work: Work, owners: [Size?], worker: Size) -> Bool {
  any open: Set<Square> {
    any start: Square { is_joined_by(hamlet, work, owners, worker, open, start) }
  }
}

// Returns the squares that a worker may pass.
pub fn open_to(hamlet: Hamlet, work: Work, owners: [Size?], worker: Size) -> Set<Square> {
  claim every square in result { may_pass(hamlet, work, owners, worker, square) }

  var own = Set<Square>(), taken = Set<Square>()
  for at, owner in owners {
    invariant every square in own {
      any building, holder in owners { holder == worker and has_door_at(hamlet, building, square) }
    }

    invariant every building in 0..at {
      if owners[building] is not none
          and work.left_at(hamlet, building) > 0
          and hamlet.places.get(building) is some(some(door)) {
        taken.has(door)
      }
    }

    door = hamlet.places[at] else continue
    if owner is not none and not work.is_finished(hamlet, at) { taken.add(door) }
    if owner == worker { own.add(door) }
  }

  hamlet.ground.paths.filter(square => own.has(square) or not taken.has(square))
}

// Returns the door of a worker's first unfinished building that has one.
pub fn first_door(hamlet: Hamlet, plan: Plan, worker: Size) -> Square? {
  for building, owner in plan.owners {
    if owner == worker
        and not plan.work.is_finished(hamlet, building)
        and hamlet.places[building] is some(door) {
      return door
    }
  }

  none
}

pub fn is_connected(hamlet: Hamlet, plan: Plan, worker: Size) -> Bool {
  claim if result { is_one_piece(hamlet, plan.work, plan.owners, worker) }

  open = open_to(hamlet, plan.work, plan.owners, worker)
  start = first_door(hamlet, plan, worker) else hamlet.base
  reached = steps_from(open, start)
  for at, owner in plan.owners {
    if owner == worker
        and not plan.work.is_finished(hamlet, at)
        and hamlet.places[at] is some(door)
        and not reached.has(door) {
      return false
    }
  }

  // These are the squares and the spot that `is_one_piece` asks for.
  prove is_joined_by(hamlet, plan.work, plan.owners, worker, open, start)
  true
}

// Returns the connected pieces of what's left of a worker's area. A building with no path is in
// none of them.
pub fn pieces(hamlet: Hamlet, plan: Plan, worker: Size) -> List<List<Size>> {
  open = open_to(hamlet, plan.work, plan.owners, worker)
  var found = List<List<Size>>(), piece_at = Map<Square, Size>()
  for building in plan.unfinished(hamlet, worker) {
    door = hamlet.places[building] else continue
    if piece_at.get(door) is some(piece) {
      found[piece].push(building)
    } else {
      for square, _ in steps_from(open, door) { piece_at[square] = found.size }
      found.push([building])
    }
  }

  found
}
