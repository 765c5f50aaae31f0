// Finds how far it is on foot. Every distance in the program comes from here.
part proofs/walking

import ./ground { Direction, Square }

pub spec fn is_beside(a: Square, b: Square) -> Bool {
  (a.column - b.column).abs() + (a.row - b.row).abs() == 1
}

// Whether there's a walk of exactly this many steps, each to a square beside the last, that never
// leaves the open squares.
pub spec fn can_walk(open: Set<Square>, from: Square, to: Square, steps: Int) -> Bool {
  claim if result { open.has(from) and open.has(to) and steps >= 0 }
  decreases steps

  if steps <= 0 { return steps == 0 and from == to and open.has(to) }
  open.has(to) and any last in open {
    is_beside(last, to) and can_walk(open, from, last, steps - 1)
  }
}

// Whether this is the length of the shortest walk. If it's none, there's no walk at all.
pub spec fn is_shortest(open: Set<Square>, from: Square, to: Square, length: u32?) -> Bool {
  (if length is some(fewest) { can_walk(open, from, to, fewest) }) and every steps: Int {
    if can_walk(open, from, to, steps) { length is some(fewest) and fewest <= steps }
  }
}

// Returns the fewest steps to each square that can be reached without leaving the open ones.
pub fn steps_from(open: Set<Square>, start: Square) -> Map<Square, u32> {
  claim every square, steps in result { can_walk(open, start, square, steps) }
  claim every square: Square { is_shortest(open, start, square, result.get(square)) }

  var found = Map<Square, u32>(), queue = Deque<Square>()
  if not open.has(start) { return found }
  found[start] = 0
  queue.push_back(start)
  while queue.pop_front() is some(square) {
    invariant every known, steps in found { can_walk(open, start, known, steps) }
    invariant found.get(start) == 0
    invariant is_nearest_first(found, queue.items())
    invariant every known, _ in found {
      queue.items().has(known) or is_explored(open, found, known)
    }

    so_far = found.get(square) else panic("a square is queued when it's found")
    for at, direction in Direction.all {
      invariant every known, steps in found { can_walk(open, start, known, steps) }
      invariant found.get(start) == 0 and found.get(square) == so_far
      invariant every _, steps in found { steps <= so_far + 1 }
      invariant every queued in queue.items() {
        found.get(queued) is some(steps) and so_far <= steps
      }

      invariant is_nearest_first(found, queue.items())
      invariant every known, _ in found {
        known == square or queue.items().has(known) or is_explored(open, found, known)
      }

      invariant every done in 0..at {
        every side in open {
          if is_toward(square, Direction.all[done], side) { found.has(side) }
        }
      }

      next = square.toward(direction)
      if open.has(next) and not found.has(next) {
        prove is_beside(square, next) and open.has(square)
        found[next] = so_far + 1
        queue.push_back(next)
      }
    }

    prove is_explored(open, found, square)
  }

  proof all_explored_is_shortest(open, start, found)
  found
}

// Returns the squares of a shortest walk, including both ends. There has to be one.
pub fn squares_between(open: Set<Square>, from: Square, to: Square) -> List<Square> {
  to_go = steps_from(open, to)
  var walk: List<Square> = [from], here = from
  for left in reverse 0..Int(to_go.get(from) else panic("there's no walk")) {
    sides = Direction.all.map(direction => here.toward(direction))
    here = sides.first_where(side => to_go.get(side) == u32(left))
      else panic("each square was found from one that's a step nearer")
    walk.push(here)
  }

  walk
}
