// Why a search that spreads a step at a time finds the shortest walks.
part of walking

spec fn is_toward(from: Square, direction: Direction, to: Square) -> Bool {
  to.column == from.column + direction.columns and to.row == from.row + direction.rows
}

// Each open square beside this one has been found, at most a step further away.
spec fn is_explored(open: Set<Square>, found: Map<Square, u32>, square: Square) -> Bool {
  found.get(square) is some(steps) and every next in open {
    if is_beside(square, next) { found.get(next) is some(further) and further <= steps + 1 }
  }
}

// The queue is in order of distance, and nothing is found more than a step beyond any of it.
spec fn is_nearest_first(found: Map<Square, u32>, queue: [Square]) -> Bool {
  every at, square in queue {
    found.get(square) is some(steps)
      and every _, other in found { other <= steps + 1 }
      and every later in at..queue.size { found.get(queue[later]) is some(more) and steps <= more }
  }
}

proof fn all_explored_is_shortest(open: Set<Square>, start: Square, found: Map<Square, u32>) {
  require found.get(start) == 0, every square, _ in found { is_explored(open, found, square) }
  require every square, steps in found { can_walk(open, start, square, steps) }
  claim every square: Square { is_shortest(open, start, square, found.get(square)) }

  prove every to: Square {
    every steps: Int {
      if can_walk(open, start, to, steps) { found.get(to) is some(fewest) and fewest <= steps }
    }
  } by {
    no_walk_is_shorter(open, start, found, to, steps)
  }
}

proof fn no_walk_is_shorter(
  open: Set<Square>,
  start: Square,
  found: Map<Square, u32>,
  to: Square,
  steps: Int,
) {
  require found.get(start) == 0, every square, _ in found { is_explored(open, found, square) }
  require can_walk(open, start, to, steps)
  claim found.get(to) is some(fewest) and fewest <= steps
  decreases steps

  if steps > 0 {
    prove every last in open {
      if can_walk(open, start, last, steps - 1) {
        found.get(last) is some(fewest) and fewest <= steps - 1
      }
    } by {
      no_walk_is_shorter(open, start, found, last, steps - 1)
    }
  }
}

// One walk can follow another.
pub proof fn walks_join(
  open: Set<Square>,
  from: Square,
  via: Square,
  to: Square,
  first: Int,
  second: Int,
) {
  require can_walk(open, from, via, first), can_walk(open, via, to, second)
  claim can_walk(open, from, to, first + second)
  decreases second

  if second > 0 {
    prove every last in open {
      if can_walk(open, via, last, second - 1) { can_walk(open, from, last, first + second - 1) }
    } by {
      walks_join(open, from, via, last, first, second - 1)
    }
  }
}

// A walk can be made backward.
pub proof fn walk_reverses(open: Set<Square>, from: Square, to: Square, steps: Int) {
  require can_walk(open, from, to, steps)
  claim can_walk(open, to, from, steps)
  decreases steps

  if steps > 0 {
    prove every last in open {
      if is_beside(last, to) and can_walk(open, from, last, steps - 1) {
        can_walk(open, to, from, steps)
      }
    } by {
      walk_reverses(open, from, last, steps - 1)
      walks_join(open, to, last, from, 1, steps - 1)
    }
  }
}
