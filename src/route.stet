// Puts an area's buildings in the order to walk them, as a loop from the base and back.
import ./hamlet { Hamlet }

// Returns a short order, though not always the shortest. There has to be a path to each building.
pub fn walking_order(hamlet: Hamlet, buildings: [Size]) -> List<Size> {
  claim is_permutation(result, buildings)

  var order = copy buildings
  go_to_nearest(hamlet, edit order)

  // Each change shortens the loop, so this ends.
  loop {
    has_reversed = reverse_stretches(hamlet, edit order)
    has_moved = move_stops(hamlet, edit order)
    if not has_reversed and not has_moved { return order }
  }
}

// The place at a position in the loop, which is the base before the first stop and after the last.
fn place_at(hamlet: Hamlet, order: [Size], position: Int) -> Size {
  order.get(position) else hamlet.base_place()
}

fn go_to_nearest(hamlet: Hamlet, edit order: List<Size>) {
  claim is_permutation(order, old order)

  for next in 0..order.size {
    here = place_at(hamlet, order, next - 1)
    if order[next..].find_min_by(stop => hamlet.steps(here, stop)) is some(nearest) {
      order.swap(next, next + nearest)
    }
  }
}

// Walks a stretch of the loop backward wherever that's shorter, and returns whether any was.
fn reverse_stretches(hamlet: Hamlet, edit order: List<Size>) -> Bool {
  claim is_permutation(order, old order)

  var has_changed = false
  for first in 0..order.size {
    before = place_at(hamlet, order, first - 1)
    for last in first + 1..order.size {
      after = place_at(hamlet, order, last + 1)
      forward = hamlet.steps(before, order[first]) + hamlet.steps(order[last], after)
      backward = hamlet.steps(before, order[last]) + hamlet.steps(order[first], after)
      if backward < forward {
        order[first..last + 1].reverse()
        has_changed = true
      }
    }
  }

  has_changed
}

// Moves each stop to where it's least out of the way, and returns whether any moved.
fn move_stops(hamlet: Hamlet, edit order: List<Size>) -> Bool {
  claim is_permutation(order, old order)

  var has_changed = false
  for from in 0..order.size {
    stop = order.remove(from)
    to = best_position(hamlet, order, stop, from)
    order.insert(to, stop)
    has_changed = has_changed or to != from
  }

  has_changed
}

// Returns where a stop adds the least walking. On a tie it stays at `current`.
fn best_position(hamlet: Hamlet, order: [Size], stop: Size, current: Size) -> Size {
  var best = current, least = detour(hamlet, order, stop, current)
  for position in 0..=order.size {
    added = detour(hamlet, order, stop, position)
    if added < least { (best, least) = (position, added) }
  }

  best
}

fn detour(hamlet: Hamlet, order: [Size], stop: Size, position: Size) -> Int {
  (before, after) = (place_at(hamlet, order, position - 1), place_at(hamlet, order, position))
  hamlet.steps(stop, before) + hamlet.steps(stop, after) - hamlet.steps(before, after)
}
