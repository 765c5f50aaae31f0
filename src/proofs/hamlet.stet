// What follows from each distance being the shortest.
part of hamlet

spec fn is_nearest_side(building: Building, reached: Map<Square, u32>, place: Square?) -> Bool {
  (if place is some(door) { is_beside(building.square, door) and reached.has(door) })
    and every side, steps in reached {
      if is_beside(building.square, side) {
        place is some(door) and reached.get(door) is some(fewest) and fewest <= steps
      }
    }
}

proof fn nearest_side_is_door(
  paths: Set<Square>,
  base: Square,
  reached: Map<Square, u32>,
  building: Building,
  place: Square?,
) {
  require every square: Square { is_shortest(paths, base, square, reached.get(square)) }
  require is_nearest_side(building, reached, place)
  claim is_door(paths, base, building, place)
}

pub proof fn no_distance_to_itself(hamlet: Hamlet, place: Size) {
  claim hamlet.distance(place, place) == 0
}

// Going by way of a third place never saves walking.
pub proof fn no_detour_is_shorter(hamlet: Hamlet, from: Size, via: Size, to: Size) {
  require hamlet.reaches(from), hamlet.reaches(via), hamlet.reaches(to)
  claim hamlet.distance(from, to) <= hamlet.distance(from, via) + hamlet.distance(via, to)

  if hamlet.places[from] is some(start)
      and hamlet.places[via] is some(middle)
      and hamlet.places[to] is some(end) {
    paths = hamlet.ground.paths
    if paths.has(hamlet.base) {
      // Both legs are walks, so together they're one, and it's no shorter than the shortest.
      has_distance(hamlet, from, via)
      has_distance(hamlet, via, to)  // the second leg
      walks_join(paths, start, middle, end, hamlet.distance(from, via), hamlet.distance(via, to))
    }
  }
}

// There's a walk between any two places, if only by way of the base.
proof fn has_distance(hamlet: Hamlet, from: Size, to: Size) {
  require hamlet.reaches(from), hamlet.reaches(to), hamlet.ground.paths.has(hamlet.base)
  claim hamlet.places[from] is some(start)
    and hamlet.places[to] is some(end)
    and can_walk(hamlet.ground.paths, start, end, hamlet.distance(from, to))

  if hamlet.places[from] is some(start) and hamlet.places[to] is some(end) {
    paths = hamlet.ground.paths
    prove every back: u32 {
      every out: u32 {
        if can_walk(paths, hamlet.base, start, back) and can_walk(paths, hamlet.base, end, out) {
          hamlet.distances[from][to] is not none
        }
      }
    } by {
      walk_reverses(paths, hamlet.base, start, back)
      walks_join(paths, start, hamlet.base, end, back, out)
    }
  }
}
