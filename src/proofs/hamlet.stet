// What follows from each distance being the shortest.
part of hamlet

spec fn is_nearest_side(building: Building, reached: Map<Square, u32>, place: Square?) -> Bool {
  (if place is some(door) { is_beside(building.square, door) and reached.has(door) })
    and every side, steps in reached {
      if is_beside(building.square, side) {
        place is some(door) and reached.get(door) is some(fewest) and fewest <= steps
      }
    }
}

proof fn nearest_side_is_door(
  paths: Set<Square>,
  base: Square,
  reached: Map<Square, u32>,
  building: Building,
  place: Square?,
) {
  require every square: Square { is_shortest(paths, base, square, reached.get(square)) }
  require is_nearest_side(building, reached, place)
  claim is_door(paths, base, building, place)

  if place is some(door) and reached.get(door) is some(steps) {
    prove can_walk(paths, base, door, steps) and is_no_side_within(paths, base, building, steps - 1)
  }
}
