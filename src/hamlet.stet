// The settlement as its map gives it. Nothing here changes while the program runs.
part proofs/hamlet

import ./ground { Direction, Ground, Square }
import ./walking { can_walk, is_beside, is_shortest, steps_from, walk_reverses, walks_join }

pub type Dwellings = Int where 1 <= it <= 10_000
pub type Scale = Int where 1 <= it <= 10_000

pub data Building { name: Text, square: Square, dwellings: Dwellings }

// A building that nobody lives in, such as the school. It helps to find the way, and isn't visited.
pub data Landmark { name: Text, square: Square }

// Elsewhere a building is known by its position in `buildings`. A *place* is such a position, which
// stands for the building's door, or else `base_place()`.
pub type Hamlet {
  pub readonly name: Text,
  pub readonly metres_per_square: Scale,
  pub readonly ground: Ground,
  pub readonly base: Square,  // where the crew starts and ends each day
  pub readonly buildings: List<Building>,
  pub readonly landmarks: List<Landmark>,

  // The square of each place. It's none for a building that no path from the base passes.
  pub readonly places: List<Square?>,
  distances: List<List<u32?>>,
}
  claim @places.size == @buildings.size + 1 and @places[@buildings.size] == @base
  claim every at, building in @buildings { is_door(@ground.paths, @base, building, @places[at]) }
  claim are_walks(@ground.paths, @places, @distances)

// A door is beside its building, and can be walked to from the base. No other side is nearer, and a
// building lacks a door only if none of its sides can be walked to.
spec fn is_door(paths: Set<Square>, base: Square, building: Building, place: Square?) -> Bool {
  opaque

  match place {
    some(door) => is_beside(building.square, door) and any steps: u32 {
      can_walk(paths, base, door, steps) and is_no_side_within(paths, base, building, steps - 1)
    }
    none => every steps: Int { is_no_side_within(paths, base, building, steps) }
  }
}

spec fn is_no_side_within(
  paths: Set<Square>,
  base: Square,
  building: Building,
  limit: Int,
) -> Bool {
  every side: Square {
    every steps: Int {
      if is_beside(building.square, side) and can_walk(paths, base, side, steps) { steps > limit }
    }
  }
}

spec fn is_walk(paths: Set<Square>, from: Square?, to: Square?, distance: u32?) -> Bool {
  if from is some(start) and to is some(end) {
    is_shortest(paths, start, end, distance)
  } else {
    distance is none
  }
}

spec fn are_walks(paths: Set<Square>, places: [Square?], distances: [List<u32?>]) -> Bool {
  distances.size == places.size and every from, row in distances {
    row.size == places.size
      and every to, distance in row { is_walk(paths, places[from], places[to], distance) }
  }
}

pub fn Hamlet.new(
  take name: Text,
  metres_per_square: Scale,
  take ground: Ground,
  base: Square,
  take buildings: List<Building>,
  take landmarks: List<Landmark>,
) -> Hamlet {
  reached = steps_from(ground.paths, base)
  var places = buildings.map(building => door_of(building, reached))
  prove every at, building in buildings { is_door(ground.paths, base, building, places[at]) } by {
    nearest_side_is_door(ground.paths, base, reached, building, places[at])
  }

  places.push(base)
  distances = places.map(place => distances_from(ground.paths, place, places))
  Hamlet { name, metres_per_square, ground, base, buildings, landmarks, places, distances }
}

// A building's door is on the path beside it that's nearest to the base.
fn door_of(building: Building, reached: Map<Square, u32>) -> Square? {
  claim is_nearest_side(building, reached, result)

  var door: Square? = none, fewest = Int.max_value()
  for direction in Direction.all {
    side = building.square.toward(direction)
    if reached.get(side) is some(steps) and steps < fewest { (door, fewest) = (side, steps) }
  }

  door
}

fn distances_from(paths: Set<Square>, place: Square?, places: [Square?]) -> List<u32?> {
  claim result.size == places.size
  claim every to, distance in result { is_walk(paths, place, places[to], distance) }

  start = place else return List.filled(places.size, none)
  reached = steps_from(paths, start)
  places.map(end => reached.get(try end))
}

pub fn Hamlet.base_place(self) -> Size { @buildings.size }

pub fn Hamlet.has_path_to(self, building: Size) -> Bool { @places[building] is not none }

// Whether this is the base, or a building that has a door.
pub spec fn Hamlet.reaches(self, place: Int) -> Bool { @places.get(place) is some(some(_)) }

// What `steps` returns, for claims to use. It's 0 where `steps` has no answer.
pub spec fn Hamlet.distance(self, from: Int, to: Int) -> Int {
  if @distances.get(from) is some(row) and row.get(to) is some(some(steps)) { steps } else { 0 }
}

// Returns how many squares it is from one place to another. There has to be a path to both.
pub fn Hamlet.steps(self, from: Size, to: Size) -> Size {
  // No distance is a shortcut or a detour: it's the shortest walk that stays on paths and bridges.
  claim @places[from] is some(start)
    and @places[to] is some(end)
    and can_walk(@ground.paths, start, end, result)
    and every other: Int {
      if can_walk(@ground.paths, start, end, other) { result <= other }
    }

  claim result == @distance(from, to)

  @distances[from][to] else panic("places that the base reaches can reach each other")
}

// It's 0 for a number that isn't a building's.
pub spec fn Hamlet.dwellings_at(self, building: Int) -> Int {
  if @buildings.get(building) is some(found) { found.dwellings } else { 0 }
}

pub fn Hamlet.dwellings_in(self, buildings: [Size]) -> Int {
  claim result == buildings.sum(building => @dwellings_at(building))

  buildings.sum(building => Int(@buildings[building].dwellings))
}

// Returns a text such as "House 4 and 2 more". There has to be at least one building.
pub fn Hamlet.name_of(self, buildings: [Size]) -> Text {
  first = @buildings[buildings[0]].name
  if buildings.size > 1 { "{first} and {buildings.size - 1} more" } else { first }
}

// Returns the building that an arrow key leads to, favouring those that are straight ahead.
pub fn Hamlet.building_toward(self, from: Size, direction: Direction) -> Size? {
  start = @buildings[from].square
  var best: Size? = none, best_cost = Int.max_value()
  for index, building in @buildings {
    (columns, rows) = (building.square.column - start.column, building.square.row - start.row)
    ahead = columns * direction.columns + rows * direction.rows
    aside = (columns * direction.rows + rows * direction.columns).abs()
    cost = ahead + 3 * aside
    if ahead > 0 and cost < best_cost { (best, best_cost) = (index, cost) }
  }

  best
}
