// The settlement as its map gives it. Nothing here changes while the program runs.
import ./ground { Direction, Ground, Square }

pub type Dwellings = Int where 1 <= it <= 10_000
pub type Scale = Int where 1 <= it <= 10_000

pub data Building { name: Text, square: Square, dwellings: Dwellings }

// A building that nobody lives in, such as the school. It helps to find the way, and isn't visited.
pub data Landmark { name: Text, square: Square }

// Elsewhere a building is known by its position in `buildings`.
pub data Hamlet {
  name: Text,
  metres_per_square: Scale,
  ground: Ground,
  base: Square,  // where the crew starts and ends each day
  buildings: List<Building>,
  landmarks: List<Landmark>,
}

pub fn Hamlet.dwellings(self) -> Int { @buildings.sum(building => Int(building.dwellings)) }

// Returns the building that an arrow key leads to, favouring those that are straight ahead.
pub fn Hamlet.building_toward(self, from: Size, direction: Direction) -> Size? {
  start = @buildings[from].square
  var best: Size? = none, best_cost = Int.max_value()
  for index, building in @buildings {
    (columns, rows) = (building.square.column - start.column, building.square.row - start.row)
    ahead = columns * direction.columns + rows * direction.rows
    aside = (columns * direction.rows + rows * direction.columns).abs()
    cost = ahead + 3 * aside
    if ahead > 0 and cost < best_cost { (best, best_cost) = (index, cost) }
  }

  best
}
