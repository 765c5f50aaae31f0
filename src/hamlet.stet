// The settlement as its map gives it. Nothing here changes while the program runs.
import ./ground { Ground, Square }

pub type Dwellings = Int where 1 <= it <= 10_000
pub type Scale = Int where 1 <= it <= 10_000

pub data Building { name: Text, square: Square, dwellings: Dwellings }

// A building that nobody lives in, such as the school. It helps to find the way, and isn't visited.
pub data Landmark { name: Text, square: Square }

// Elsewhere a building is known by its position in `buildings`.
pub data Hamlet {
  name: Text,
  metres_per_square: Scale,
  ground: Ground,
  base: Square,  // where the crew starts and ends each day
  buildings: List<Building>,
  landmarks: List<Landmark>,
}

pub fn Hamlet.dwellings(self) -> Int { @buildings.sum(building => Int(building.dwellings)) }
