// Groups the buildings into blocks. A block is the buildings whose doors are on one stretch of path
// between junctions.
import ./ground { Direction, Square }
import ./hamlet { Hamlet }
import ./walking { steps_from }

pub type Blocks { numbers: List<Size>, members: List<List<Size>> }

pub fn Blocks.of(hamlet: Hamlet) -> Blocks {
  paths = hamlet.ground.paths
  stretches = paths.filter(square => not is_junction(paths, square))
  var blocks = Blocks { numbers: [], members: [] }, number_at = Map<Square, Size>()
  for building, site in hamlet.buildings {
    // With no path, a building is a block by itself.
    start = if hamlet.places[building] is some(door) {
      off_junction(stretches, door)
    } else {
      site.square
    }

    number = number_at.get(start) else blocks.members.size
    if number == blocks.members.size {
      blocks.members.push([])
      number_at[start] = number
      for square, _ in steps_from(stretches, start) { number_at[square] = number }
    }

    blocks.numbers.push(number)
    blocks.members[number].push(building)
  }

  blocks
}

fn is_junction(paths: Set<Square>, square: Square) -> Bool {
  Direction.all.count(direction => paths.has(square.toward(direction))) > 2
}

// A door that's on a junction goes with a stretch that begins there.
fn off_junction(stretches: Set<Square>, door: Square) -> Square {
  if stretches.has(door) { return door }
  Direction.all.map(direction => door.toward(direction)).first_where(side => stretches.has(side))
    else door
}

// Returns the buildings of this one's block, including itself.
pub fn Blocks.around(self, building: Size) -> [Size] { @members[@numbers[building]] }
