// The state of the interface, and what the crew leader can do to it.
import ./ground { Direction }
import ./hamlet { Hamlet }

pub type App {
  pub readonly hamlet: Frozen<Hamlet>,
  pub readonly cursor: Size = 0,  // a building
}

pub fn App.new(take hamlet: Hamlet) -> App { App { hamlet: Frozen.of(hamlet) } }

pub fn App.move(edit self, direction: Direction) {
  if @hamlet.building_toward(@cursor, direction) is some(building) { @cursor = building }
}

// Goes through the buildings in the map's order, which reaches any that the arrows skip.
pub fn App.step(edit self, by: Int) { @cursor = (@cursor + by).floor_mod(@hamlet.buildings.size) }
