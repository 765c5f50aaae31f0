// What has been recorded as done, and so what's left of each building.
import ./hamlet { Hamlet }

// Some of a building's dwellings.
pub type Count = Int where 0 <= it <= 10_000

pub type Work {
  // For each building. On a wrong map, a count may be more than its building's dwellings.
  pub readonly counts: List<Count>,

  // The counts of buildings that this map lacks, or gives no dwellings, by name.
  pub readonly absent: Map<Text, Count> = Map(),
}

pub fn Work.new(building_count: Size) -> Work { Work { counts: List.filled(building_count, 0) } }

pub fn Work.record(edit self, building: Size, count: Count) { @counts[building] = count }

pub fn Work.remember(edit self, absent_building: Str, count: Count) {
  @absent[absent_building] = count
}

// No more count as done than the map has.
pub fn Work.done(self, hamlet: Hamlet, building: Size) -> Count {
  min(@counts[building], hamlet.buildings[building].dwellings)
}

pub fn Work.left(self, hamlet: Hamlet, building: Size) -> Count {
  hamlet.buildings[building].dwellings - @done(hamlet, building)
}
