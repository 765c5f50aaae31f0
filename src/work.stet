// What has been recorded as done, and so what's left of each building.
import ./hamlet { Hamlet }

// Some of a building's dwellings.
pub type Count = Int where 0 <= it <= 10_000

pub type Work {
  // For each building. On a wrong map, a count may be more than its building's dwellings.
  pub readonly counts: List<Count>,

  // The counts of buildings that this map lacks, or gives no dwellings, by name.
  pub readonly absent: List<(Text, Count)> = [],
}

pub fn Work.new(building_count: Size) -> Work { Work { counts: List.filled(building_count, 0) } }

pub fn Work.record(edit self, building: Size, count: Count) { @counts[building] = count }

pub fn Work.remember(edit self, absent_building: Str, count: Count) {
  @absent.push((absent_building, count))
}

// No more count as done than the map has.
pub fn Work.done(self, hamlet: Hamlet, building: Size) -> Count {
  claim result == @done_at(hamlet, building)

  min(@counts[building], hamlet.buildings[building].dwellings)
}

pub fn Work.left(self, hamlet: Hamlet, building: Size) -> Count {
  claim result == @left_at(hamlet, building)

  hamlet.buildings[building].dwellings - @done(hamlet, building)
}

pub fn Work.left_in(self, hamlet: Hamlet, buildings: [Size]) -> Int {
  claim result == buildings.sum(building => @left_at(hamlet, building))

  buildings.sum(building => Int(@left(hamlet, building)))
}

pub fn Work.done_in(self, hamlet: Hamlet, buildings: [Size]) -> Int {
  claim result == buildings.sum(building => @done_at(hamlet, building))

  buildings.sum(building => Int(@done(hamlet, building)))
}

// Returns a text such as "13 of 28 done" for the whole map, or none if nothing is.
pub fn Work.summary(self, hamlet: Hamlet) -> Text? {
  all: List<Size> = List.filled_by(hamlet.buildings.size, building => building)
  done = @done_in(hamlet, all)
  if done == 0 { none } else { "{done} of {hamlet.dwellings_in(all)} done" }
}

pub fn Work.is_begun(self, building: Size) -> Bool {
  claim result == (@count_at(building) > 0)

  @counts[building] > 0
}

pub fn Work.is_finished(self, hamlet: Hamlet, building: Size) -> Bool {
  claim result == (@left_at(hamlet, building) == 0)

  @left(hamlet, building) == 0
}

// What's recorded for a building, for claims to use. It's 0 for a number that isn't a building's.
pub spec fn Work.count_at(self, building: Int) -> Int { @counts.get(building) else 0 }

pub spec fn Work.done_at(self, hamlet: Hamlet, building: Int) -> Int {
  min(@count_at(building), hamlet.dwellings_at(building))
}

pub spec fn Work.left_at(self, hamlet: Hamlet, building: Int) -> Int {
  max(hamlet.dwellings_at(building) - @count_at(building), 0)
}
