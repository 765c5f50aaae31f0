// The crew, whose area each building is in, and what's done. A building has one owner or none, so
// there's no way to split its dwellings.
import unicode
import ./hamlet { Hamlet }
import ./terms { Terms }
import ./work { Count, Work }

pub type DayNumber = Size where it >= 1

pub table NameProblem | message: Str {
  blank               | "A worker needs a name."
  taken               | "Another worker has that name."
}

// A worker is known by their position in `workers`.
pub type Plan {
  pub readonly workers: List<Text>,
  pub readonly owners: List<Size?>,  // for each building

  // For each worker, the names of their buildings that this map lacks, or gives no dwellings.
  // They're only kept for when a map has them again.
  pub readonly absent: List<List<Text>>,
  pub terms: Terms = Terms {},
  pub today: DayNumber = 1,
  pub readonly work: Work,
}
  claim every owner in @owners {
    if owner is some(worker) { worker < @workers.size }
  }
  claim @absent.size == @workers.size

  // Only dropping a worker forgets an absent building.
  claim every method except [remove_worker] {
    @absent.size >= (old @absent).size and every worker, names in old @absent {
      every name in names { @absent[worker].has(name) }
    }
  }

  // A count stays with its building, whatever happens to the crew and the areas.
  claim every method except [record, remember_count] { @work == old @work }

pub fn Plan.new(building_count: Size) -> Plan {
  Plan {
    workers: [],
    owners: List.filled(building_count, none),
    absent: [],
    work: Work.new(building_count),
  }
}

// Returns a worker's buildings, or for none, those that are unassigned.
pub fn Plan.area(self, owner: Size?) -> List<Size> {
  claim result == @area_up_to(owner, @owners.size)
  claim every building: Size {
    result.count_of(building) == if @is_owner(owner, building) { 1 } else { 0 }
  }

  var area = List<Size>()
  for at, each in @owners {
    if each == owner { area.push(at) }
  }

  area
}

// The owner's buildings whose numbers are below `end`, in order.
pub spec fn Plan.area_up_to(self, owner: Size?, end: Size) -> [Size] {
  claim result.size <= end

  if end == 0 { return [] }
  earlier = @area_up_to(owner, end - 1)
  if @is_owner(owner, end - 1) { earlier + [end - 1] } else { earlier }
}

pub spec fn Plan.is_owner(self, owner: Size?, building: Int) -> Bool {
  0 <= building < @owners.size and @owners[building] == owner
}

// Returns the buildings of an area that still have a dwelling to visit.
pub fn Plan.unfinished(self, hamlet: Hamlet, owner: Size?) -> List<Size> {
  claim result == @unfinished_of(hamlet, owner)
  claim every building: Size {
    result.count_of(building) == if @is_left_to(hamlet, owner, building) { 1 } else { 0 }
  }

  @area(owner).filter(building => not @work.is_finished(hamlet, building))
}

pub fn Plan.finished(self, hamlet: Hamlet, owner: Size?) -> List<Size> {
  claim result == @finished_of(hamlet, owner)
  claim every building: Size {
    result.count_of(building)
      == if @is_owner(owner, building) and @work.left_at(hamlet, building) == 0 { 1 } else { 0 }
  }

  @area(owner).filter(building => @work.is_finished(hamlet, building))
}

pub spec fn Plan.finished_of(self, hamlet: Hamlet, owner: Size?) -> [Size] {
  @area_up_to(owner, @owners.size).filter(building => @work.left_at(hamlet, building) == 0)
}

pub spec fn Plan.unfinished_of(self, hamlet: Hamlet, owner: Size?) -> [Size] {
  @area_up_to(owner, @owners.size).filter(building => @work.left_at(hamlet, building) > 0)
}

pub spec fn Plan.is_left_to(self, hamlet: Hamlet, owner: Size?, building: Int) -> Bool {
  @is_owner(owner, building) and @work.left_at(hamlet, building) > 0
}

pub fn Plan.paint(edit self, buildings: [Size], owner: Size?) {
  require if owner is some(worker) { worker < @workers.size }
  claim @workers == old @workers and @terms == old @terms and @owners.size == old @owners.size
  claim @absent == old @absent and @today == old @today and @work == old @work
  claim every building, now in @owners {
    now == if buildings.has(building) { owner } else { (old @owners)[building] }
  }

  for building in buildings { @owners[building] = owner }
}

pub fn Plan.remember(edit self, absent_building: Str, worker: Size) {
  @absent[worker].push(absent_building)
}

// Sets how many of a building's dwellings are done.
pub fn Plan.record(edit self, building: Size, count: Count) { @work.record(building, count) }

pub fn Plan.remember_count(edit self, absent_building: Str, count: Count) {
  @work.remember(absent_building, count)
}

pub fn Plan.is_last_day(self) -> Bool { @terms.days == 1 }

// Changes nothing on the last day before the plane.
pub fn Plan.end_day(edit self) {
  spec has_next_day = old @terms.days > 1
  claim @today == old @today + if has_next_day { 1 } else { 0 }

  // The plane comes on the same day as before, and at the same hour: it's a full day that has gone.
  claim @today + @terms.days == old @today + old @terms.days
  claim @terms.short_day_hours == old @terms.short_day_hours
  claim @terms.time_allowed()
    == (old @terms).time_allowed() - if has_next_day { @terms.hours_per_day * 60 } else { 0 }
  claim @owners == old @owners

  if @is_last_day() { return }
  @terms.days -= 1
  @today += 1
}

pub fn Plan.add_worker(edit self, name: Str) {
  @workers.push(checked_name(name, @workers))
  @absent.push([])
}

pub fn Plan.rename_worker(edit self, worker: Size, name: Str) {
  @workers[worker] = checked_name(name, @workers.filter(other => other != @workers[worker]))
}

// The worker's buildings become unassigned, and everybody else keeps theirs.
pub fn Plan.remove_worker(edit self, worker: Size) {
  require worker < @workers.size
  claim @owners.size == old @owners.size
  claim @workers == (old @workers)[..worker] + (old @workers)[worker + 1..]
  claim @absent == (old @absent)[..worker] + (old @absent)[worker + 1..]
  claim every building, before in old @owners {
    if before is some(other) and other != worker {
      @owners[building] is some(now) and @workers[now] == (old @workers)[other]
    } else {
      @owners[building] is none
    }
  }

  @owners = @owners.map(owner => owner_after_removal(owner, worker))
  _ = @workers.remove(worker)
  _ = @absent.remove(worker)
}

fn owner_after_removal(owner: Size?, removed: Size) -> Size? {
  worker = try owner
  if worker == removed { none } else if worker > removed { worker - 1 } else { worker }
}

// The sheets are handed out by name, so no two workers share one.
fn checked_name(typed: Str, others: [Text]) -> Text {
  name = unicode.trim(typed)
  if name.is_empty() { fail NameProblem.blank }
  if others.any(other => unicode.name_key(other) == unicode.name_key(name)) {
    fail NameProblem.taken
  }

  name
}

// The letter that marks a worker's buildings on the map. They start again after Z.
pub fn letter(worker: Size) -> Char { Char(u8('A' + worker % 26)) }
