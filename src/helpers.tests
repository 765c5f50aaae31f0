// The keys, maps, plans and plain models that several modules' tests share.
import random
import ./hamlet { Hamlet }
import ./lists { Round }
import ./map_file
import ./plan { Plan, letter }
import ./terms { Terms }
import ./work { Count, Work }

pub const up = "\x1b[A"
pub const down = "\x1b[B"
pub const right = "\x1b[C"
pub const left = "\x1b[D"

pub const add_crew = "nAda\rnBo\r"

// These open the dialog for the time at one of its rows.
pub const to_hours = "t{down}"
pub const to_last_day = "t{down}{down}"

const sample_map: Str = embed "../maps/tern-inlet.txt"

pub fn tern_inlet() -> Hamlet { parsed(sample_map) }

// H1 to H4 are along one street, and no path leads to Cabin.
pub const cove: Str = embed "../maps/cove.txt"

// Camp takes more than a working day, and no path leads to Cabin.
pub const far: Str = """
  name: Far
  metres per square: 1000
  |@###########~.|
  |...........o~o| Camp=1; Cabin=1
  """

// The shortest loop begins at East, and takes a day more than if it began at Camp.
pub const ring: Str = """
  name: Ring
  metres per square: 750
  |..o...| East=8
  |.@###.|
  |o#..#.| South=8
  |.#..#.|
  |.####o| Camp=11
  """

pub fn parsed(map: Str) -> Hamlet {
  map_file.parse(map) catch e { panic("{e.reason}") }
}

// A straight street with the base at its west end, and then H1 to H101 along one side.
pub fn street_of_101() -> Hamlet {
  houses = List.filled_by(101, at => "H{at + 1}=1").join("; ")
  parsed("name: Long\nmetres per square: 10\n|.{"o".repeat(101)}| {houses}\n|@{"#".repeat(101)}|")
}

// Returns a hamlet with squares of 50 m, which take a minute each at the usual pace. A digit in the
// drawing is a building with that many dwellings. They're named H0, H1 and so on in reading order.
pub fn drawn(drawing: Str) -> Hamlet {
  var text = "name: Cove\nmetres per square: 50\n", count = 0
  for line in drawing.lines() {
    var row = "", listing = ""
    for symbol in line.chars {
      row.push_char(if symbol.is_digit() { 'o' } else { symbol })
      if symbol.is_digit() {
        listing.add("H{count}={symbol};")
        count += 1
      }
    }

    text.add("|{row}| {listing}\n")
  }

  parsed(text)
}

const seeded_width = 13

// Returns a drawing of streets with gaps, water and buildings, which differs for each seed. Some of
// its buildings usually have no path.
pub fn seeded_drawing(seed: u16) -> Text {
  var rng = random.new(seed), drawing = "@###########1\n"
  for row in 1..10 {
    for column in 0..seeded_width {
      choices = if row % 3 == 0 or column % 4 == 0 { "###########=~" } else { "....~~112" }
      drawing.push(choices[rng.below(choices.size)])
    }

    drawing.add("\n")
  }

  drawing
}

// Returns a plan from a letter for each building's worker, or a dot if it's unassigned.
pub fn painted(letters: Str) -> Plan {
  var plan = Plan.new(letters.size)
  for building, symbol in letters.bytes {
    worker = Size.of(Int(symbol) - 'A') else continue
    while plan.workers.size <= worker {
      plan.add_worker("Worker {letter(plan.workers.size)}") catch e { panic("{e.message}") }
    }

    plan.paint([building], worker)
  }

  plan
}

// Returns a plan in which up to four workers each have what's nearest to some building, apart from
// a few strays. Buildings with no path often go to some of them, or to one more who has no others.
pub fn seeded_plan(hamlet: Hamlet, seed: u16) -> Plan {
  var rng = random.new(seed), letters = ""
  homes = List
    .filled_by(2 + rng.below(3), _ => rng.below(hamlet.buildings.size))
    .filter(home => hamlet.has_path_to(home))
  cabin_owners = ".ABCDE"[..1 + rng.below(homes.size + 2)]
  for building in 0..hamlet.buildings.size {
    if rng.below(30) == 0 {
      letters.push("AB."[rng.below(3)])
    } else if not hamlet.has_path_to(building) {
      letters.push(cabin_owners[rng.below(cabin_owners.size)])
    } else if homes.find_min_by(home => hamlet.steps(home, building)) is some(nearest) {
      letters.push("ABCD"[nearest])
    } else {
      letters.push('.')
    }
  }

  painted(letters)
}

// Returns the plan with these counts for its first buildings.
pub fn with_done(take plan: Plan, counts: [Count]) -> Plan {
  for building, count in counts { plan.record(building, count) }
  plan
}

pub fn nothing_done(hamlet: Hamlet) -> Work { Work.new(hamlet.buildings.size) }

// The dwellings left in a building, from the words in NOTES.md.
pub fn plainly_left(hamlet: Hamlet, work: Work, building: Size) -> Size {
  max(hamlet.buildings[building].dwellings - work.counts[building], 0)
}

// Returns counts for none, a few, half or most of the buildings, depending on the seed. Some are
// more than their building's dwellings, as on a wrong map.
pub fn seeded_work(hamlet: Hamlet, seed: u16) -> Work {
  var rng = random.new(Int(seed) + 1), work = Work.new(hamlet.buildings.size)
  tenths = [0, 2, 5, 9][rng.below(4)]
  for at, building in hamlet.buildings {
    if rng.below(10) < tenths { work.record(at, 1 + rng.below(building.dwellings + 1)) }
  }

  work
}

// Returns a seeded plan in which the crew has been at work.
pub fn worked_plan(hamlet: Hamlet, seed: u16) -> Plan {
  with_done(seeded_plan(hamlet, seed), seeded_work(hamlet, seed).counts)
}

// A round's warnings, from the words in NOTES.md.
pub fn plain_warnings(hamlet: Hamlet, terms: Terms, round: Round) -> List<Text> {
  var warnings = List<Text>()
  if round.load > terms.minutes_before_plane() { warnings.push("late") }
  if round.stops.any(stop => not hamlet.has_path_to(stop)) { warnings.push("no path") }
  metres_in_a_day = (terms.day_minutes() - terms.minutes_per_dwelling) * terms.metres_per_minute
  for stop in round.stops.filter(stop => hamlet.has_path_to(stop)) {
    metres = 2 * hamlet.steps(hamlet.base_place(), stop) * hamlet.metres_per_square
    if metres > metres_in_a_day { warnings.push_unique("overtime") }
  }

  warnings
}

pub fn in_words(warnings: [Text]) -> Text {
  if warnings.is_empty() { "on time" } else { warnings.join(", ") }
}

// Whether an area is connected, from the words in NOTES.md: it spreads from one door, square by
// square, and never onto a spot where only other workers have doors. A finished building needn't be
// reached and blocks nobody, and its door still lets its own worker by.
pub fn is_plainly_connected(hamlet: Hamlet, plan: Plan, worker: Size) -> Bool {
  var own = List<(Int, Int)>(), others = List<(Int, Int)>(), to_reach = List<(Int, Int)>()
  for building, owner in plan.owners {
    door = hamlet.places[building] else continue
    is_left = plainly_left(hamlet, plan.work, building) > 0
    if owner == worker {
      own.push((door.column, door.row))
      if is_left { to_reach.push((door.column, door.row)) }
    } else if owner is not none and is_left {
      others.push((door.column, door.row))
    }
  }

  var reached = copy to_reach.first_items(1), at = 0
  while at < reached.size {
    (x, y) = reached[at]
    for side in [(x - 1, y), (x + 1, y), (x, y - 1), (x, y + 1)] {
      is_path =
        hamlet.ground.rows.get(side.1) is some(row) and row.get(side.0) is some(:path | :bridge)
      if is_path and (own.has(side) or not others.has(side)) { reached.push_unique(side) }
    }

    at += 1
  }

  to_reach.all(door => reached.has(door))
}
