// The painting screen and its dialogs. Each of the other views has its own tests.
import ./ground { Direction }
import ./helpers {
  add_crew, cove, down, drawn, in_words, left, painted, parsed, plain_warnings, plainly_left, right,
  seeded_drawing, seeded_plan, tern_inlet, to_hours, to_last_day, up, worked_plan,
}
import ./lists { Lists }
import ./plan { Plan }
import ./screen_helpers { Screen, open_cove, open_creek }
import ./terms { Terms }

// The map, and moving about it

test "the map shows paths, water, the base and each building's dwellings" {
  var screen = open_creek()
  text = screen.press("")
  for row in ["[·1] ·2  ~   ·3", "@───┬───══─── ", "│   ~", "│ ·1~"] { expect text.contains(row) }
}

test "the map has the dwellings left or a tick, and the total once anything is done" {
  var screen = open_cove("AAAB.", [10, 3, 0, 0, 1])
  expect screen.press("").contains("H1: 10 dwellings done, Ana")
  expect screen.press(".").contains("H2: 7 of 10 dwellings left, Ana")
  text = screen.press(",,")
  expect text.contains("A✓A7A5B2~[·✓]") and text.contains("14 of 28 done")
  expect screen.press("v").contains("14 of 28 done")
  var fresh = open_cove("AAAB.")
  expect not fresh.press("").contains("of 28")
}

test "the arrows go from building to building" {
  var screen = open_creek()
  expect screen.press(right).contains("H1: 2 dwellings")
  expect screen.press(down).contains("H3: 1 dwelling")
  expect screen.press(down).contains("H3: 1 dwelling")
  expect screen.press(".").contains("H0: 1 dwelling")
  expect screen.press(",,").contains("H2: 3 dwellings")
}

test "the arrows reach every building of the sample" {
  inlet = tern_inlet()
  var reached: List<Size> = [0], at = 0
  while at < reached.size {
    for direction in Direction.all {
      if inlet.building_toward(reached[at], direction) is some(next) { reached.push_unique(next) }
    }

    at += 1
  }

  expect reached.size == inlet.buildings.size
}

// Painting

test "a building is painted for the chosen worker, and the eraser takes it back" {
  var screen = open_creek()
  expect screen.press(" ").contains("Press n to add a worker first.")
  expect screen.press("{add_crew}A {right}\t ").contains(" A1 [B2]")
  expect screen.press("Z").contains("H1: 2 dwellings, Bo")
  expect screen.press("x ").contains(" A1 [·2]")
  expect screen.press("\x1b[Z ").contains(" A1 [B2]")
}

test "b paints the whole block" {
  var screen = open_creek()
  expect screen.press("{add_crew},b").contains("H3: 1 dwelling, Bo. Its block has 2 buildings.")
  expect screen.app.plan.owners == [none, 1, none, 1]
}

test "the unassigned dwellings are counted, and g goes to the next" {
  var screen = open_creek()
  expect screen.press("").contains("Unassigned     7 dwellings")
  expect screen.press("{add_crew}. . g").contains("H3: 1 dwelling, unassigned")
  expect screen.press(" g").contains("H0: 1 dwelling, unassigned")
  text = screen.press(" g")
  expect text.contains("Every dwelling has a worker.")
    and text.contains("Unassigned     0 dwellings")
}

// The crew

test "a worker can be renamed or dropped" {
  var screen = open_creek()
  expect screen.press("{add_crew} nBo\r").contains("Another worker has that name.")
  _ = screen.press("\x1b")
  expect screen.press("rb\r").contains("H0: 1 dwelling, Bob")
  expect screen.press("d\r").contains("Bob has left the crew")
  expect screen.app.plan.workers == ["Ada"] and screen.app.plan.owners[0] is none
  expect screen.press("d\rd").contains("Choose a worker first.")
}

test "the eraser can't be renamed, and a blank name adds nobody" {
  var screen = Screen.new(parsed(cove), Plan.new(5))
  expect screen.press("nAna\rxr").contains("Choose a worker first.")
  expect screen.press("n  \r").contains("A worker needs a name.")
  expect screen.app.plan.workers == ["Ana"]
}

test "d asks first, and Enter drops the worker in one step of undo" {
  var screen = open_cove("AAABB", [3])
  before = copy screen.app.plan.value
  expect screen.press("d").contains("Drop Ana, who has 22 dwellings left?")
  expect screen.press("Bdeuyq \t").contains("Drop Ana,") and not screen.session.has_quit()
  expect not screen.press("\x1b").contains("Drop") and screen.app.plan.value == before
  expect screen.press("d\r").contains("Ana has left the crew")
    and screen.app.plan.workers == ["Ben"]
  expect not screen.press("u").contains("Drop") and screen.app.plan.value == before
  expect screen.press("xd").contains("Choose a worker first.") and screen.app.mode is :painting
}

test "a dropped worker's counts stay with their buildings, and g skips a finished one" {
  var screen = open_cove("AAABB", [10, 3])
  expect screen.press("d\r").contains("Unassigned    12 dwellings")
  for part in ["13 of 28 done", "[·✓]"] { expect screen.press("").contains(part) }
  for name in ["H2:", "H3:", "H2:"] { expect screen.press("g").contains(name) }
  expect screen.press(" ").contains("Unassigned     5 dwellings")
  screen.expect_figures("Ben", 10, "0.5 days  no path")
  expect screen.press("g g").contains("Every dwelling has a worker, or is done.")
}

// The time before the plane

test "the last day's hours go from all down to 1 and back, each in one step of undo" {
  var screen = open_creek()
  expect screen.last_day("{to_last_day}{right}") == "all"
  for hours in ["6", "5", "4", "3", "2", "1", "1"] { expect screen.last_day(left) == hours }
  for hours in ["2", "3", "4", "5", "6", "all", "all"] { expect screen.last_day(right) == hours }
  expect screen.last_day("\rut") == "6"
  expect screen.last_day("\ryt") == "all"
  expect screen.press("\r{"u".repeat(12)}").contains("H0:") and screen.app.plan.value == Plan.new(4)
  expect screen.press("u").contains("There's nothing to undo.")
}

test "the last day becomes all when the others come down to it, and all follows them" {
  var screen = open_creek()
  expect screen.last_day("{to_last_day}{left}{left}") == "5"
  expect screen.last_day("{up}{left}") == "5"
  expect screen.last_day(left) == "all"
  expect screen.last_day("\ru{to_hours}") == "5" and screen.app.plan.terms.hours_per_day == 6
  expect screen.last_day("{right}{right}") == "5"
  expect screen.last_day("{left.repeat(3)}{right}{right}") == "all"
  expect screen.app.plan.terms == Terms {}
  expect screen.last_day("{left.repeat(6)}{down}{left}") == "all"
  expect screen.app.plan.terms == Terms { hours_per_day: 1 }
}

test "e asks first, unless it's the last day" {
  var screen = open_cove("AAABB")
  expect screen.press("e").contains("This is the last day") and screen.app.mode is :painting
  expect screen.press("t{right}{right}\re").contains("End day 1?")
  text = screen.press("\x1b")
  expect text.contains("Plane in 3 days") and not text.contains("End day")
  expect screen.press("e\r").contains("Day 2, plane in 2 days")
  expect screen.press("e").contains("End day 2?")
  expect screen.press("\x1bu").contains("Plane in 3 days")
}

test "e begins the next day unless it's the last, and can be undone" {
  var screen = open_cove("AAABB")
  _ = screen.press("t{right}\r")
  screen.expect_figures("Ana", 25, "on time")
  expect screen.press("m{right}{right}\x1be\r").contains("Day 2, plane in 1 day ")
  screen.expect_figures("Ana", 23, "1.2 days  late")
  expect screen.rows("v") == ["1 H1 8 of 10 day 2", "2 H2 10 day 2", "3 H3 5 days 2-3"]

  before = copy screen.app.plan.value
  expect screen.press("\x1be").contains("This is the last day") and screen.app.plan.value == before
  expect screen.press("t{right}\r").contains("Day 2, plane in 2 days")
  text = screen.press("uu")
  expect text.contains("Plane in 2 days") and text.contains("2 of 28 done")
  screen.expect_figures("Ana", 23, "on time")
}

// Undo

test "undo brings back a dropped worker with their area" {
  var screen = open_creek()
  expect screen.press("{add_crew} d\ru").contains("H0: 1 dwelling, Bo")
  expect screen.press("yy").contains("There's nothing to redo.")
  expect screen.press("uuuuu").contains("There's nothing to undo.")
  expect screen.app.plan.value == Plan.new(4) and screen.app.brush is none
}

table Edit   | keys: Str {
  building   | " "
  block      | "b"
  next       | "."
  brush      | "\t"
  new_worker | "nCy\r\x1b"
  drop       | "d\r"
  end_day    | "e\r"
  finish     | "m \x1b"
  count      | "m{down}{right}\x1b"
}

test "undo goes back through every change, and redo forward again" (edits: List<Edit>) {
  var screen = open_creek()
  _ = screen.press(add_crew)
  var plans: List<Plan> = [screen.app.plan.value]
  for each in edits.first_items(20) {
    _ = screen.press(each.keys)
    if screen.app.plan.value != plans[plans.size - 1] { plans.push(screen.app.plan.value) }
  }

  for index in reverse 0..plans.size - 1 {
    _ = screen.press("u")
    expect screen.app.plan.value == plans[index]
  }

  for plan in plans[1..] {
    _ = screen.press("y")
    expect screen.app.plan.value == plan
  }
}

// Every screen

test "no single key drops a worker or ends the day, on any screen" {
  var plan = painted("AAAAB")
  plan.terms.days = 2
  var screen = Screen.new(parsed(cove), plan)
  _ = screen.press(each("", "n", "r", "t", "s", "v", "m"))
  _ = screen.press("{Char(u8(each(0..128)))}")
  expect screen.app.plan.workers.size == 2 and screen.app.plan.today == 1
}

test "the screen gives each worker their own days and warnings, and their stops in order" (
  seed: u16,
  terms: Terms,
) {
  hamlet = drawn(seeded_drawing(seed))
  var plan = seeded_plan(hamlet, seed)
  plan.terms = terms
  var screen = Screen.new(hamlet, plan)
  screen.session.resize((80, hamlet.buildings.size + 24))
  text = screen.press("A ")  // From here on, what was worked out at the start may be out of date.
  lists = Lists.of(hamlet, screen.app.plan.value)
  rows = text.lines()
  for worker, round in lists.rounds {
    heading = rows.find_where(row => row.contains(plan.workers[worker])) else panic("no heading")
    expect rows[heading].contains(" {hamlet.dwellings_in(round.stops)} ")
    figure = terms.in_days(round.load)
    gap = if figure.size > 4 { " " } else { "  " }
    words = in_words(plain_warnings(hamlet, terms, round))
    expect rows[heading + 1].contains("{figure} days{gap}{words.cut(',').0}")
    expect screen.estimate(plan.workers[worker]) == "{figure} days {words}"
  }

  _ = screen.press("v")
  for stops in lists.rounds.map(round => copy round.stops) + [lists.unassigned] {
    shown = screen.press("").words().filter(word => word.starts_with("H")).map(word => Text(word))
    expect shown == stops.map(stop => copy hamlet.buildings[stop].name)
    _ = screen.press("\t")
  }
}

const all_keys: List<Text> = [up, down, right, left] + [
  ".", "g", "\t", "A", "C", "x", " ", "b", "u", "y", "nDi\r", "r", "d", "t", "s", "v", "\r", "\x1b",
  "m", "e", "d\r", "e\r",
]

test "any keys on any screen leave every dwelling done, on one list or unassigned" (
  seed: u16,
  choices: List<u8>,
  size: (u8, u8),
) {
  hamlet = drawn(seeded_drawing(seed))
  var screen = Screen.new(hamlet, each(seeded_plan(hamlet, seed), worked_plan(hamlet, seed)))
  screen.session.resize((size.0 % 100, size.1 % 30))
  for choice in choices.first_items(30) {
    _ = screen.press(all_keys[choice % all_keys.size])
    lists = screen.app.lists.value
    expect lists == Lists.of(hamlet, screen.app.plan.value)
    listed = lists.rounds.flat_map(round => copy round.stops) + lists.unassigned
    all: List<Size> = List.filled_by(hamlet.buildings.size, building => building)
    work = screen.app.plan.work
    expect listed.sorted() == all.filter(building => plainly_left(hamlet, work, building) > 0)
    expect work.done_in(hamlet, all) + work.left_in(hamlet, listed) == hamlet.dwellings_in(all)
  }
}
