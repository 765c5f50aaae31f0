import random
import ./ground { Direction }
import ./hamlet { Hamlet }
import ./helpers {
  add_crew, cove, down, drawn, in_words, is_plainly_connected, left, painted, parsed,
  plain_warnings, plainly_left, right, seeded_drawing, seeded_plan, tern_inlet, up, with_done,
  worked_plan, to_hours, to_last_day,
}
import ./lists { Lists }
import ./plan { Plan }
import ./screen_helpers { Screen, creek, open_cove, open_creek, open_one_day, open_short_cove }
import ./terms { Terms }
import ./work { Count }

test "the map shows paths, water, the base and each building's dwellings" {
  var screen = open_creek()
  text = screen.press("")
  for row in ["[·1] ·2  ~   ·3", "@───┬───══─── ", "│   ~", "│ ·1~"] { expect text.contains(row) }
}

test "the arrows go from building to building" {
  var screen = open_creek()
  expect screen.press(right).contains("H1: 2 dwellings")
  expect screen.press(down).contains("H3: 1 dwelling")
  expect screen.press(down).contains("H3: 1 dwelling")
  expect screen.press(".").contains("H0: 1 dwelling")
  expect screen.press(",,").contains("H2: 3 dwellings")
}

test "the arrows reach every building of the sample" {
  inlet = tern_inlet()
  var reached: List<Size> = [0], at = 0
  while at < reached.size {
    for direction in Direction.all {
      if inlet.building_toward(reached[at], direction) is some(next) { reached.push_unique(next) }
    }

    at += 1
  }

  expect reached.size == inlet.buildings.size
}

test "a building is painted for the chosen worker, and the eraser takes it back" {
  var screen = open_creek()
  expect screen.press(" ").contains("Press n to add a worker first.")
  expect screen.press("{add_crew}A {right}\t ").contains(" A1 [B2]")
  expect screen.press("Z").contains("H1: 2 dwellings, Bo")
  expect screen.press("x ").contains(" A1 [·2]")
  expect screen.press("\x1b[Z ").contains(" A1 [B2]")
}

test "the unassigned dwellings are counted, and g goes to the next" {
  var screen = open_creek()
  expect screen.press("").contains("Unassigned     7 dwellings")
  expect screen.press("{add_crew}. . g").contains("H3: 1 dwelling, unassigned")
  expect screen.press(" g").contains("H0: 1 dwelling, unassigned")
  text = screen.press(" g")
  expect text.contains("Every dwelling has a worker.")
    and text.contains("Unassigned     0 dwellings")
}

test "a worker can be renamed or dropped" {
  var screen = open_creek()
  expect screen.press("{add_crew} nBo\r").contains("Another worker has that name.")
  _ = screen.press("\x1b")
  expect screen.press("rb\r").contains("H0: 1 dwelling, Bob")
  expect screen.press("d\r").contains("Bob has left the crew")
  expect screen.app.plan.workers == ["Ada"] and screen.app.plan.owners[0] is none
  expect screen.press("d\rd").contains("Choose a worker first.")
}

test "b paints the whole block" {
  var screen = open_creek()
  expect screen.press("{add_crew},b").contains("H3: 1 dwelling, Bo. Its block has 2 buildings.")
  expect screen.app.plan.owners == [none, 1, none, 1]
}

test "undo brings back a dropped worker with their area" {
  var screen = open_creek()
  expect screen.press("{add_crew} d\ru").contains("H0: 1 dwelling, Bo")
  expect screen.press("yy").contains("There's nothing to redo.")
  expect screen.press("uuuuu").contains("There's nothing to undo.")
  expect screen.app.plan.value == Plan.new(4) and screen.app.brush is none
}

table Edit   | keys: Str {
  building   | " "
  block      | "b"
  next       | "."
  brush      | "\t"
  new_worker | "nCy\r\x1b"
  drop       | "d\r"
  end_day    | "e\r"
  finish     | "m \x1b"
  count      | "m{down}{right}\x1b"
}

test "undo goes back through every change, and redo forward again" (edits: List<Edit>) {
  var screen = open_creek()
  _ = screen.press(add_crew)
  var plans: List<Plan> = [screen.app.plan.value]
  for each in edits.first_items(20) {
    _ = screen.press(each.keys)
    if screen.app.plan.value != plans[plans.size - 1] { plans.push(screen.app.plan.value) }
  }

  for index in reverse 0..plans.size - 1 {
    _ = screen.press("u")
    expect screen.app.plan.value == plans[index]
  }

  for plan in plans[1..] {
    _ = screen.press("y")
    expect screen.app.plan.value == plan
  }
}

test "a suggestion is shown on the map, and changes nothing until it's accepted" {
  var screen = Screen.new(drawn("9.9.9.9.9.9\n@##########"), painted("AAAAAB"))
  text = screen.press("s")
  expect text.contains("Worker A (2.3→1.8 days) gives Worker B (0.5→1.0 days): H4")
  expect text.contains("A9 [→B] B9")
  expect text.contains("Transfers that ease the heaviest load") and not text.contains("be eased")
  _ = screen.press("\x1b")
  expect screen.app.plan.value == painted("AAAAAB")
  expect screen.press("s\r").contains(": H3")
  expect screen.press("\r").contains("No border transfer was found to ease Worker B's load")
  expect screen.app.plan.value == painted("AAABBB")
  _ = screen.press("u")
  expect screen.app.plan.value == painted("AAAABB")
}

test "Enter makes the suggestion that's chosen, and one undo takes it back" {
  plan = painted("AAABCDDD")
  var screen = Screen.new(drawn("4.4.4.1.1.4.4.4\n#######@#######"), plan)
  (keys, marked, after) = each(
    ("s", "A4 [→B] B1  C1  D4", "AABBCDDD"),
    ("s{down}", "A4  B1  C1 [→C] D4", "AAABCCDD"),
    ("s{down}{down}", "A4  B1  C1 [→C] D4", "AAABCCDD"),
    ("s{down}{up}", "A4 [→B] B1  C1  D4", "AABBCDDD"),
  )

  expect screen.press(keys).contains(marked)
  expect screen.app.plan.value == plan
  _ = screen.press("\r")
  expect screen.app.plan.value == painted(after)
  _ = screen.press("\x1bu")
  expect screen.app.plan.value == plan
}

test "s says why there's nothing to suggest" {
  (letters, reason) = each(
    (".......", "Press n to add a worker first."),
    ("ABABA..", "that area is in pieces"),
    ("......A", "no path reaches H6"),
  )

  var screen = Screen.new(drawn("1.1.1.1.1.1~1\n@##########~~"), painted(letters))
  expect screen.press("s").contains(reason)
}

fn Screen.take_all_advice(edit self) {
  _ = @press("s")
  while @app.mode is :advice(_) { _ = @press("\r") }
}

test "a cabin with no path isn't a piece, and doesn't keep its worker from giving" {
  var screen = open_cove("AAABA")
  expect screen.figures("Ana").contains("26 dwellings")
  screen.take_all_advice()
  expect screen.app.plan.owners == painted("ABBBA").owners
  expect screen.figures("Ana").contains("0.6 days  no path")
  expect screen.figures("Ben").contains("0.9 days  on time")
}

test "a cabin with no path doesn't keep its worker from taking, and stays last on the list" {
  var screen = open_cove("AAABB")
  expect screen.figures("Ana").contains("1.3 days  late")
  screen.take_all_advice()
  expect screen.app.plan.owners == painted("ABBBB").owners
  expect screen.figures("Ana").contains("0.5 days  on time")
  expect screen.figures("Ben").contains("0.9 days  no path")
  expect screen.press("Bv").contains("4 Cabin")
}

test "a worker who has only the cabin is offered a part of the heaviest area" {
  var screen = open_cove("AAAAB")
  expect screen.press("s").contains("gives Ben")
  _ = screen.press("\r")
  expect screen.app.plan.area(1).size > 1 and screen.app.plan.owners[4] == 1
}

test "if the heaviest worker has only the cabin, s says why nothing can move" {
  var screen = open_cove("....B")
  expect screen.press("s").contains("no path reaches Cabin") and screen.app.mode is :painting
}

test "the map has the dwellings left or a tick, and the total once anything is done" {
  var screen = open_cove("AAAB.", [10, 3, 0, 0, 1])
  expect screen.press("").contains("H1: 10 dwellings done, Ana")
  expect screen.press(".").contains("H2: 7 of 10 dwellings left, Ana")
  text = screen.press(",,")
  expect text.contains("A✓A7A5B2~[·✓]") and text.contains("14 of 28 done")
  expect screen.press("v").contains("14 of 28 done")
  var fresh = open_cove("AAAB.")
  expect not fresh.press("").contains("of 28")
}

test "a dropped worker's counts stay with their buildings, and g skips a finished one" {
  var screen = open_cove("AAABB", [10, 3])
  expect screen.press("d\r").contains("Unassigned    12 dwellings")
  for part in ["13 of 28 done", "[·✓]"] { expect screen.press("").contains(part) }
  for name in ["H2:", "H3:", "H2:"] { expect screen.press("g").contains(name) }
  expect screen.press(" ").contains("Unassigned     5 dwellings")
  screen.expect_figures("Ben", 10, "0.5 days  no path")
  expect screen.press("g g").contains("Every dwelling has a worker, or is done.")
}

test "a worker who has finished is offered a part of the heaviest area, and keeps their own" {
  var screen = open_cove("AAABB", [0, 0, 0, 2, 1])
  expect screen.press("s").contains("gives Ben")
  _ = screen.press("\r")
  expect screen.app.plan.area(1).size > 2 and screen.app.plan.area(1).last_items(2) == [3, 4]
}

test "a begun building at the border stops a transfer, and a finished one doesn't" {
  var stuck = open_cove("AAABB", [0, 0, 1])
  text = stuck.press("s")
  for part in ["days  late", "No border transfer was found", "begun at H3"] {
    expect text.contains(part)
  }

  var screen = open_cove("AAABB", [0, 0, 5])
  text_after = screen.press("s")
  expect text_after.count(" gives ") == 1 and text_after.contains("days): H2  ")
  _ = screen.press("\r\x1b")
  expect screen.app.plan.owners == painted("ABABB").owners and screen.app.piece_counts == [1, 1]
  screen.expect_figures("Ana", 10, "0.5 days  on time")
  screen.expect_figures("Ben", 13, "0.7 days  no path")
}

fn notice_for(letters: Str, done: [Count]) -> Text {
  var screen = open_cove(letters, done)
  _ = screen.press("s")
  screen.app.notice
}

test "s says why, if nothing of the heaviest worker's may move" {
  stuck = "Ana has the heaviest load, but nothing that can move. Work has begun at "
  expect notice_for(each("AAABB", "AAABA"), [10, 1, 1]).starts_with("{stuck}H2 and 1 more,")
  expect notice_for("ABAB.", [1, 9, 1]).contains("finishes it. That area is in pieces, too.")
  expect notice_for("A..BA", [10, 0, 0, 2]).contains("no path reaches Cabin")
  expect notice_for("AA.B.", [10, 10, 0, 2]).starts_with("Every worker's area is finished")
}

test "s names the begun building of each worker who ties for the heaviest" {
  var screen = Screen.new(drawn("2.2\n#@#"), with_done(painted("AB"), [1, 1]))
  _ = screen.press("s")
  for name in ["H0", "H1"] {
    expect screen.app.notice.contains("Work has begun at {name},")
  }
}

test "when no transfer is found, s names a lighter worker whose area is in pieces" {
  var screen = open_cove("BAAB.")
  text = screen.press("s")
  expect text.contains("No border transfer was found to ease Ana's load")
  expect text.contains("Ben's area is in pieces")
}

test "when the suggestions stop, s names everybody who's in pieces, or heaviest with no path" (
  seed: u16,
) {
  // The last two have no path.
  hamlet = drawn("1111111~44\n###@###~~~")
  var rng = random.new(seed)
  letters = List.filled_by(hamlet.buildings.size, _ => "{Char("ABCD."[rng.below(5)])}").join("")
  var screen = Screen.new(hamlet, painted(letters))
  screen.take_all_advice()
  rounds = screen.app.lists.rounds
  for worker, round in rounds {
    name = screen.app.plan.workers[worker]
    is_heaviest = rounds.all(other => other.load <= round.load)
    if not is_plainly_connected(hamlet, screen.app.plan.value, worker) {
      expect screen.app.notice.contains(
        if is_heaviest { name } else { "{name}'s area is in pieces" }
      )
    } else if not is_heaviest {
      expect not screen.app.notice.contains(name)
    } else if round.stops.first() is some(stop) and not hamlet.has_path_to(stop) {
      expect screen.app.notice.contains("no path reaches {hamlet.buildings[stop].name}")
    }
  }
}

const flats = """
  name: Flats
  metres per square: 50
  |.o.....| Flats=25
  |@######|
  |..oooo.| H1=8; H2=8; H3=8; H4=12
  """

test "if the heaviest load can't be eased, a lighter worker who's late is" {
  var screen = open_one_day(flats, "ABBBC")
  text = screen.press("s")
  for part in [
    "Transfers that ease Ben's load",
    "Ana has the heaviest load, and couldn't be eased.",
    "Ben (1.3→0.8 days) gives Cy (0.6→1.0 days): H3",
  ] {
    expect text.contains(part)
  }

  expect screen.press("\r").contains("No border transfer was found to ease Ana's load")
  screen.expect_figures("Ana", 25, "1.3 days  late")
  screen.expect_figures("Ben", 16, "0.8 days  on time")
  screen.expect_figures("Cy", 20, "1.0 days  on time")
}

test "suggestions for a late worker name everybody who ties for the heaviest" {
  var plan = painted("BAACD")
  plan.terms = Terms { days: 1, hours_per_day: 2 }
  var screen = Screen.new(drawn("1.3.3~99\n@####~~~"), plan)
  text = screen.press("s")
  expect text.contains("Transfers that ease Worker A's load")
  expect text.contains("Worker C and Worker D have the heaviest load, and couldn't be eased.")
}

test "a worker who has nothing takes enough from a late one to leave both on time" {
  var screen = open_one_day(flats, "ABBBC")
  _ = screen.press("x, s\r")
  for name in ["Ben", "Cy"] { expect screen.figures(name).contains("on time") }
}

test "a lighter worker isn't eased by making another late, or if on time, or of a begun building" {
  var screen = match each(0, 1, 2) {
    0 => open_one_day(flats.replace("H4=12", "H4=13"), "ABBBC")
    1 => {
      var with_two_days = open_one_day(flats, "ABBBC")
      _ = with_two_days.press("t{right}\r")
      with_two_days
    }
    else => open_one_day(flats.replace("H3=8", "H3=9"), "ABBBC", [0, 0, 0, 1])
  }

  expect screen.press("s").contains("No border transfer was found to ease Ana's load")
  expect screen.app.mode is :painting
}

test "both steps of a suggestion are shown, and made together" {
  var screen = Screen.new(drawn("2.5.6.4.4.4\n@##########"), painted("CBBAAA"))
  text = screen.press("s")
  expect text.contains("Worker B (0.6→0.4 days) gives Worker C (0.1→0.4 days): H1")
  expect text.contains("then Worker A (0.7→0.5 days) gives Worker B (0.4→0.6 days): H3")
  _ = screen.press("\r")
  expect screen.app.plan.value == painted("CCBBAA")
}

test "v shows each worker's numbered list and map, and then what's unassigned" {
  var screen = Screen.new(drawn(creek), painted("A.AB"))
  text = screen.press("v")
  for part in ["Worker A's list", "[ 1] ⌂   ~    2", "1 H0", "2 H2", "3 day 1"] {
    expect text.contains(part)
  }

  expect screen.press(down).contains("~  [ 2]")
  expect screen.press("\t").contains("1 H3")
  expect screen.press("\t").contains("1 H1")
  expect screen.press("\x1b").contains("Plane in 3 days")
}

test "a list has what's left of a begun building, and ends with what's finished" {
  var screen = open_cove("AAA..", [10, 3, 0, 2])
  expect screen.rows("v") == ["1 H2 7 of 10 day 1", "2 H3 5 day 1", "H1 10 done"]
  expect screen.press("{down}{down}").contains("[A✓]1 2")
  expect screen.rows("\t") == ["1 Cabin 1 no path", "H4 2 done"]
}

fn anas_rows(h1: Int, h2: Int, h3: Int) -> List<Text> {
  ["1 H1 {h1} of 10 done", "2 H2 {h2} of 10 done", "3 H3 {h3} of 5 done"]
}

test "marking counts, finishes and clears, each in one step of undo, while the rows hold still" {
  var screen = open_cove("AAABB")
  expect screen.rows("m{left}") == anas_rows(0, 0, 0)
  expect screen.press("u").contains("There's nothing to undo.")
  expect screen.rows(" ") == anas_rows(10, 0, 0)
  expect screen.app.mode is :marking(marking) and marking.chosen == 1
  expect screen.rows("{up}{right}") == anas_rows(10, 0, 0)
  expect screen.rows(" ") == anas_rows(0, 0, 0)
  expect screen.rows("u") == anas_rows(10, 0, 0)
  expect screen.rows("u") == anas_rows(0, 0, 0)
  expect screen.rows("y{right.repeat(4)}{left}") == anas_rows(10, 3, 0)
  expect screen.rows("{down}  {right}") == anas_rows(10, 3, 1)
  expect screen.press("{left}\x1b").contains("13 of 28 done")
  screen.expect_figures("Ana", 12, "0.6 days  on time")
}

test "a marked list is numbered afresh after leaving it, or going round the other lists" {
  var screen = open_cove("AAAB.")
  expect screen.rows("m \t") == ["1 H4 0 of 2 done"]
  expect screen.rows("\t ") == ["1 Cabin 1 of 1 done"]
  expect screen.rows(each("\t", "\x1bAm"))
    == ["1 H2 0 of 10 done", "2 H3 0 of 5 done", "H1 10 of 10 done"]
}

test "a list can be marked with no crew, and an empty one changes nothing" {
  var screen = open_creek()
  expect screen.rows("m \t").first_items(2) == ["1 H0 1 of 1 done", "2 H1 0 of 2 done"]
  expect screen.rows("\x1bnAda\rm {right}{left}") == []
  expect screen.app.plan.work.counts == [1, 0, 0, 0]
}

test "a count above the map's dwellings is kept by right, and marked down from what's shown" {
  var screen = open_cove("..A..", [0, 0, 8])
  expect screen.rows("m{right}") == ["H3 5 of 5 done"] and screen.app.plan.work.counts[2] == 8
  expect screen.rows(left) == ["H3 4 of 5 done"]
  expect screen.rows("u") == ["H3 5 of 5 done"] and screen.app.plan.work.counts[2] == 8
}

test "while marking, an undo that reaches the painting changes just the rows that it has to" {
  var screen = open_cove(".AABB")
  expect screen.rows(" mu") == anas_rows(0, 0, 0)[1..]
  expect screen.rows("y") == anas_rows(0, 0, 0)
  expect screen.rows("\x1bx Amu") == ["1 H2 0 of 10 done", "2 H3 0 of 5 done", "H1 0 of 10 done"]
}

test "while marking, an undo leaves the list with its worker, unless it takes that worker away" {
  var screen = open_cove("AAABB")
  expect screen.rows("d\rmu ") == ["1 H4 2 of 2 done", "2 Cabin 0 of 1 done"]
  expect screen.press("").contains("Ben's list")
  expect screen.rows("\x1bnCy\rmu") == ["1 Cabin 0 of 1 done", "H4 2 of 2 done"]
}

test "e begins the next day unless it's the last, and can be undone" {
  var screen = open_cove("AAABB")
  _ = screen.press("t{right}\r")
  screen.expect_figures("Ana", 25, "on time")
  expect screen.press("m{right}{right}\x1be\r").contains("Day 2, plane in 1 day ")
  screen.expect_figures("Ana", 23, "1.2 days  late")
  expect screen.rows("v") == ["1 H1 8 of 10 day 2", "2 H2 10 day 2", "3 H3 5 days 2-3"]

  before = copy screen.app.plan.value
  expect screen.press("\x1be").contains("This is the last day") and screen.app.plan.value == before
  expect screen.press("t{right}\r").contains("Day 2, plane in 2 days")
  text = screen.press("uu")
  expect text.contains("Plane in 2 days") and text.contains("2 of 28 done")
  screen.expect_figures("Ana", 23, "on time")
}

test "d asks first, and Enter drops the worker in one step of undo" {
  var screen = open_cove("AAABB", [3])
  before = copy screen.app.plan.value
  expect screen.press("d").contains("Drop Ana, who has 22 dwellings left?")
  expect screen.press("Bdeuyq \t").contains("Drop Ana,") and not screen.session.has_quit()
  expect not screen.press("\x1b").contains("Drop") and screen.app.plan.value == before
  expect screen.press("d\r").contains("Ana has left the crew")
    and screen.app.plan.workers == ["Ben"]
  expect not screen.press("u").contains("Drop") and screen.app.plan.value == before
  expect screen.press("xd").contains("Choose a worker first.") and screen.app.mode is :painting
}

test "e asks first, unless it's the last day" {
  var screen = open_cove("AAABB")
  expect screen.press("e").contains("This is the last day") and screen.app.mode is :painting
  expect screen.press("t{right}{right}\re").contains("End day 1?")
  text = screen.press("\x1b")
  expect text.contains("Plane in 3 days") and not text.contains("End day")
  expect screen.press("e\r").contains("Day 2, plane in 2 days")
  expect screen.press("e").contains("End day 2?")
  expect screen.press("\x1bu").contains("Plane in 3 days")
}

test "no single key drops a worker or ends the day, on any screen" {
  var plan = painted("AAAAB")
  plan.terms.days = 2
  var screen = Screen.new(parsed(cove), plan)
  _ = screen.press(each("", "n", "r", "t", "s", "v", "m"))
  _ = screen.press("{Char(u8(each(0..128)))}")
  expect screen.app.plan.workers.size == 2 and screen.app.plan.today == 1
}

// Returns what the dialog's row for the last day reads.
fn Screen.last_day(edit self, keys: Str) -> Text {
  text = @press(keys)
  rest = text.cut_text("Working hours on the last day").1 else panic("it has no such row")
  rest.words().first() else panic("the row is blank")
}

test "the last day's hours go from all down to 1 and back, each in one step of undo" {
  var screen = open_creek()
  expect screen.last_day("{to_last_day}{right}") == "all"
  for hours in ["6", "5", "4", "3", "2", "1", "1"] { expect screen.last_day(left) == hours }
  for hours in ["2", "3", "4", "5", "6", "all", "all"] { expect screen.last_day(right) == hours }
  expect screen.last_day("\rut") == "6"
  expect screen.last_day("\ryt") == "all"
  expect screen.press("\r{"u".repeat(12)}").contains("H0:") and screen.app.plan.value == Plan.new(4)
  expect screen.press("u").contains("There's nothing to undo.")
}

test "the last day becomes all when the others come down to it, and all follows them" {
  var screen = open_creek()
  expect screen.last_day("{to_last_day}{left}{left}") == "5"
  expect screen.last_day("{up}{left}") == "5"
  expect screen.last_day(left) == "all"
  expect screen.last_day("\ru{to_hours}") == "5" and screen.app.plan.terms.hours_per_day == 6
  expect screen.last_day("{right}{right}") == "5"
  expect screen.last_day("{left.repeat(3)}{right}{right}") == "all"
  expect screen.app.plan.terms == Terms {}
  expect screen.last_day("{left.repeat(6)}{down}{left}") == "all"
  expect screen.app.plan.terms == Terms { hours_per_day: 1 }
}

test "suggestions still ease the heaviest load, and a day with all its hours isn't called short" {
  var screen = open_short_cove("AAABB", 1, 6)
  for (keys, building) in [("s", "H3"), ("\r", "H2")] {
    text = screen.press(keys)
    expect text.contains("Last day: 6 hours")
    best = text.lines().first_where(row => row.contains(" gives ")) else panic("there's none")
    expect best.contains("gives Ben") and best.contains("days): {building}  ")
  }

  _ = screen.press("\r\x1b")
  screen.expect_figures("Ana", 10, "0.5 days  on time")
  screen.expect_figures("Ben", 18, "0.9 days  late")
  expect screen.last_day("{to_last_day}{right}") == "all"
  before = copy screen.app.plan.value
  expect screen.last_day(right) == "all" and screen.app.plan.value == before
  expect not screen.press("\r").contains("Last day")
  screen.expect_figures("Ben", 18, "0.9 days  no path")
}

test "the screen gives each worker their own days and warnings, and their stops in order" (
  seed: u16,
  terms: Terms,
) {
  hamlet = drawn(seeded_drawing(seed))
  var plan = seeded_plan(hamlet, seed)
  plan.terms = terms
  var screen = Screen.new(hamlet, plan)
  screen.session.resize((80, hamlet.buildings.size + 24))
  text = screen.press("A ")  // From here on, what was worked out at the start may be out of date.
  lists = Lists.of(hamlet, screen.app.plan.value)
  rows = text.lines()
  for worker, round in lists.rounds {
    heading = rows.find_where(row => row.contains(plan.workers[worker])) else panic("no heading")
    expect rows[heading].contains(" {hamlet.dwellings_in(round.stops)} ")
    figure = terms.in_days(round.load)
    gap = if figure.size > 4 { " " } else { "  " }
    words = in_words(plain_warnings(hamlet, terms, round))
    expect rows[heading + 1].contains("{figure} days{gap}{words.cut(',').0}")
    expect screen.estimate(plan.workers[worker]) == "{figure} days {words}"
  }

  _ = screen.press("v")
  for stops in lists.rounds.map(round => copy round.stops) + [lists.unassigned] {
    shown = screen.press("").words().filter(word => word.starts_with("H")).map(word => Text(word))
    expect shown == stops.map(stop => copy hamlet.buildings[stop].name)
    _ = screen.press("\t")
  }
}

const all_keys: List<Text> = [up, down, right, left] + [
  ".", "g", "\t", "A", "C", "x", " ", "b", "u", "y", "nDi\r", "r", "d", "t", "s", "v", "\r", "\x1b",
  "m", "e", "d\r", "e\r",
]

test "any keys on any screen leave every dwelling done, on one list or unassigned" (
  seed: u16,
  choices: List<u8>,
  size: (u8, u8),
) {
  hamlet = drawn(seeded_drawing(seed))
  var screen = Screen.new(hamlet, each(seeded_plan(hamlet, seed), worked_plan(hamlet, seed)))
  screen.session.resize((size.0 % 100, size.1 % 30))
  for choice in choices.first_items(30) {
    _ = screen.press(all_keys[choice % all_keys.size])
    lists = screen.app.lists.value
    expect lists == Lists.of(hamlet, screen.app.plan.value)
    listed = lists.rounds.flat_map(round => copy round.stops) + lists.unassigned
    all: List<Size> = List.filled_by(hamlet.buildings.size, building => building)
    work = screen.app.plan.work
    expect listed.sorted() == all.filter(building => plainly_left(hamlet, work, building) > 0)
    expect work.done_in(hamlet, all) + work.left_in(hamlet, listed) == hamlet.dwellings_in(all)
  }
}

table Stroke | keys: Str {
  above      | up
  below      | down
  more       | right
  fewer      | left
  space      | " "
  next_list  | "\t"
}

test "marking changes just the chosen row's count, and no row's place or number" (
  seed: u16,
  strokes: List<Stroke>,
) {
  hamlet = drawn(seeded_drawing(seed).replace("2", "3"))
  plan = worked_plan(hamlet, seed)
  var screen = Screen.new(hamlet, plan)
  screen.session.resize((80, hamlet.buildings.size + 24))
  var opened = screen.rows("m"), at = 0, counts = copy plan.work.counts
  for stroke in strokes.first_items(20) {
    rows = screen.rows(stroke.keys)
    if stroke is :next_list { (opened, at) = (rows, 0) }
    expect rows.size == opened.size
    for row, before in opened {
      (label, building) = read_row(hamlet, before)
      all = hamlet.buildings[building].dwellings
      done = min(counts[building], all)
      if row == at {
        if stroke is :more and done < all { counts[building] = done + 1 }
        if stroke is :fewer and done > 0 { counts[building] = done - 1 }
        if stroke is :space {
          counts[building] = if done == all { 0 } else { all }
        }
      }

      expect rows[row] == "{label} {min(counts[building], all)} of {all} done"
    }

    if stroke is :above and at > 0 { at -= 1 }
    if stroke is :below | :space and at < rows.size - 1 { at += 1 }
    expect screen.app.plan.value == with_done(plan, counts)
  }
}

// Returns the number and name in a row that's being marked, and its building.
fn read_row(hamlet: Hamlet, row: Str) -> (Text, Size) {
  words = row.words().list()
  label = words[..words.size - 4]
  building = hamlet.buildings.find_where(each => each.name == label[label.size - 1])
  (label.join(" "), building else panic("{row} names no building"))
}
