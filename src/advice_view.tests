import random
import ./helpers {
  cove, down, drawn, is_plainly_connected, painted, parsed, right, to_last_day, up, with_done,
}
import ./plan { Plan }
import ./screen_helpers { Screen, open_cove, open_one_day, open_short_cove }
import ./terms { Terms }
import ./work { Count }

const flats = """
  name: Flats
  metres per square: 50
  |.o.....| Flats=25
  |@######|
  |..oooo.| H1=8; H2=8; H3=8; H4=12
  """

const twins = """
  name: Twins
  metres per square: 50
  |.ooo.ooo~.| W3=8; W2=8; W1=8; E1=8; E2=8; E3=8
  |####@###~o| Camp=30
  """

fn Screen.take_all_advice(edit self) {
  _ = @press("s")
  while @app.mode is :advice(_) { _ = @press("\r") }
}

// Types the keys, and returns the screen's row that has the first suggestion.
fn Screen.best_transfer(edit self, keys: Str) -> Text {
  text = @press(keys)
  text.lines().first_where(row => row.contains(" gives ")) else panic("there's none")
}

fn notice_for(letters: Str, done: [Count]) -> Text {
  var screen = open_cove(letters, done)
  _ = screen.press("s")
  screen.app.notice
}

// Showing a suggestion, and making it

test "a suggestion is shown on the map, and changes nothing until it's accepted" {
  var screen = Screen.new(drawn("9.9.9.9.9.9\n@##########"), painted("AAAAAB"))
  text = screen.press("s")
  expect text.contains("Worker A (2.3→1.8 days) gives Worker B (0.5→1.0 days): H4")
  expect text.contains("A9 [→B] B9")
  expect text.contains("Transfers that ease the heaviest load") and not text.contains("be eased")
  _ = screen.press("\x1b")
  expect screen.app.plan.value == painted("AAAAAB")
  expect screen.press("s\r").contains(": H3")
  expect screen.press("\r").contains("No border transfer was found to ease Worker B's load")
  expect screen.app.plan.value == painted("AAABBB")
  _ = screen.press("u")
  expect screen.app.plan.value == painted("AAAABB")
}

test "Enter makes the suggestion that's chosen, and one undo takes it back" {
  plan = painted("AAABCDDD")
  var screen = Screen.new(drawn("4.4.4.1.1.4.4.4\n#######@#######"), plan)
  (keys, marked, after) = each(
    ("s", "A4 [→B] B1  C1  D4", "AABBCDDD"),
    ("s{down}", "A4  B1  C1 [→C] D4", "AAABCCDD"),
    ("s{down}{down}", "A4  B1  C1 [→C] D4", "AAABCCDD"),
    ("s{down}{up}", "A4 [→B] B1  C1  D4", "AABBCDDD"),
  )

  expect screen.press(keys).contains(marked)
  expect screen.app.plan.value == plan
  _ = screen.press("\r")
  expect screen.app.plan.value == painted(after)
  _ = screen.press("\x1bu")
  expect screen.app.plan.value == plan
}

test "both steps of a suggestion are shown, and made together" {
  var screen = Screen.new(drawn("2.5.6.4.4.4\n@##########"), painted("CBBAAA"))
  text = screen.press("s")
  expect text.contains("Worker B (0.6→0.4 days) gives Worker C (0.1→0.4 days): H1")
  expect text.contains("then Worker A (0.7→0.5 days) gives Worker B (0.4→0.6 days): H3")
  _ = screen.press("\r")
  expect screen.app.plan.value == painted("CCBBAA")
}

test "suggestions still ease the heaviest load, and a day with all its hours isn't called short" {
  var screen = open_short_cove("AAABB", 1, 6)
  for (keys, building) in [("s", "H3"), ("\r", "H2")] {
    expect screen.press(keys).contains("Last day: 6 hours")
    best = screen.best_transfer("")
    expect best.contains("gives Ben") and best.contains("days): {building}  ")
  }

  _ = screen.press("\r\x1b")
  screen.expect_figures("Ana", 10, "0.5 days  on time")
  screen.expect_figures("Ben", 18, "0.9 days  late")
  expect screen.last_day("{to_last_day}{right}") == "all"
  before = copy screen.app.plan.value
  expect screen.last_day(right) == "all" and screen.app.plan.value == before
  expect not screen.press("\r").contains("Last day")
  screen.expect_figures("Ben", 18, "0.9 days  no path")
}

// Buildings that have no path, or where work has begun

test "a cabin with no path isn't a piece, and doesn't keep its worker from giving" {
  var screen = open_cove("AAABA")
  expect screen.figures("Ana").contains("26 dwellings")
  screen.take_all_advice()
  expect screen.app.plan.owners == painted("ABBBA").owners
  expect screen.figures("Ana").contains("0.6 days  no path")
  expect screen.figures("Ben").contains("0.9 days  on time")
}

test "a cabin with no path doesn't keep its worker from taking, and stays last on the list" {
  var screen = open_cove("AAABB")
  expect screen.figures("Ana").contains("1.3 days  late")
  screen.take_all_advice()
  expect screen.app.plan.owners == painted("ABBBB").owners
  expect screen.figures("Ana").contains("0.5 days  on time")
  expect screen.figures("Ben").contains("0.9 days  no path")
  expect screen.press("Bv").contains("4 Cabin")
}

test "a worker who has only the cabin is offered a part of the heaviest area" {
  var screen = open_cove("AAAAB")
  expect screen.press("s").contains("gives Ben")
  _ = screen.press("\r")
  expect screen.app.plan.area(1).size > 1 and screen.app.plan.owners[4] == 1
}

test "a worker who has finished is offered a part of the heaviest area, and keeps their own" {
  var screen = open_cove("AAABB", [0, 0, 0, 2, 1])
  expect screen.press("s").contains("gives Ben")
  _ = screen.press("\r")
  expect screen.app.plan.area(1).size > 2 and screen.app.plan.area(1).last_items(2) == [3, 4]
}

test "a begun building at the border stops a transfer, and a finished one doesn't" {
  var stuck = open_cove("AAABB", [0, 0, 1])
  text = stuck.press("s")
  for part in ["days  late", "No border transfer was found", "begun at H3"] {
    expect text.contains(part)
  }

  var screen = open_cove("AAABB", [0, 0, 5])
  text_after = screen.press("s")
  expect text_after.count(" gives ") == 1 and text_after.contains("days): H2  ")
  _ = screen.press("\r\x1b")
  expect screen.app.plan.owners == painted("ABABB").owners and screen.app.piece_counts == [1, 1]
  screen.expect_figures("Ana", 10, "0.5 days  on time")
  screen.expect_figures("Ben", 13, "0.7 days  no path")
}

// Easing a late worker whose load isn't the heaviest

test "if the heaviest load can't be eased, a lighter worker who's late is" {
  var screen = open_one_day(flats, "ABBBC")
  text = screen.press("s")
  for part in [
    "Transfers that ease Ben's load",
    "Ana has the heaviest load, and couldn't be eased.",
    "Ben (1.3→0.8 days) gives Cy (0.6→1.0 days): H3",
  ] {
    expect text.contains(part)
  }

  expect screen.press("\r").contains("No border transfer was found to ease Ana's load")
  screen.expect_figures("Ana", 25, "1.3 days  late")
  screen.expect_figures("Ben", 16, "0.8 days  on time")
  screen.expect_figures("Cy", 20, "1.0 days  on time")
}

test "of two late workers who have the same load, the first by letter is eased" {
  (letters, given) = each(("CCCBBBA", "E3"), ("BBBCCCA", "W2 and 1 more"))
  var screen = open_one_day(twins, letters)
  _ = screen.press("nDi\r")
  expect screen.app.lists.rounds[1].load == screen.app.lists.rounds[2].load
  for name in ["Ben", "Cy"] { expect screen.figures(name).contains("late") }
  expect screen.press("s").contains("Transfers that ease Ben's load")
  best = screen.best_transfer("")
  expect best.contains("gives Di") and best.contains("days): {given}  ")
}

test "suggestions for a late worker name everybody who ties for the heaviest" {
  var plan = painted("BAACD")
  plan.terms = Terms { days: 1, hours_per_day: 2 }
  var screen = Screen.new(drawn("1.3.3~99\n@####~~~"), plan)
  text = screen.press("s")
  expect text.contains("Transfers that ease Worker A's load")
  expect text.contains("Worker C and Worker D have the heaviest load, and couldn't be eased.")
}

test "a worker who has nothing takes enough from a late one to leave both on time" {
  var screen = open_one_day(flats, "ABBBC")
  _ = screen.press("x, s\r")
  for name in ["Ben", "Cy"] { expect screen.figures(name).contains("on time") }
}

test "a lighter worker isn't eased by making another late, or if on time, or of a begun building" {
  var screen = match each(0, 1, 2) {
    0 => open_one_day(flats.replace("H4=12", "H4=13"), "ABBBC")
    1 => {
      var with_two_days = open_one_day(flats, "ABBBC")
      _ = with_two_days.press("t{right}\r")
      with_two_days
    }
    else => open_one_day(flats.replace("H3=8", "H3=9"), "ABBBC", [0, 0, 0, 1])
  }

  expect screen.press("s").contains("No border transfer was found to ease Ana's load")
  expect screen.app.mode is :painting
}

// Finding no transfer

test "s says why there's nothing to suggest" {
  (letters, reason) = each(
    (".......", "Press n to add a worker first."),
    ("ABABA..", "that area is in pieces"),
    ("......A", "no path reaches H6"),
  )

  var screen = Screen.new(drawn("1.1.1.1.1.1~1\n@##########~~"), painted(letters))
  expect screen.press("s").contains(reason)
}

test "with a crew and nothing painted, s asks for an area" {
  var screen = Screen.new(parsed(cove), Plan.new(5))
  expect screen.press("nAna\rs").contains("Paint an area first.")
}

test "if the heaviest worker has only the cabin, s says why nothing can move" {
  var screen = open_cove("....B")
  expect screen.press("s").contains("no path reaches Cabin") and screen.app.mode is :painting
}

test "s says why, if nothing of the heaviest worker's may move" {
  stuck = "Ana has the heaviest load, but nothing that can move. Work has begun at "
  expect notice_for(each("AAABB", "AAABA"), [10, 1, 1]).starts_with("{stuck}H2 and 1 more,")
  expect notice_for("ABAB.", [1, 9, 1]).contains("finishes it. That area is in pieces, too.")
  expect notice_for("A..BA", [10, 0, 0, 2]).contains("no path reaches Cabin")
  expect notice_for("AA.B.", [10, 10, 0, 2]).starts_with("Every worker's area is finished")
}

test "s names the begun building of each worker who ties for the heaviest" {
  var screen = Screen.new(drawn("2.2\n#@#"), with_done(painted("AB"), [1, 1]))
  _ = screen.press("s")
  for name in ["H0", "H1"] {
    expect screen.app.notice.contains("Work has begun at {name},")
  }
}

test "when no transfer is found, s names a lighter worker whose area is in pieces" {
  var screen = open_cove("BAAB.")
  text = screen.press("s")
  expect text.contains("No border transfer was found to ease Ana's load")
  expect text.contains("Ben's area is in pieces")
}

test "when the suggestions stop, s names everybody who's in pieces, or heaviest with no path" (
  seed: u16,
) {
  // The last two have no path.
  hamlet = drawn("1111111~44\n###@###~~~")
  var rng = random.new(seed)
  letters = List.filled_by(hamlet.buildings.size, _ => "{Char("ABCD."[rng.below(5)])}").join("")
  var screen = Screen.new(hamlet, painted(letters))
  screen.take_all_advice()
  rounds = screen.app.lists.rounds
  for worker, round in rounds {
    name = screen.app.plan.workers[worker]
    is_heaviest = rounds.all(other => other.load <= round.load)
    if not is_plainly_connected(hamlet, screen.app.plan.value, worker) {
      expect screen.app.notice.contains(
        if is_heaviest { name } else { "{name}'s area is in pieces" }
      )
    } else if not is_heaviest {
      expect not screen.app.notice.contains(name)
    } else if round.stops.first() is some(stop) and not hamlet.has_path_to(stop) {
      expect screen.app.notice.contains("no path reaches {hamlet.buildings[stop].name}")
    }
  }
}
