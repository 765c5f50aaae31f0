import ./helpers {
  add_crew, down, drawn, far, left, painted, parsed, right, ring, with_done, to_last_day,
}
import ./screen_helpers { Screen, open_cove, open_creek, open_short_cove }

// Dwellings and days

test "each worker's days follow the painting and the terms" {
  var screen = open_creek()
  expect screen.press("{add_crew}..b").contains("0.2 days  on time")
  expect screen.press("t{left.repeat(9)}{down}{left.repeat(6)}").contains("1.6 days  late")
  expect screen.press("\r").contains("Plane in 1 day ")
  expect screen.press("u").contains("0.6 days  on time")
}

test "a worker's dwellings, days and verdict go by what's left" {
  open_cove("AAABB").expect_figures("Ana", 25, "1.3 days  late")
  open_cove("AAABB", [10, 3]).expect_figures("Ana", 12, "0.6 days  on time")
  open_cove("AAABB").expect_figures("Ben", 3, "0.2 days  no path")
  open_cove("AAABB", [0, 0, 0, 0, 1]).expect_figures("Ben", 2, "0.2 days  on time")
  open_cove("AAABB", [0, 0, 0, 2, 1]).expect_figures("Ben", 0, "0.0 days  on time")
}

test "a worker is on time whose loop fits if it's begun at another stop" {
  var plan = painted("AAA")
  plan.terms.days = 2
  var screen = Screen.new(parsed(ring), plan)
  expect screen.press("").contains("1.9 days  on time")
  expect screen.press("v").contains("1 Camp")
}

test "a loop is begun at another stop to fit a short last day, though that saves no whole day" {
  (hours, figure, first) = each(
    (6, "1.9 days  on time", "1 East"),
    (5, "1.6 days  on time", "1 Camp"),
    (4, "1.6 days  on time", "1 Camp"),
    (3, "1.9 days  late", "1 East"),
  )

  var plan = painted("AAA")
  plan.terms = Terms { days: 2, short_day_hours: hours, minutes_per_dwelling: 15 }
  var screen = Screen.new(parsed(ring), plan)
  expect screen.press("").contains(figure)
  expect screen.press("v").contains(first)
}

test "an area that's cut in two says so" {
  var screen = open_creek()
  expect screen.press("{add_crew}A .. ").contains("Ada            4 dwellings")
  expect screen.press("B, ").contains("Ada          4 in 2 pieces")
}

test "finishing a building that faces another worker's doesn't cut its area in two" {
  var screen = Screen.new(drawn("..2.\n@###\n.111"), with_done(painted("BAAA"), [0, 0, 1]))
  figures = screen.figures("Worker A")
  expect figures.contains(" 2 dwellings") and not figures.contains("pieces")
}

// Warnings

test "each of a worker's warnings is shown" {
  (letters, days, estimate) = each(
    ("AA", 3, "1.2 days no path, overtime"),
    ("AA", 1, "1.2 days late, no path, overtime"),
    ("A.", 3, "1.1 days overtime"),
  )

  var plan = painted(letters)
  plan.terms.days = days
  var screen = Screen.new(parsed(far), plan)
  expect screen.estimate("Worker A") == estimate
}

test "a hundred days or more leave room for the verdict" {
  var plan = painted("A")
  plan.terms = Terms { days: 366, hours_per_day: 1, minutes_per_dwelling: 720 }
  var screen = Screen.new(drawn("@9"), plan)
  expect screen.press("").contains("108.0 days overtime")
}

test "each warning is shown after a load that leaves no room beside it" {
  var plan = painted("AA")
  plan.terms.metres_per_minute = 1
  map = far.replace("1000", "10000").replace("Camp=1", "Camp=10000")
  plan.terms.hours_per_day = 1
  var screen = Screen.new(parsed(map), plan)
  expect screen.estimate("Worker A") == "36670000.4 days late, no path, overtime"
}

test "a verdict that doesn't fit is split after a comma, which needs room too" {
  (room, first, rest) = each(
    (22, "late, no path,", "overtime"),
    (14, "late, no path,", "overtime"),
    (13, "late,", "no path, overtime"),
    (5, "late,", "no path, overtime"),
    (4, "", "late, no path, overtime"),
    (-1, "", "late, no path, overtime"),
  )

  expect split_to_fit(["late", "no path", "overtime"], room) == (first, rest)
  expect split_to_fit(["late", "no path", "overtime"], 23) == ("late, no path, overtime", none)
}

// A short last day

test "a worker is late who needs more than the earlier days and the last day's hours" {
  var screen = open_short_cove("AAABB", 2, 2)
  screen.expect_figures("Ana", 25, "1.3 days  on time")
  expect screen.press("{to_last_day}{left}\r").contains("Last day: 1 hour ")
  screen.expect_figures("Ana", 25, "1.3 days  late")
  expect screen.press("u").contains("Last day: 2 hours")
  screen.expect_figures("Ana", 25, "1.3 days  on time")
}

test "visits that have no path need their time on a short day too" {
  open_short_cove("AAABB", 1, 1).expect_figures("Ben", 3, "0.2 days  late")
  open_short_cove("AAABB", 1, 2).expect_figures("Ben", 3, "0.2 days  no path")
}

test "needing exactly a short day isn't late, and fills the bar up to its mark" {
  var screen = open_short_cove("AAAB.", 1, 1)
  _ = screen.press("{to_last_day}{down}{right.repeat(6)}\r")
  expect screen.app.lists.rounds[1].load == 60
  screen.expect_figures("Ben", 2, "▆▆▆▆▆▆▆▆│   0.2 days  on time")
  _ = screen.press("{to_last_day}{down}{right}\r")
  screen.expect_figures("Ben", 2, "▆▆▆▆▆▆▆▆│▆  0.2 days  late")
}

test "the short day stays the last, when a day is ended or added" {
  var screen = open_short_cove("AAABB", 2, 2)
  text = screen.press("m \x1be\r")
  expect text.contains("Day 2, plane in 1 day ") and text.contains("Last day: 2 hours")
  screen.expect_figures("Ana", 15, "0.8 days  late")
  expect screen.press("t{right}\r").contains("Last day: 2 hours")
  screen.expect_figures("Ana", 15, "0.8 days  on time")
}

// A large crew

test "a crew that's too large for the panel scrolls to the chosen worker" {
  var screen = open_creek()
  for number in 1..=30 { _ = screen.press("nWorker {number}\r") }
  expect screen.press("").contains("▸D  Worker 30")
  expect screen.press("A").contains("▸A  Worker 1 ")
}

test "each warning of every worker in a large crew is shown, on the page that has them" {
  // Each worker has a house, and two in three also have a building with no path.
  var plan = painted("ABCDEFGHIJKLMNOPQRST" + "ABDEGHJKMNPQST")
  plan.terms = Terms { days: 1, hours_per_day: 1, minutes_per_dwelling: 61 }
  hamlet = drawn(".{"1".repeat(20)}.{"1".repeat(14)}\n@{"#".repeat(20)}{"~".repeat(15)}")
  var screen = Screen.new(hamlet, plan)
  screen.session.resize((80, each(12, 22, 23, 24)))
  for worker, name in plan.workers {
    warnings = if worker % 3 == 2 { "late, overtime" } else { "late, no path, overtime" }
    expect screen.estimate(name).ends_with("days {warnings}")
    text = screen.press("")
    expect text.contains("of 20, tab for more") and text.contains("Unassigned")
    _ = screen.press("\t")
  }
}

test "the line for a short day leaves room for the rest of a large crew's panel" {
  var screen = open_short_cove("AAABB", 1, 6)
  screen.session.resize((80, each(23, 24)))
  for number in 3..=30 { _ = screen.press("nWorker {number}\r") }
  text = screen.press("A")
  for part in ["Last day: 6 hours", "▸A  Ana", "of 30, tab for more", "Unassigned"] {
    expect text.contains(part)
  }
}
