// These tests run the real main on a simulated machine.
import random
import extra/tui
import server/scenarios {
  CommandResult, HostProcess, becomes_true, power_loss, read_file, remove_file, run_command,
  set_disk_fault, wait, start_command, write_file,
}
import ./helpers { cove, down, left, right }

const bay = """
  name: Bay
  metres per square: 10
  |.o.o| Hut=2; Shed=1
  |@###|
  """

fn screen(program: HostProcess) -> Text {
  var pane = tui.Pane.new(80, 24, 0)
  _ = pane.push(program.terminal_output().bytes)
  pane.frame(0).text()
}

// Types the keys, and waits for the screen to show the text.
fn press(program: HostProcess, keys: Str, expected: Str) {
  program.type_text(keys)
  expect becomes_true(1s, () => screen(program).contains(expected))
}

fn expect_shown(program: HostProcess, parts: [Str]) {
  for part in parts { press(program, "", part) }
}

fn expect_printed(program: HostProcess, parts: [Str]) {
  press(program, "p", "in a browser to print it")
  sheets = read_file("work/sheets.html") else panic("they weren't written")
  for part in parts { expect sheets.contains(part) }
}

// Types the keys, and returns whether the screen then says that the pages are out of date.
fn warns_after(program: HostProcess, keys: Str) -> Bool {
  program.type_text(keys)
  wait(1s)
  screen(program).contains("Pages out of date")
}

fn open_program() -> HostProcess {
  program = start_command("map.txt work", has_terminal: true)
  press(program, "", "Unassigned")
  program
}

fn quit(program: HostProcess) {
  program.type_text("q")
  expect program.wait_for_exit(1s) == 0
}

fn restart(edit program: HostProcess) {
  quit(program)
  program = open_program()
}

fn refused(message: Str) -> CommandResult {
  CommandResult { exit_code: 1, stderr: "walking_areas: {message}\n" }
}

// Saves a plan for Cove, with up to three days. The keys paint Ana's area and then Ben's, and
// unless they're given, Ana has H1 to H3 and Ben has the rest.
fn paint_cove(days: Int, ana: Str = " . . ", ben: Str = ". . ") {
  write_file("map.txt", cove)
  program = open_program()
  press(program, "nAna\r{ana}nBen\r{ben}t{left.repeat(3 - days)}\r", "Plane in {days} day")
  quit(program)
}

test "README.md's example runs as it's shown" with scenarios {
  scenarios.run(main, autostart: false, () => {
    write_file("map.txt", cove)
    program = open_program()
    press(program, "nAna\r", "Ana            0 dwellings")
    press(program, "b", "Ana           27 dwellings")
    press(program, "", "1.4 days  on time")
    press(program, "t{left}{down}{left.repeat(3)}\r", "2.5 days  late")
    press(program, "nBen\r", "Ben            0 dwellings")
    press(program, "g ", "Cabin: 1 dwelling, Ben, no path.")
    press(program, "s", "Ana (2.5→1.6 days) gives Ben (0.1→1.0 days): H1")
    press(program, "\r", "No border transfer was found to ease Ana's load")
    press(program, "", "1.6 days  on time")
    press(program, "p", "Open work/sheets.html in a browser to print it.")
    press(program, "Am ", "1 H2                  10 of 10 done")
    press(program, "\x1be", "End day 1?")
    press(program, "\r", "Day 2, plane in 1 day")
    expect warns_after(program, "") and not warns_after(program, "p")
    quit(program)
  })
}

// Starting and leaving

test "q is a success, and Ctrl-C isn't" with scenarios {
  scenarios.run(main, autostart: false, () => {
    write_file("map.txt", bay)
    for (key, code) in [("q", 0), ("\x03", 130)] {
      program = open_program()
      press(program, "", "Bay")
      program.type_text(key)
      expect program.wait_for_exit(1s) == code
    }
  })
}

test "the program says what keeps it from starting" with scenarios {
  scenarios.run(main, autostart: false, () => {
    expect run_command("map.txt work")
      == refused(`can't read the map: "map.txt": no such file or folder`)
    write_file("map.txt", bay.replace("Shed", "Hut"))
    expect run_command("map.txt work") == refused("line 3 of the map: two buildings are named Hut")
    write_file("map.txt", bay)
    expect run_command("map.txt work").stderr.contains("can't use the terminal")
  })
}

test "a map with a second = in an entry is refused, and the plan is left as it is" with scenarios {
  scenarios.run(main, autostart: false, () => {
    paint_cove(days: 3)
    quit(open_program())
    before = read_file("work/plan.json")
    for entry in ["Cabin=1 // 2021 count=0", "Cabin=1, was=4"] {
      write_file("map.txt", cove.replace("Cabin=1", entry))
      expect run_command("map.txt work") == refused(
        "line 4 of the map: `{entry}` has more than one =. A name can't contain one, and a comment needs a line of its own"
      )
      expect read_file("work/plan.json") == before
    }

    write_file("map.txt", "{cove}\n// 2021 count=0")
    press(open_program(), "m \x1b", "10 of 28 done")
  })
}

test "a second window can't open the same folder" with scenarios {
  scenarios.run(main, autostart: false, () => {
    write_file("map.txt", bay)
    first = open_program()
    expect run_command("map.txt work") == refused("that folder is open in another window")
    press(first, "nAda\r ", "Hut: 2 dwellings, Ada")
  })
}

test "a plan that can't be read is left as it is" with scenarios {
  scenarios.run(main, autostart: false, () => {
    write_file("map.txt", bay)
    write_file("work/plan.json", "[")
    expect run_command("map.txt work").stderr.contains("can't use plan.json")
    expect read_file("work/plan.json") == "["
  })
}

test "a plan from before the last day could be short opens with all, and prints as it did"
    with scenarios {
  scenarios.run(main, autostart: false, () => {
    write_file("map.txt", cove)
    write_file(
      "work/plan.json",
      `{"hamlet": "Cove", "terms": {"days": 2, "hours_per_day": 7, "minutes_per_dwelling": 20,`
        + `"metres_per_minute": 50}, "today": 1, "workers": [{"name": "Ana", "buildings":`
        + `["H1", "H2", "H3"]}, {"name": "Ben", "buildings": ["H4", "Cabin"]}], "done": {}}`,
    )

    program = open_program()
    expect_shown(program, ["Plane in 2 days", "1.3 days  on time"])
    expect not screen(program).contains("Last day")
    expect_printed(program, [
      "<td>1.3 of 2, on time</td>",
      "<td>0.2 of 2, no path</td>",
      "take about 1.3 of the 2 days before the plane.",
      "take about 0.2 of the 2 days before the plane.",
    ])
    press(program, "t", "Working hours on the last day  all")
  })
}

test "a saved plan may have the most days and the quickest pace, and t goes no further"
    with scenarios {
  scenarios.run(main, autostart: false, () => {
    paint_cove(days: 3)
    saved = read_file("work/plan.json") else panic("it wasn't saved")
    write_file(
      "work/plan.json",
      saved.replace(`"days": 3`, `"days": 366`).replace(": 50", ": 1000"),
    )
    program = open_program()
    press(program, "t{right}{down.repeat(4)}{right}\ru", "There's nothing to undo.")
    press(program, "t", "Days until the plane           366")
    press(program, "", "Metres walked in a minute     1000")
  })
}

test "a key right behind Esc isn't lost" with scenarios {
  scenarios.run(main, autostart: false, () => {
    write_file("map.txt", bay)
    press(open_program(), "t\x1b.", "Shed: 1 dwelling")
  })
}

// Saving

test "what was painted is there after a quit, a signal or a kill" with scenarios {
  scenarios.run(main, autostart: false, () => {
    write_file("map.txt", bay)
    first = open_program()
    press(first, "nAda\r ", "Hut: 2 dwellings, Ada")
    match each(0, 1, 2) {
      0 => first.type_text("q")
      1 => first.signal(:term)
      else => {
        wait(1s)
        first.signal(:kill)
      }
    }

    _ = first.wait_for_exit(6s)
    press(open_program(), "", "Hut: 2 dwellings, Ada")
  })
}

test "what was marked is there after a quit, or a kill with the list still open" with scenarios {
  scenarios.run(main, autostart: false, () => {
    paint_cove(days: 1)
    first = open_program()
    press(first, "m {right.repeat(3)}", "3 of 10 done")
    if each(true, false) {
      press(first, "\x1b", "Ana           12 dwellings")
      quit(first)
    } else {
      wait(250ms)
      first.signal(:kill)
      _ = first.wait_for_exit(1s)
    }

    second = open_program()
    press(second, ",", "A✓A7A5")
    expect_shown(second, ["13 of 28 done", "Ana           12 dwellings", "0.6 days  on time"])
    expect_printed(second, [
      "300 m on foot",
      "<td>1</td><td>H2</td><td>7 of 10</td>",
      "<td></td><td>H1</td><td>10</td><td>done</td><td></td>",
      "<td>Ana</td><td>13</td><td>12</td>",
    ])
  })
}

test "a day that was ended is still ended after a quit" with scenarios {
  scenarios.run(main, autostart: false, () => {
    paint_cove(days: 1)
    first = open_program()
    press(first, "t{right}\rm{right}{right}\x1be\r", "Day 2, plane in 1 day")
    quit(first)

    second = open_program()
    expect_shown(second, ["Day 2, plane in 1 day", "Ana           23 dwellings", "1.2 days  late"])
    expect_printed(second, [
      "<td>8 of 10</td><td>day 2</td>",
      "<td>H3</td><td>5</td><td>days 2-3</td>",
    ])
    press(second, "v", "8 of 10 day 2")
    press(second, "", "5 days 2-3")
  })
}

test "a short last day is there after a quit, and stays the last" with scenarios {
  scenarios.run(main, autostart: false, () => {
    paint_cove(days: 1)
    first = open_program()
    press(first, "t{right}{down}{down}{left.repeat(6)}\r", "Last day: 1 hour")
    quit(first)

    second = open_program()
    expect_shown(second, ["Plane in 2 days", "Last day: 1 hour", "1.3 days  late"])
    expect_printed(second, ["of 1 day and 1 hour, late", "of the 1 day and 1 hour before"])
    press(second, "t{down}{down}{right}\rm \x1be\r", "Day 2, plane in 1 day")
    quit(second)

    third = open_program()
    expect_shown(third, ["Last day: 2 hours", "0.8 days  late"])
    press(third, "t{right}\r", "0.8 days  on time")
    expect_printed(third, ["0.8 days of the 1 day and 2 hours before"])
  })
}

test "d, e and q without Shift cost nothing" with scenarios {
  scenarios.run(main, autostart: false, () => {
    paint_cove(days: 3)
    first = open_program()
    before = read_file("work/plan.json")
    first.type_text("Adeq")
    wait(1s)
    expect read_file("work/plan.json") == before
    press(first, "", "Drop Ana, who has 25 dwellings left?")
    press(first, "\x1b.", "H2: 10 dwellings, Ana")
    quit(first)

    expect read_file("work/plan.json") == before
    expect_shown(open_program(), ["Plane in 3 days", "Ana           25 dwellings"])
  })
}

test "Ctrl-C while d is asking leaves the worker their area" with scenarios {
  scenarios.run(main, autostart: false, () => {
    paint_cove(days: 3)
    first = open_program()
    press(first, "Ad", "Drop Ana, who has 25 dwellings left?")
    first.type_text("\x03")
    expect first.wait_for_exit(1s) == 130
    press(open_program(), "", "Ana           25 dwellings")
  })
}

test "the plan is saved in a fifth of a second while keys keep coming, and outlasts a power cut"
    with scenarios {
  scenarios.run(main, autostart: false, () => {
    write_file("map.txt", bay)
    first = open_program()
    first.type_text("nAda\r ")
    for _ in 0..21 {
      wait(10ms)
      first.type_text(".")
    }

    power_loss()
    press(open_program(), "", "Hut: 2 dwellings, Ada")
  })
}

test "whatever fails during a save, the plan is the one before or the one after" with scenarios {
  scenarios.run(main, autostart: false, () => {
    write_file("map.txt", bay)
    first = open_program()
    first.type_text("nAda\r q")
    expect first.wait_for_exit(1s) == 0

    second = open_program()
    simulate(() => {
      second.type_text(". q")
      _ = second.wait_for_exit(1m)
    })

    has_succeeded = second.exit_code() == 0
    power_loss()
    third = open_program()
    press(third, "", "Hut: 2 dwellings, Ada")
    press(third, ".", if has_succeeded { "Shed: 1 dwelling, Ada" } else { "Shed: 1 dwelling" })
  })
}

test "a save that fails is shown and tried again, and printed as a last resort" with scenarios {
  scenarios.run(main, autostart: false, () => {
    write_file("map.txt", bay)
    program = open_program()
    set_disk_fault(:full)
    press(program, "nAda\r ", "Not saved")
    set_disk_fault(:ok)
    expect becomes_true(1s, () => not screen(program).contains("Not saved"))
    expect read_file("work/plan.json") is some(saved) and saved.contains("Hut")

    set_disk_fault(:full)
    program.type_text(". q")
    expect program.wait_for_exit(1s) == 1
    expect program.terminal_output().contains(`"Shed"`)
  })
}

test "an undo is saved, though the change that it takes back only seemed not to be" with scenarios {
  scenarios.run(main, autostart: false, () => {
    write_file("map.txt", bay)
    program = open_program()
    press(program, "nAda\r ", "Hut: 2 dwellings, Ada")
    wait(1s)

    // The new file takes the old one's place, and then the folder can't be synced.
    set_disk_fault(:error_after(1))
    press(program, "d\r", "Not saved")
    program.type_text("u")
    wait(10ms)
    set_disk_fault(:ok)
    program.type_text("q")
    expect program.wait_for_exit(1s) == 0
    expect read_file("work/plan.json") is some(saved) and saved.contains("Hut")
  })
}

// Opening a plan on a wrong map

test "the start names a painted building that has gone from the map" with scenarios {
  scenarios.run(main, autostart: false, () => {
    write_file("map.txt", bay)
    first = open_program()
    first.type_text("nAda\r q")
    expect first.wait_for_exit(1s) == 0
    write_file("map.txt", bay.replace("Hut", "Cabin"))
    press(open_program(), "", "No longer on the map, or on any list: Hut")
  })
}

test "a building that's mistyped on the map is its worker's again once that's put right"
    with scenarios {
  scenarios.run(main, autostart: false, () => {
    paint_cove(days: 1, ben: ". ")
    write_file("map.txt", cove.replace("H2", "H22"))
    first = open_program()
    for part in ["on any list: H2", "Ana           15 dwellings", "Unassigned    11 dwellings"] {
      press(first, "", part)
    }

    press(first, "r\x7fna\rnCy\r", "Cy")
    quit(first)

    second = open_program()
    press(second, "", "on any list: H2")
    press(second, "d\r", "Anna has left the crew")
    wait(1s)
    press(second, "u", "Anna          15 dwellings")
    quit(second)

    write_file("map.txt", cove)
    third = open_program()
    for part in ["Anna          25 dwellings", "1.3 days  late"] { press(third, "", part) }
    expect not screen(third).contains("No longer on the map")
  })
}

test "a building with no dwellings follows its worker's letter, and is forgotten with that worker"
    with scenarios {
  scenarios.run(main, autostart: false, () => {
    (dropped, stays, h1, h2) = each(
      ("A", "A  Ben           17 dwellings", "unassigned", "Ben"),
      ("B", "A  Ana           10 dwellings", "Ana", "unassigned"),
    )

    paint_cove(days: 1, ana: " ", ben: ". . . ")
    write_file("map.txt", cove.replace("H2=10", "H2=0"))
    first = open_program()
    press(first, "{dropped}d\r", "has left the crew")
    quit(first)

    write_file("map.txt", cove)
    second = open_program()
    for part in [stays, "H1: 10 dwellings, {h1}"] { press(second, "", part) }
    press(second, ".", "H2: 10 dwellings, {h2}")
  })
}

test "a count outlasts wrong maps, and the dropping of its worker" with scenarios {
  scenarios.run(main, autostart: false, () => {
    paint_cove(days: 1)
    first = open_program()
    press(first, "m{down}{right.repeat(6)}\x1b", "Ana           19 dwellings")
    quit(first)

    write_file("map.txt", cove.replace("H2=10", "H2=4"))
    second = open_program()
    press(second, ".", "[A✓]")
    expect_shown(second, ["Ana           15 dwellings", "4 of 22 done"])
    press(second, "nCy\r", "Cy")
    quit(second)

    write_file("map.txt", cove.replace("H2", "H22"))
    third = open_program()
    press(third, "d\r", "Ana has left the crew")
    expect not screen(third).contains("of 28") and not screen(third).contains("✓")
    quit(third)

    write_file("map.txt", cove)
    fourth = open_program()
    press(fourth, ".", "H2: 4 of 10 dwellings left, unassigned")
    expect_shown(fourth, ["Unassigned    19 dwellings", "6 of 28 done"])
  })
}

test "a missing building that has a count and no worker isn't named, and keeps its count"
    with scenarios {
  scenarios.run(main, autostart: false, () => {
    paint_cove(days: 3)
    var program = open_program()
    press(program, "m \x1bx ", "H1: 10 dwellings done, unassigned")
    write_file("map.txt", cove.replace("H1", "J1").replace("H2", "J2").replace("H4", "J4"))
    restart(edit program)
    press(program, "", "Unassigned    22 dwellings")
    expect screen(program)
      .lines()
      .any(row => row.trim() == "No longer on the map, or on any list: H2, H4")

    press(program, "nCy\r", "Cy")
    write_file("map.txt", cove)
    restart(edit program)
    expect_shown(program, [
      "Ana           15 dwellings",
      "Ben            3 dwellings",
      "10 of 28 done",
    ])
  })
}

// The pages

test "p writes the sheets, even with q right behind it, or says why it couldn't" with scenarios {
  scenarios.run(main, autostart: false, () => {
    write_file("map.txt", bay)
    program = open_program()
    press(
      program,
      "nAda\r p",
      "Open work/sheets.html in a browser to print it. 1 dwelling is unassigned.",
    )
    wait(1s)
    set_disk_fault(:full)
    press(program, "p", "The sheets weren't written")
    set_disk_fault(:ok)
    program.type_text("nBo\rpq")
    expect program.wait_for_exit(1s) == 0
    expect read_file("work/sheets.html") is some(sheets) and sheets.contains("Bo: area B of Bay")
  })
}

// If this line changed, all the pages that have been printed would be called out of date.
test "the same map and plan always get the same stamp" with scenarios {
  scenarios.run(main, autostart: false, () => {
    paint_cove(days: 3)
    press(open_program(), "p", "in a browser to print it")
    expect read_file("work/sheets.html") is some(sheets)
      and sheets.ends_with(
        "\n<!-- Made from 7e688c3f1b99f9af8e107b58fce4c466e804ea9a248579229d5569ec70d8fbbb -->\n"
      )
  })
}

test "the screen says when the pages are out of date, until they're written again" with scenarios {
  scenarios.run(main, autostart: false, () => {
    paint_cove(days: 3)
    var program = open_program()
    for keys in ["", "p", "m"] { expect not warns_after(program, keys) }
    for keys in [" ", "\x1bv", "\x1b"] { expect warns_after(program, keys) }
    expect not warns_after(program, "u")
    expect warns_after(program, "y")
    restart(edit program)
    expect warns_after(program, "")
    expect not warns_after(program, "p")
    restart(edit program)
    expect not warns_after(program, "")

    write_file("map.txt", cove.replace("H3=5", "H3=9"))
    expect not warns_after(program, ".")
    restart(edit program)
    expect warns_after(program, "")
  })
}

test "pages that are replaced or removed while the program is open are noticed at the next key"
    with scenarios {
  scenarios.run(main, autostart: false, () => {
    paint_cove(days: 3)
    program = open_program()
    expect not warns_after(program, "p")
    write_file("work/sheets.html", "hello")
    expect warns_after(program, ".")
    expect not warns_after(program, "p")
    expect warns_after(program, "e\r")
    remove_file("work/sheets.html")
    expect not warns_after(program, ".")
  })
}

// These make each kind of change to a plan. Each begins and ends on the painting screen.
const changes = [
  ".\t ",
  "nCy\r\x1b",
  "rx\r\x1b",
  "d\r",
  "e\r",
  "m{right}\x1b",
  "s\r\x1b",
  "t{right}\r",
  "t{down}{down}{left}\r",
  "t{down}{down}{down}{down}{right}\r",
]

// And these each kind of change to a map.
const corrections = [
  ("H3=5", "H3=9"),
  ("square: 50", "square: 51"),
  ("#~.|", "##.|"),
  ("@#", "#@"),
  ("Shop=0", "Store=0"),
  ("|o..", "|.o."),
  ("H1=10; H2=10", "H2=10; H1=10"),
]

test "the pages are out of date exactly while they're of another plan or map" with scenarios {
  set_time_limit(120s)
  scenarios.run(main, autostart: false, () => {
    paint_cove(days: 3)
    var rng = random.new(each(0..8)), program = open_program()
    var map = "{cove}\n|o......| Shop=0", printed: (Text?, Text)? = none
    write_file("map.txt", map)
    restart(edit program)
    for _ in 0..50 {
      match rng.below(12) {
        0..=2 => program.type_text(changes[rng.below(changes.size)])
        3..=4 => program.type_text("u")
        5 => program.type_text("y")
        6..=8 => {
          program.type_text("p")
          printed = (read_file("work/plan.json"), map)
        }
        9 => restart(edit program)
        10 => {
          (one, other) = corrections[rng.below(corrections.size)]
          map = if map.contains(one) { map.replace(one, other) } else { map.replace(other, one) }
          write_file("map.txt", map)
          restart(edit program)
        }
        else => if printed.take() is not none { remove_file("work/sheets.html") }
      }

      for keys in [".", "v", "\x1bm", "\x1b"] {
        is_shown = warns_after(program, keys)
        expect is_shown == (printed is some(then) and then != (read_file("work/plan.json"), map))
      }
    }
  })
}

test "neither a comment on the map nor a failed p changes whether the pages are out of date"
    with scenarios {
  scenarios.run(main, autostart: false, () => {
    paint_cove(days: 3)
    var program = open_program()
    expect not warns_after(program, "p")
    write_file("map.txt", "// Checked on Monday\n{cove}")
    restart(edit program)
    expect not warns_after(program, "")
    expect warns_after(program, "e\r")
    set_disk_fault(:full)
    expect warns_after(program, "p")
    set_disk_fault(:ok)
    expect not warns_after(program, "u")
  })
}

test "if p fails after the pages were replaced, it's the new ones that count" with scenarios {
  scenarios.run(main, autostart: false, () => {
    paint_cove(days: 3)
    program = open_program()
    expect warns_after(program, "pe\r")
    set_disk_fault(:error_after(1))
    press(program, "p", "The sheets weren't written")
    set_disk_fault(:ok)
    expect read_file("work/sheets.html") is some(sheets) and not sheets.contains("day 1")
    expect not warns_after(program, ".")
    expect warns_after(program, "u")
  })
}

test "pages from before there were stamps are out of date unless they say what p would"
    with scenarios {
  scenarios.run(main, autostart: false, () => {
    paint_cove(days: 3)
    var program = open_program()
    expect not warns_after(program, "p")
    sheets = read_file("work/sheets.html") else panic("they weren't written")
    unstamped = sheets.cut_text("\n<!-- Made from").0
    write_file("work/sheets.html", unstamped)
    restart(edit program)
    expect not warns_after(program, "")
    expect warns_after(program, "e\r")
    expect not warns_after(program, "u")
    expect warns_after(program, "y")
    restart(edit program)
    expect warns_after(program, "") and read_file("work/sheets.html") == unstamped
  })
}
