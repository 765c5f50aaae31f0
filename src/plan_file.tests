import ./helpers { drawn, painted, parsed, seeded_drawing, with_done, worked_plan }
import ./map_file

const three_houses = "121\n@##"

fn refusal(contents: Str) -> Text {
  _ = decode(drawn(three_houses), contents) catch e { return e.reason }
  "accepted"
}

test "a plan reads back as it was saved" (terms: Terms, today: DayNumber, name: Text) {
  var plan = painted(each("...", "AAA", "C.A"))
  plan.terms = terms
  plan.today = today
  plan.add_worker(name) catch _ {}  // If the name is refused, there's one worker fewer.
  expect decode(drawn(three_houses), encode(drawn(three_houses), plan)) == plan
}

test "any painting of a larger map reads back as it was saved, with any counts" (seed: u16) {
  hamlet = drawn(seeded_drawing(seed))
  plan = worked_plan(hamlet, seed)
  expect decode(hamlet, encode(hamlet, plan)) == plan
}

test "a building keeps its worker when the map is redrawn in another order" {
  heading = "name: Cove\nmetres per square: 10\n"
  before = map_file.parse("{heading}|@ooo| Hut=1; hut=1; \"ᐃᒡᓗ\" \\ 2=1")
  after = map_file.parse("{heading}|@oooo| New=1; \"ᐃᒡᓗ\" \\ 2=1; hut=1; Hut=3")
  expect decode(after, encode(before, painted("A.B"))) == painted(".B.A")
}

test "a building that's new on the map is unassigned, and one that's gone is remembered" {
  saved = encode(drawn(three_houses), painted("ABB"))
  expect decode(drawn("1211\n@###"), saved) == painted("ABB.")
  plan = decode(drawn("120\n@##"), saved)
  expect plan.owners == [0, 1] and plan.absent == [[], ["H2"]]
}

test "a count is remembered while the map gives its building fewer dwellings, or lacks it" {
  right = drawn("16\n@#")
  plan = with_done(painted(each("AA", "A.")), [0, 5])
  smaller = drawn("14\n@#")
  work = decode(smaller, encode(right, plan)).work
  expect (work.done(smaller, 1), work.left(smaller, 1)) == (4, 0)

  wrong = drawn(each("14\n@#", "10\n@#", "1.\n@#"))
  expect decode(right, encode(wrong, decode(wrong, encode(right, plan)))) == plan
}

test "a plan from before there were counts opens on day 1, with nothing done" {
  saved = `{"hamlet": "Cove", "terms": {"days": 3, "hours_per_day": 7, "minutes_per_dwelling": 20,`
    + `"metres_per_minute": 50}, "workers": [{"name": "Worker A", "buildings": ["H0", "H2"]}]}`
  expect decode(drawn(three_houses), saved) == painted("A.A")
}

test "a plan from before the last day could be short opens with all its hours" {
  saved = `{"hamlet": "Cove", "terms": {"days": 2, "hours_per_day": 5, "minutes_per_dwelling": 20,`
    + `"metres_per_minute": 50}, "today": 2, "workers": [], "done": {"H1": 1}}`
  expect decode(drawn(three_houses), saved).terms
    == Terms { days: 2, hours_per_day: 5, short_day_hours: none }
}

type Slip = correct | mistyped | no_dwellings | left_out

type Change =
  | add
  | rename(u8)
  | drop(u8)
  | paint(u8, u8)
  | erase(u8)
  | count(u8, u8)
  | more_days
  | end_day

// One run of the program: how its map has each of H0 to H3, and what the crew leader does.
data Sitting { slips: [Slip; 4], changes: List<Change> }

fn with_slips(slips: [Slip]) -> Hamlet {
  var rows = ""
  for number, slip in slips {
    rows.add(match slip {
      :correct => "|#o| H{number}=1\n"
      :mistyped => "|#o| J{number}=1\n"
      :no_dwellings => "|#o| H{number}=0\n"
      :left_out => "|#.|\n"
    })
  }

  parsed("name: Cove\nmetres per square: 10\n{rows}|@o| Hall=1")
}

// A building is painted, erased or counted only if `shown` has it too.
fn Plan.make(edit self, hamlet: Hamlet, shown: Hamlet, change: Change) {
  (count, name) = (@workers.size, "{@workers.max() else ""}x")
  match change {
    :add => @add_worker(name)
    :rename(worker) => if count > 0 { @rename_worker(worker % count, name) }
    :drop(worker) => if count > 0 { @remove_worker(worker % count) }
    :paint(number, worker) => if count > 0 { @paint(named(hamlet, shown, number), worker % count) }
    :erase(number) => @paint(named(hamlet, shown, number), none)
    :count(number, done) => for building in named(hamlet, shown, number) {
      @record(building, done % 3)
    }
    :more_days => @terms.adjust(:days, 1)
    :end_day => @end_day()
  }
}

fn named(hamlet: Hamlet, shown: Hamlet, number: u8) -> List<Size> {
  name = "H{number % 4}"
  if not shown.buildings.any(building => building.name == name) { return [] }
  [hamlet.buildings.find_where(building => building.name == name) else panic("it's on both")]
}

test "changes that are made on wrong maps leave the plan that they'd leave on the right one" (
  sittings: List<Sitting>,
) {
  right = with_slips([:correct; 4])
  var expected = with_done(painted("ABBC."), [1, 0, 2]), saved = encode(right, expected)
  for sitting in sittings.first_items(8) {
    wrong = with_slips(sitting.slips)
    var plan = decode(wrong, saved)
    gone = [0, 1, 2, 3].filter(
      at => sitting.slips[at] is not :correct and expected.owners[at] is not none
    )
    expect plan.absent.flat_map(names => copy names).sorted() == gone.map(at => "H{at}")

    for change in sitting.changes.first_items(4) {
      plan.make(wrong, wrong, change)
      expected.make(right, wrong, change)
    }

    saved = encode(wrong, plan)
    expect decode(right, saved) == expected
  }
}

test "a plan that's damaged, splits a building or is for another hamlet is refused" {
  saved = encode(drawn(three_houses), painted("ABB"))
  expect refusal(saved.replace("H2", "H0")) == "H0 is listed twice"
  expect refusal(saved.replace("Cove", "Bay")) == "it's for Bay, and the map is of Cove"
  expect refusal(saved.replace("Worker B", "Worker A")) == "worker 2 has no name, or another's"
  expect refusal(saved.replace(": 7", ": 0")).contains("hours_per_day")
  expect refusal(saved[..each(0, 30)]) != "accepted"
}

test "a plan is refused if a count is out of range, or given twice" {
  saved = encode(drawn(three_houses), with_done(painted("..."), [1, 2]))
  expect refusal(saved) == "accepted"
  expect refusal(saved.replace(`"H0": 1`, each(`"H0": -1`, `"H0": 10001`, `"H1": 1`))) != "accepted"
}

test "a plan is refused if its short day has no hours, or no fewer than the others" {
  var plan = painted("...")
  plan.terms.short_day_hours = 6
  saved = encode(drawn(three_houses), plan)
  expect refusal(saved) == "accepted"
  expect refusal(saved.replace(": 6", ": 0")).contains("short_day_hours")
  expect refusal(saved.replace(": 6", each(": 7", ": 8"))).contains("a short day has fewer hours")
}
