import ./helpers { drawn, painted, seeded_drawing, seeded_plan }
import ./map_file

const three_houses = "121\n@##"

fn refusal(contents: Str) -> Text {
  _ = decode(drawn(three_houses), contents) catch e { return e.reason }
  "accepted"
}

test "a plan reads back as it was saved" (terms: Terms, name: Text) {
  var plan = painted(each("...", "AAA", "C.A"))
  plan.terms = terms
  plan.add_worker(name) catch _ {}  // If the name is refused, there's one worker fewer.
  expect decode(drawn(three_houses), encode(drawn(three_houses), plan)) == Loaded { plan }
}

test "so does any painting of a larger map" (seed: u16) {
  cove = drawn(seeded_drawing(seed))
  plan = seeded_plan(cove, seed)
  expect decode(cove, encode(cove, plan)) == Loaded { plan }
}

test "a building keeps its worker when the map is redrawn in another order" {
  heading = "name: Cove\nmetres per square: 10\n"
  before = map_file.parse("{heading}|@ooo| Hut=1; hut=1; \"ᐃᒡᓗ\" \\ 2=1")
  after = map_file.parse("{heading}|@oooo| New=1; \"ᐃᒡᓗ\" \\ 2=1; hut=1; Hut=3")
  expect decode(after, encode(before, painted("A.B"))) == Loaded { plan: painted(".B.A") }
}

test "a building that's new on the map is unassigned, and one that's gone is reported" {
  saved = encode(drawn(three_houses), painted("ABB"))
  expect decode(drawn("1211\n@###"), saved) == Loaded { plan: painted("ABB.") }
  expect decode(drawn("120\n@##"), saved) == Loaded { plan: painted("AB"), vanished: ["H2"] }
}

test "a plan that's damaged, splits a building or is for another hamlet is refused" {
  saved = encode(drawn(three_houses), painted("ABB"))
  expect refusal(saved.replace("H2", "H0")) == "H0 is listed twice"
  expect refusal(saved.replace("Cove", "Bay")) == "it's for Bay, and the map is of Cove"
  expect refusal(saved.replace("Worker B", "Worker A")) == "worker 2 has no name, or another's"
  expect refusal(saved.replace(": 7", ": 0")).contains("hours_per_day")
  expect refusal(saved[..each(0, 30)]) != "accepted"
}
