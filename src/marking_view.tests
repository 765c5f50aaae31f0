import ./hamlet { Hamlet }
import ./helpers { down, drawn, left, right, seeded_drawing, up, with_done, worked_plan }
import ./screen_helpers { Screen, open_cove, open_creek }

fn anas_rows(h1: Int, h2: Int, h3: Int) -> List<Text> {
  ["1 H1 {h1} of 10 done", "2 H2 {h2} of 10 done", "3 H3 {h3} of 5 done"]
}

test "marking counts, finishes and clears, each in one step of undo, while the rows hold still" {
  var screen = open_cove("AAABB")
  expect screen.rows("m{left}") == anas_rows(0, 0, 0)
  expect screen.press("u").contains("There's nothing to undo.")
  expect screen.rows(" ") == anas_rows(10, 0, 0)
  expect screen.app.mode is :marking(marking) and marking.chosen == 1
  expect screen.rows("{up}{right}") == anas_rows(10, 0, 0)
  expect screen.rows(" ") == anas_rows(0, 0, 0)
  expect screen.rows("u") == anas_rows(10, 0, 0)
  expect screen.rows("u") == anas_rows(0, 0, 0)
  expect screen.rows("y{right.repeat(4)}{left}") == anas_rows(10, 3, 0)
  expect screen.rows("{down}  {right}") == anas_rows(10, 3, 1)
  expect screen.press("{left}\x1b").contains("13 of 28 done")
  screen.expect_figures("Ana", 12, "0.6 days  on time")
}

test "a marked list is numbered afresh after leaving it, or going round the other lists" {
  var screen = open_cove("AAAB.")
  expect screen.rows("m \t") == ["1 H4 0 of 2 done"]
  expect screen.rows("\t ") == ["1 Cabin 1 of 1 done"]
  expect screen.rows(each("\t", "\x1bAm"))
    == ["1 H2 0 of 10 done", "2 H3 0 of 5 done", "H1 10 of 10 done"]
}

test "a list can be marked with no crew, and an empty one changes nothing" {
  var screen = open_creek()
  expect screen.rows("m \t").first_items(2) == ["1 H0 1 of 1 done", "2 H1 0 of 2 done"]
  expect screen.rows("\x1bnAda\rm {right}{left}") == []
  expect screen.app.plan.work.counts == [1, 0, 0, 0]
}

test "a count above the map's dwellings is kept by right, and marked down from what's shown" {
  var screen = open_cove("..A..", [0, 0, 8])
  expect screen.rows("m{right}") == ["H3 5 of 5 done"] and screen.app.plan.work.counts[2] == 8
  expect screen.rows(left) == ["H3 4 of 5 done"]
  expect screen.rows("u") == ["H3 5 of 5 done"] and screen.app.plan.work.counts[2] == 8
}

test "while marking, an undo that reaches the painting changes just the rows that it has to" {
  var screen = open_cove(".AABB")
  expect screen.rows(" mu") == anas_rows(0, 0, 0)[1..]
  expect screen.rows("y") == anas_rows(0, 0, 0)
  expect screen.rows("\x1bx Amu") == ["1 H2 0 of 10 done", "2 H3 0 of 5 done", "H1 0 of 10 done"]
}

test "while marking, an undo leaves the list with its worker, unless it takes that worker away" {
  var screen = open_cove("AAABB")
  expect screen.rows("d\rmu ") == ["1 H4 2 of 2 done", "2 Cabin 0 of 1 done"]
  expect screen.press("").contains("Ben's list")
  expect screen.rows("\x1bnCy\rmu") == ["1 Cabin 0 of 1 done", "H4 2 of 2 done"]
}

table Stroke | keys: Str {
  above      | up
  below      | down
  more       | right
  fewer      | left
  space      | " "
  next_list  | "\t"
}

// Returns the number and name in a row that's being marked, and its building.
fn read_row(hamlet: Hamlet, row: Str) -> (Text, Size) {
  words = row.words().list()
  label = words[..words.size - 4]
  building = hamlet.buildings.find_where(each => each.name == label[label.size - 1])
  (label.join(" "), building else panic("{row} names no building"))
}

test "marking changes just the chosen row's count, and no row's place or number" (
  seed: u16,
  strokes: List<Stroke>,
) {
  hamlet = drawn(seeded_drawing(seed).replace("2", "3"))
  plan = worked_plan(hamlet, seed)
  var screen = Screen.new(hamlet, plan)
  screen.session.resize((80, hamlet.buildings.size + 24))
  var opened = screen.rows("m"), at = 0, counts = copy plan.work.counts
  for stroke in strokes.first_items(20) {
    rows = screen.rows(stroke.keys)
    if stroke is :next_list { (opened, at) = (rows, 0) }
    expect rows.size == opened.size
    for row, before in opened {
      (label, building) = read_row(hamlet, before)
      all = hamlet.buildings[building].dwellings
      done = min(counts[building], all)
      if row == at {
        if stroke is :more and done < all { counts[building] = done + 1 }
        if stroke is :fewer and done > 0 { counts[building] = done - 1 }
        if stroke is :space {
          counts[building] = if done == all { 0 } else { all }
        }
      }

      expect rows[row] == "{label} {min(counts[building], all)} of {all} done"
    }

    if stroke is :above and at > 0 { at -= 1 }
    if stroke is :below | :space and at < rows.size - 1 { at += 1 }
    expect screen.app.plan.value == with_done(plan, counts)
  }
}
