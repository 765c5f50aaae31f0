import ./helpers { drawn, painted, seeded_drawing, with_done }
import ./terms { Terms }

test "each line says on which days its building is visited" {
  hamlet = drawn("1.4.1~1\n@####~~\n#......")
  var plan = painted("AAAA")
  plan.terms = Terms { hours_per_day: 1 }
  sheet = Sheet.of(hamlet, plan, 0, Round.in_plan(hamlet, plan, 0))
  expect sheet.lines.map(line => copy line.when) == ["day 1", "days 1-3", "day 3", "no path"]
  expect sheet.trail == Set.of([0, 1, 2, 3, 4].map(column => Square { column, row: 1 }))
}

test "a finished building comes after those with no path, and the trail doesn't go to it" {
  hamlet = drawn("1.4.2~1\n@####~~")
  plan = with_done(painted("AAAA"), [0, 1, 2])
  sheet = Sheet.of(hamlet, plan, 0, Round.in_plan(hamlet, plan, 0))
  expect sheet.lines.map(line => line.building) == [0, 1, 3, 2]
  expect sheet.lines.map(line => line.dwellings(hamlet)) == ["1", "3 of 4", "1", "2"]
  expect sheet.lines.map(line => copy line.when) == ["day 1", "day 1", "no path", "done"]
  expect [0, 1, 2, 3].map(row => sheet.number(row)) == ["1", "2", "3", ""]
  expect sheet.trail == Set.of([0, 1, 2].map(column => Square { column, row: 1 }))
}

test "a drawn walk stays on paths, and is as long as the estimate took it to be" (seed: u16) {
  hamlet = drawn(seeded_drawing(seed))
  for place, square in hamlet.places {
    door = square else continue
    walk = squares_between(hamlet.ground.paths, hamlet.base, door)
    expect walk.size == hamlet.steps(hamlet.base_place(), place) + 1 and walk.last() == door
    expect walk.all(step => hamlet.ground.at(step) is some(:path | :bridge))
  }
}
