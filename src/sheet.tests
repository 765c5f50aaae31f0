import ./helpers { drawn, nothing_done, seeded_drawing }
import ./terms { Terms }

test "each line says on which days its building is visited" {
  cove = drawn("1.4.1~1\n@####~~\n#......")
  sheet =
    Sheet.of(cove, Round.of(cove, nothing_done(cove), Terms { hours_per_day: 1 }, [0, 1, 2, 3]))
  expect sheet.lines.map(line => copy line.when) == ["day 1", "days 1-3", "day 3", "no path"]
  expect sheet.trail == Set.of([0, 1, 2, 3, 4].map(column => Square { column, row: 1 }))
}

test "a drawn walk stays on paths, and is as long as the estimate took it to be" (seed: u16) {
  cove = drawn(seeded_drawing(seed))
  for place, square in cove.places {
    door = square else continue
    walk = squares_between(cove.ground.paths, cove.base, door)
    expect walk.size == cove.steps(cove.base_place(), place) + 1 and walk.last() == door
    expect walk.all(step => cove.ground.at(step) is some(:path | :bridge))
  }
}
