import ./helpers { drawn, seeded_drawing }

test "a block runs round bends and ends at a junction" {
  blocks = Blocks.of(drawn("""
    1.1.1.1...
    @########.
    .1..#...#1
    ....#1..~1
    """))
  expect blocks.members == [[0, 1, 4], [2, 6], [3, 5], [7]]
}

test "each building is in exactly one block" (seed: u16) {
  hamlet = drawn(seeded_drawing(seed))
  blocks = Blocks.of(hamlet)
  for building in 0..hamlet.buildings.size {
    expect blocks.around(building).has(building)
    expect blocks.members.count(members => members.has(building)) == 1
  }
}
