import ./helpers { drawn, is_plainly_connected, painted, seeded_drawing, seeded_plan }

// H0 to H3 are along the top. H4 faces H1, and H5 is on an island.
const street = """
  1.1.1.1~.
  @######~.
  ..1....~1
  """

fn pieces_of_a(drawing: Str, letters: Str) -> List<List<Size>> {
  pieces(drawn(drawing), painted(letters), 0)
}

test "another worker's door divides an area, and an unassigned one doesn't" {
  expect pieces_of_a(street, "ABAA..") == [[0], [2, 3]]
  expect pieces_of_a(street, "A.AA..") == [[0, 2, 3]]
}

test "two workers can both pass a spot where both have a door" {
  expect pieces_of_a(street, "ABAAA.") == [[0, 2, 3, 4]]
}

test "a way round the block joins an area" {
  expect pieces_of_a("1.1.1\n@####\n#...#\n#####", "ABA") == [[0, 2]]
}

test "a building with no path is in no piece, and an area with no doors is connected" {
  expect pieces_of_a(street, "A....A") == [[0]]
  expect is_connected(drawn(street), painted(each(".....A", "BBBBB.")), 0)
}

test "the check and the pieces agree with a plain version" (seed: u16) {
  cove = drawn(seeded_drawing(seed))
  plan = seeded_plan(cove, seed)
  for worker in 0..plan.workers.size {
    expected = is_plainly_connected(cove, plan, worker)
    expect is_connected(cove, plan, worker) == expected
    found = pieces(cove, plan, worker)
    expect found.flat_map(piece => copy piece).sorted()
      == plan.area(worker).filter(building => cove.has_path_to(building))
    expect (found.size <= 1) == expected
  }
}
