import ./helpers {
  drawn, is_plainly_connected, painted, plainly_left, seeded_drawing, seeded_plan, with_done,
  worked_plan,
}
import ./work { Count }

// H0 to H3 are along the top. H4 faces H1, and H5 is on an island.
const street = """
  1.1.1.1~.
  @######~.
  ..1....~1
  """

fn pieces_of_a(drawing: Str, letters: Str, done: [Count] = []) -> List<List<Size>> {
  pieces(drawn(drawing), with_done(painted(letters), done), 0)
}

test "another worker's door divides an area, and an unassigned one doesn't" {
  expect pieces_of_a(street, "ABAA..") == [[0], [2, 3]]
  expect pieces_of_a(street, "A.AA..") == [[0, 2, 3]]
}

test "two workers can both pass a spot where both have a door" {
  expect pieces_of_a(street, "ABAAA.") == [[0, 2, 3, 4]]
}

test "a way round the block joins an area" {
  expect pieces_of_a("1.1.1\n@####\n#...#\n#####", "ABA") == [[0, 2]]
}

test "a building with no path is in no piece, and an area with no doors is connected" {
  expect pieces_of_a(street, "A....A") == [[0]]
  expect is_connected(drawn(street), painted(each(".....A", "BBBBB.")), 0)
}

test "a finished building needn't be reached and blocks nobody, but one that's only begun does" {
  expect pieces_of_a(street, "ABAA..", [1]) == [[2, 3]]
  expect pieces_of_a(street, "ABAA..", [0, 1]) == [[0, 2, 3]]
  expect pieces_of_a("2.2.2\n@####", "ABA", [1, 1, 1]) == [[0], [2]]
}

test "a finished building's door lets its own worker by, and nobody else" {
  lane = "..2.\n@###\n.111"
  expect pieces_of_a(lane, "BAAA", [0, 0, 1]) == [[1, 3]]
  expect pieces_of_a(lane, each("BACA", "BA.A"), [0, 0, 1]) == [[1], [3]]
}

test "the check and the pieces agree with a plain version" (seed: u16) {
  hamlet = drawn(seeded_drawing(seed))
  plan = each(seeded_plan(hamlet, seed), worked_plan(hamlet, seed))
  for worker in 0..plan.workers.size {
    expected = is_plainly_connected(hamlet, plan, worker)
    expect is_connected(hamlet, plan, worker) == expected
    found = pieces(hamlet, plan, worker)
    expect found.flat_map(piece => copy piece).sorted() == plan.area(worker).filter(
      building => hamlet.has_path_to(building) and plainly_left(hamlet, plan.work, building) > 0
    )
    expect (found.size <= 1) == expected
  }
}
