import ./helpers { drawn, seeded_drawing }

test "the way to a house across the water is round by the bridge" {
  hamlet = drawn("""
    ###=###
    #.~~~.#
    #.~~~.#
    @1~~~1#
    """)
  expect hamlet.steps(0, 1) == 12 and hamlet.steps(1, 0) == 12
  expect hamlet.steps(hamlet.base_place(), 0) == 0
}

test "paths that only touch at a corner aren't joined, and bare land isn't a path" {
  hamlet = drawn("""
    @#~.1
    1~##.
    ...1.
    """)
  expect [0, 1, 2].map(building => hamlet.has_path_to(building)) == [false, true, false]
}

test "a door is on the side that's nearest to the base" {
  hamlet = drawn("""
    ###.#
    #1#1#
    @##..
    """)
  expect hamlet.places[0] == Square { column: 1, row: 2 }
  expect hamlet.places[1] == Square { column: 2, row: 1 }
}

// Finds the distances from a square by going over the drawing until nothing gets shorter.
fn plain_distances(drawing: Str, start: Square) -> Map<(Int, Int), Int> {
  var found = Map.of_pairs([((start.column, start.row), 0)]), has_changed = true
  while has_changed {
    has_changed = false
    for y, line in drawing.lines() {
      for x, symbol in line.bytes {
        if symbol is not '#' | '=' | '@' { continue }
        for side in [(x - 1, y), (x + 1, y), (x, y - 1), (x, y + 1)] {
          steps = (found.get(side) else continue) + 1
          if steps < (found.get((x, y)) else Int.max_value()) {
            found[(x, y)] = steps
            has_changed = true
          }
        }
      }
    }
  }

  found
}

test "every distance is the shortest by paths, and only a building with none lacks one" (
  seed: u16,
) {
  drawing = seeded_drawing(seed)
  hamlet = drawn(drawing)
  from_base = plain_distances(drawing, hamlet.base)
  for index, building in hamlet.buildings {
    (x, y) = (building.square.column, building.square.row)
    sides = [(x - 1, y), (x + 1, y), (x, y - 1), (x, y + 1)]
    expect hamlet.has_path_to(index) == sides.any(side => from_base.has(side))
  }

  for from, place in hamlet.places {
    plain = plain_distances(drawing, place else continue)
    for to, end in hamlet.places {
      if end is some(door) {
        expect plain.get((door.column, door.row)) == hamlet.steps(from, to)
      }
    }
  }
}
