import random
import ./helpers { drawn, seeded_drawing, tern_inlet }

fn loop_length(hamlet: Hamlet, order: [Size]) -> Int {
  places = [hamlet.base_place()] + copy order + [hamlet.base_place()]
  var length = 0
  for at in 1..places.size { length += hamlet.steps(places[at - 1], places[at]) }
  length
}

// Tries every order of the stops that are left.
fn shortest_loop(hamlet: Hamlet, here: Size, left: [Size]) -> Int {
  lengths = left.map(next => {
    hamlet.steps(here, next) + shortest_loop(hamlet, next, left.filter(other => other != next))
  })

  lengths.min() else hamlet.steps(here, hamlet.base_place())
}

fn with_paths(hamlet: Hamlet) -> List<Size> {
  all: List<Size> = List.filled_by(hamlet.buildings.size, building => building)
  all.filter(building => hamlet.has_path_to(building))
}

test "a street is walked from one end to the other" {
  hamlet = drawn("""
    .1.1.1.1
    @#######
    ..1...1.
    """)
  expect walking_order(hamlet, [5, 3, 0, 4, 2, 1]) == [0, 4, 1, 2, 5, 3]
  expect walking_order(hamlet, []) == []
}

test "the bridge is crossed once each way, though houses face each other across the water" {
  hamlet = drawn("""
    @#===##
    #1~~~1#
    #.~~~.#
    #1~~~1#
    #.~~~.#
    #1~~~1#
    """)
  expect loop_length(hamlet, walking_order(hamlet, with_paths(hamlet))) == 2 * (5 + 6 + 5)
}

// Returns the length of the order for seven stops of a seeded map, and the shortest possible.
fn found_and_shortest(seed: u16) -> (Int, Int) {
  hamlet = drawn(seeded_drawing(seed))
  var stops = with_paths(hamlet), rng = random.new(seed)
  rng.shuffle(edit stops)
  stops.truncate(7)
  (
    loop_length(hamlet, walking_order(hamlet, stops)),
    shortest_loop(hamlet, hamlet.base_place(), stops),
  )
}

// The worst of all the seeds is 31% longer.
test "an order is never a third longer than the shortest" (seed: u16) {
  (found, shortest) = found_and_shortest(seed)
  expect 3 * found <= 4 * shortest
}

test "on average an order is within 1% of the shortest" {
  lengths = List.filled_by(200, seed => found_and_shortest(u16(seed)))
  expect 100 * lengths.sum(pair => pair.0) <= 101 * lengths.sum(pair => pair.1)
}

test "the whole sample is walked in less than twice the length of its paths" {
  inlet = tern_inlet()
  expect loop_length(inlet, walking_order(inlet, with_paths(inlet))) < 2 * inlet.ground.paths.size
}
