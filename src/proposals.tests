import ./helpers { drawn, painted, with_done }

test "a block can move without its begun building" {
  street = drawn("2.2.2.2.2\n@########")
  plan = with_done(painted("AAAAB"), [1])
  expect groups(street, Blocks.of(street), plan, [3]).has([1, 2, 3])
}
