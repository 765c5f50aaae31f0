import ./helpers { down, drawn, painted, street_of_101 }
import ./screen_helpers { Screen, creek, open_cove }

test "v shows each worker's numbered list and map, and then what's unassigned" {
  var screen = Screen.new(drawn(creek), painted("A.AB"))
  text = screen.press("v")
  for part in ["Worker A's list", "[ 1] ⌂   ~    2", "1 H0", "2 H2", "3 day 1"] {
    expect text.contains(part)
  }

  expect screen.press(down).contains("~  [ 2]")
  expect screen.press("\t").contains("1 H3")
  expect screen.press("\t").contains("1 H1")
  expect screen.press("\x1b").contains("Plane in 3 days")
}

test "the map has only the last two digits of a stop's number, and the list has all" {
  var screen = Screen.new(street_of_101(), painted("A".repeat(101)))
  expect screen.rows("v{down.repeat(99)}").any(row => row.starts_with("100 H100 "))
  expect screen.press("").contains("[00]")
}

test "a list has what's left of a begun building, and ends with what's finished" {
  var screen = open_cove("AAA..", [10, 3, 0, 2])
  expect screen.rows("v") == ["1 H2 7 of 10 day 1", "2 H3 5 day 1", "H1 10 done"]
  expect screen.press("{down}{down}").contains("[A✓]1 2")
  expect screen.rows("\t") == ["1 Cabin 1 no path", "H4 2 done"]
}
