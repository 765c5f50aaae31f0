test "the focus is always in view" (focus: u8, room: u8, beyond: u8) {
  first = first_shown(focus, Int(room) + 1, Int(focus) + 1 + beyond)
  expect first <= focus <= first + room
}
