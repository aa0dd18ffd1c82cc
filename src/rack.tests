test "a record's slot is empty while it's out, and it's flipped only for a B side" {
  var rack = Rack(3)
  side = each(0..6)
  rack.move_to(side)
  rack.lift()
  rack.flip_for_b_side()
  expect rack.slots.map(slot => slot is none) == List.filled_by(3, slot => slot == side / 2)
  expect rack.in_hand == Record { side_up: side }
  expect rack.side_up() == side

  rack.flip_for_b_side()
  rack.put_back()
  expect rack.in_hand is none and rack.slots == Rack(3).slots
}
