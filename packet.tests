test "any packet reads back as it was written" (sent: Packet) {
  expect decode(sent.encode()) == sent
}

test "an offset that leads to no count is refused" {
  header: Header = (7, :one, 1, none, 8, 0)
  expect Packet.from_stand_in((header, -30, 30, [], (-3, -3, []))) is not none
  expect Packet.from_stand_in((header, -31, 30, [], (-3, -3, []))) is none
  expect Packet.from_stand_in((header, -30, 30, [], (-4, -3, []))) is none
  expect Packet.from_stand_in((header, -30, 30, [], (-3, -4, []))) is none
  expect Packet.from_stand_in((header, 1, Size.largest(), [], none)) is none
}
