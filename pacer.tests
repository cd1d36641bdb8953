test "a round trip is remembered for 300 frames, and forgotten within 600" {
  var round_trips = RoundTrips {}
  for _ in 0..each(0, 1, 298, 299, 300, 450) { round_trips.add(6) }
  round_trips.add(14)
  for frames in 1..600 {
    expect round_trips.longest() == 14 or frames > 300
    round_trips.add(6)
  }

  expect round_trips.longest() == 6
}
