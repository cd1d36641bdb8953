test "the latest frames are remembered after the ring has wrapped" {
  var log = RingLog<260>.new()
  for frame in 0..1000 { log.push(u32(frame)) }
  expect log.size == 1000
  expect log.at(999) == 999 and log.at(740) == 740
  expect log.since(997) == [997, 998, 999]
  expect log.since(1000).is_empty()
}

test "a merge adds only what's new" {
  var log = RingLog<260>.new()
  log.merge(0, [1, 2, 3])
  log.merge(1, [2, 3, 4])
  log.merge(0, [1])
  log.merge(4, [])
  log.merge(4, [5])
  expect log.since(0) == [1, 2, 3, 4, 5]
}
