test "a hold-up is over 750 ms between two checks" {
  start = Clock.monotonic()
  var hold_ups = HoldUps.new(start)
  expect not hold_ups.check(start + 750ms, was_socket_empty: false) and not hold_ups.is_behind()
  expect hold_ups.check(start + 1_501ms, was_socket_empty: false) and hold_ups.is_behind()
}

test "the server is behind until it finds the socket empty after a hold-up" {
  now = Clock.monotonic()
  var hold_ups = HoldUps.new(now - 2s)
  expect hold_ups.check(now, was_socket_empty: true) and hold_ups.is_behind()
  expect not hold_ups.check(now, was_socket_empty: false) and hold_ups.is_behind()
  expect not hold_ups.check(now, was_socket_empty: true) and not hold_ups.is_behind()
}

test "a flood that never lets the socket empty doesn't keep the server behind" {
  now = Clock.monotonic()
  var hold_ups = HoldUps.new(now - 2s)
  for count in 1..=200_001 {
    _ = hold_ups.check(now, was_socket_empty: false)
    expect hold_ups.is_behind() == (count <= 200_000)
  }
}
