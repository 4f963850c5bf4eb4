test "a reload gets a turn when there's no datagram, or else after 32 in a row" {
  var pace = Pace.new()
  for _ in 0..31 { expect not pace.is_turn_due(has_read_datagram: true) }
  expect pace.is_turn_due(has_read_datagram: false)
  for count in 1..=64 {
    expect pace.is_turn_due(has_read_datagram: true) == (count % 32 == 0)
  }
}
