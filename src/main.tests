// These tests run the real main on a simulated network and clock.
import server/scenarios { checkpoint, send_sigterm, udp_connect_to, write_bytes }
import ./keypads { encode }
import ./wire { Scan }

with scenarios

fn with_server(scenario: fn()) {
  scenarios.run(main, settings: ["--listen", "127.0.0.1:8090"], () => {
    udp_connect_to("keypads", 8090)
    scenario()
  })
}

// The collector never replies, so nobody can use it to flood a forged sender.
fn send(datagram: [u8]) {
  expect write_bytes("keypads", datagram, 10ms).bytes().is_empty()
}

test "a malformed datagram is logged, whatever its size" {
  with_server(() => {
    since = checkpoint()
    send(encode(Scan { device: 1, sequence: 1, bitmap: 0 }))
    expect since.log_lines().is_empty()

    for size in [1, 14, 65_507] {
      send(List.filled(size, u8(0)))
      expect since.log_lines().last() is some(line) and line.ends_with("size={size}")
    }

    expect since.log_lines().count(line => line.contains("discarded a malformed datagram")) == 3
  })
}

test "SIGTERM stops the server at once" {
  with_server(() => {
    since = checkpoint()
    send_sigterm()
    expect since.exit_codes() == [0] and checkpoint().at - since.at < 1000
  })
}
