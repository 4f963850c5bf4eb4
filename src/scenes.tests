// Helpers for tests that run the real main, on a simulated network, disk and clock.
import tasks
import server/scenarios {
  checkpoint, close, listen_at, main_host, udp_connect_to, wait, write_bytes,
}
import ./keypads { key_line, with_e_for_expiry }
import ./main

pub const addresses: List<Str> = ["--listen", "127.0.0.1:8090", "--checker", "127.0.0.1:7001"]
pub const both_keys: Text = key_line(17, 0) + key_line(23, 32)

// The file "keys" lists keypads 17 and 23, though it's only read if the options name it.
pub fn with_server(options: [Str] = [], scenario: fn()) {
  scenarios.run(main.main, settings: addresses + options, files: [("keys", both_keys)], () => {
    udp_connect_to("keypads", 8090)
    listen_at("checker", 7001)
    scenario()
  })
}

pub fn send(datagrams: [List<u8>]) {
  :ok(socket) = Udp.connect("127.0.0.1", 8090) else panic("the network is up")
  for at, datagram in datagrams {
    _ = Udp.write(socket, datagram)
    if at % 50 == 49 { _ = tasks.sleep(1ms) }  // The socket's buffer would fill.
  }

  _ = tasks.sleep(1ms)
}

// This takes about 30 ms for each datagram, as it looks for a reply. The collector never gives one,
// so nobody can use it to flood a forged sender.
pub fn send_slowly(datagrams: [List<u8>]) {
  for datagram in datagrams {
    expect write_bytes("keypads", datagram, 1ms).bytes().is_empty()
  }
}

// Returns what the checker gets on its next connection, if that comes in time.
pub fn next_lines(within: Duration = 500ms) -> Text {
  reply = write_bytes("checker", [], within)
  if reply.is_closed() { close("checker") }
  reply.bytes().utf8_lossy()
}

pub fn next_entries(within: Duration = 500ms) -> Text { with_e_for_expiry(next_lines(within)) }

// Returns what the checker gets until it has had nothing for this long.
pub fn all_entries(silence: Duration = 500ms) -> Text {
  var lines = ""
  loop {
    more = next_lines(silence)
    if more == "" { return with_e_for_expiry(lines) }
    lines += more
  }
}

// Stops the process for this long, and meanwhile does `during`.
pub fn pause(time: Duration, during: fn()) {
  resumes_at = checkpoint().at + time.ms()
  main_host().pause(time)
  during()
  wait((resumes_at - checkpoint().at) * 1ms)
}
