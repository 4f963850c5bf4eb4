// A UDP server that turns the raw scans of door keypads into PIN entries.
import cli
import error
import net
import serving
import settings
import tasks
import ./checker { Outbox }
import ./collector { Collector, MaxDevices, Settings }
import ./id_index { HashKey }
import ./pin
import ./server { Devices }

// The table keeps these as bytes. But an option of that type would give its range as 0 to 255.
type Count = Int where 1 <= it <= 255

type Timeout = Duration where it > 0s, "must be more than 0s"

// Collects PIN entries from door keypads, and hands them to a checker.
data Options is cli.Cli {
  listen: net.Address,               // where keypads send their datagrams
  checker: settings.Peer,            // the TCP server that gets the entries
  debounce: Count = 3,               // how many scans in a row make a press or a release
  max_digits: Count = 8,             // the most digits in an entry
  entry_timeout: Timeout = 5s,       // how long after its last press an entry ends
  max_devices: MaxDevices = 65_536,  // how many devices the table holds
}

// The table's key is 16 bytes from the system's random source, all of them as they were drawn.
claim before Collector.new(_, key) {
  any Random.bytes(_) returned drawn { drawn == key[..] }
}

// The table's limits are the ones on the command line.
claim before Collector.new(limits, _) {
  any cli.read<Options>(_, _, _, _, _) returned options {
    limits.max_devices == options.max_devices
      and limits.debounce == options.debounce
      and limits.max_digits == options.max_digits
      and limits.entry_timeout == options.entry_timeout
  }
}

// Scans reach the table, and entries reach the outbox, only where claims say which may.
claim never uses Devices except [server.collect]
claim never uses Devices.receive except [server.handle_datagram]
claim never uses Devices.time_out except [server.end_overdue_entry]
claim never uses checker.submit except [server.end_overdue_entry, server.handle_datagram]

// From the outbox, there's one way to the checker.
claim never uses Outbox except [checker.submit, checker.close_outbox, checker.deliver]
claim never uses checker.deliver_batch except [checker.deliver]
claim never uses checker.send except [checker.deliver_batch]

// A PIN's digits are only read for the checker's line, which only `send` asks for. Nothing else is
// written to the network, so a keypad gets no reply.
claim never uses pin.Pin.expose except [checker.line_for]
claim never uses checker.line_for except [checker.send]

claim never uses network except [
  net.listen_udp,
  LocalPort.of_socket,
  Udp.receive,
  Udp.receive_now,
  Net.connect,
  Net.unacked_bytes,
  Net.peek,
  net.reset,
  checker.send,
]

// The exit code is 2 for a bad option, and 1 for any other failure.
fn main() {
  claim if server.collect returned false { fails }

  options = cli.read<Options>("keypad-collector")
  Options { debounce, max_digits, entry_timeout, max_devices, .. } = options
  devices = Collector.new(
    Settings { max_devices, debounce: u8(debounce), max_digits: u8(max_digits), entry_timeout },
    new_hash_key(),
  )

  _serving = serving.begin()
  started_at = Clock.monotonic()
  socket = net.listen_udp(options.listen.host, options.listen.port)
  port = LocalPort.of_socket(socket) else panic("an open UDP socket has a port")
  Console.line("listening on {options.listen.line_with_port(port)}")

  with Devices = take devices, Outbox = checker.new_outbox() {
    (was_told_to_stop, _) = tasks.all(
      () => collect_until_stopped(socket, started_at),
      () => checker.deliver(options.checker),
    )
    if not was_told_to_stop { fail error.other("the socket failed") }
  }
}

fn new_hash_key() -> HashKey {
  var key: HashKey = [0; 16]
  for at, byte in Random.bytes(key.size) { key[at] = byte }
  key
}

// Returns false if the socket failed. Either way, the entries that had ended are still delivered.
fn collect_until_stopped(socket: net.Socket, started_at: MonotonicTime) -> Bool {
  was_told_to_stop = tasks.cancel_when(
    () => server.collect(socket, started_at),
    () => { _ = Signal.wait_for_term() },
  )
  checker.close_outbox()
  was_told_to_stop
}
