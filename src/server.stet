// Reads the keypads' datagrams from a socket.
import net
import tasks
import ./warnings { Warnings }
import ./wire

// The socket silently drops a longer datagram, so this is large enough for all to be logged.
const max_datagram_size = 65_536

// Returns true once it's canceled, or false if the socket fails.
pub fn collect(socket: net.Socket) -> Bool {
  var warnings = Warnings.new(), datagram = List<u8>()
  datagram.reserve(max_datagram_size + 1)
  loop {
    datagram.clear()
    match Udp.receive(socket, edit datagram, max_datagram_size) {
      :ok(_, sender) => handle_datagram(edit warnings, datagram, sender)
      :refused | :timed_out => {}
      :closed | :canceled | :malformed => return tasks.is_canceled()
    }
  }
}

fn handle_datagram(edit warnings: Warnings, datagram: [u8], sender: net.Peer) {
  if wire.parse(datagram) is none {
    warnings.log(:malformed, () => [("from", address_of(sender)), ("size", "{datagram.size}")])
  }
}

fn address_of(sender: net.Peer) -> LogLine {
  "{sender.endpoint() else panic("a UDP sender has an address")}"
}
