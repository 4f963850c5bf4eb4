// A UDP server that turns the raw scans of door keypads into PIN entries.
import cli
import cores
import error
import net
import serving
import settings
import tasks
import ./changeover
import ./checker { Outbox }
import ./collector { Collector, Devices, MaxDevices, Settings }
import ./dispatch
import ./id_index { HashKey }
import ./keyring { BadKeys, Keyring }
import ./pin
import ./reload { Mailbox, Reloads }
import ./roster { Roster }
import ./saver { Backlog, Unsaved }
import ./server
import ./state { Marks }
import ./seal

const program = "keypad-collector"

// The table keeps these as bytes. But an option of that type would give its range as 0 to 255.
type Count = Int where 1 <= it <= 255

type Timeout = Duration where it > 0s, "must be more than 0s"

// Collects PIN entries from door keypads, and hands them to a checker.
data Options is cli.Cli {
  listen: net.Address,               // where keypads send their datagrams
  checker: settings.Peer,            // the TCP server that gets the entries
  debounce: Count = 3,               // how many scans in a row make a press or a release
  max_digits: Count = 8,             // the most digits in an entry
  entry_timeout: Timeout = 5s,       // how long after its last press an entry ends
  max_devices: MaxDevices = 65_536,  // how many devices the table holds
  keys: cli.File?,                   // the keypads' keys, with which datagrams must be sealed
  state: cli.File?,                  // the folder that stops replays after a restart, with --keys
}

// The table's key is 16 bytes from the system's random source, all of them as they were drawn.
claim before Collector.new(_, key) {
  any Random.bytes(_) returned drawn { drawn == key[..] }
}

// The table's limits are the ones on the command line.
claim before Collector.new(limits, _) {
  any cli.read<Options>(_, _, _, _, _) returned options {
    limits.max_devices == options.max_devices
      and limits.debounce == options.debounce
      and limits.max_digits == options.max_digits
      and limits.entry_timeout == options.entry_timeout
  }
}

// The server goes without keys only if the command line gives none.
claim before server.collect(_, _, keys) {
  any cli.read<Options>(_, _, _, _, _) returned options { (keys is none) == (options.keys is none) }
}

// A reload is held to the same number of keypads as the table.
claim before reload.run(_, max_keypads) {
  any cli.read<Options>(_, _, _, _, _) returned options { max_keypads == options.max_devices }
}

// A key is only used to check a datagram or to make its fingerprint, and only marks are saved.
claim never uses keyring.SecretKey.hmac except [seal.unseal, state.fingerprint]
claim never uses files except [files.read, state.lock, state.save]

// Scans reach the table, and entries reach the outbox, only where claims say which may.
claim never uses Devices except [server.collect, resume_keypads]
claim never uses Devices.receive except [server.handle_datagram]
claim never uses Devices.time_out except [server.end_overdue_entry]
claim never uses Devices.remove except [changeover.shut_out]

claim never uses dispatch.to_saver_or_outbox except [
  server.end_overdue_entry,
  server.handle_datagram,
  dispatch.drop_unfinished_entries,
]

claim never uses Unsaved.add except [dispatch.to_saver_or_outbox, changeover.shut_out]
claim never uses Unsaved.close except [dispatch.drop_unfinished_entries]
claim never uses Unsaved.begin_save except [saver.save_marks]
claim never uses Unsaved.finish_save except [saver.save_marks]
claim never uses Unsaved.take_saved except [saver.move_saved_to_outbox]
claim never uses checker.submit except [dispatch.to_saver_or_outbox, saver.move_saved_to_outbox]

// A new list reaches the server in one way, and only the server can say that it's in force.
claim never uses Reloads except [reload.put_in_force, changeover.advance]
claim never uses Reloads.finish except [changeover.advance]
claim never uses reload.put_in_force except [reload.reload]

// From the outbox, there's one way to the checker.
claim never uses Outbox except [checker.submit, checker.close_outbox, checker.deliver]
claim never uses checker.deliver_batch except [checker.deliver]
claim never uses checker.send except [checker.deliver_batch]

// A PIN's digits are only read for the checker's line, which only `send` asks for. Nothing else is
// written to the network, so a keypad gets no reply.
claim never uses pin.Pin.expose except [checker.line_for]
claim never uses checker.line_for except [checker.send]

claim never uses network except [
  net.listen_udp,
  LocalPort.of_socket,
  Udp.receive,
  Udp.receive_now,
  Net.connect,
  Net.unacked_bytes,
  Net.peek,
  net.reset,
  checker.send,
]

// The work that would keep the server from its socket. Each job gets a thread until the stop.
type Job = save_marks(Marks) | reload_keys

locked port Helpers = cores.Crew<Job>

// The exit code is 2 for a bad option or file of keys, and 1 for any other failure.
fn main() {
  claim if server.collect returned false { fails }

  reload.catch_signal()
  options = cli.read<Options>(program)
  with Unsaved = Backlog.new(), Reloads = Mailbox.new(), Helpers = cores.Crew<Job>.new() {
    cores.with_threads(Helpers, () => start(options), job => work(job, options))
  }
}

fn start(options: Options) {
  Options { debounce, max_digits, entry_timeout, max_devices, .. } = options
  keyring = read_keys(options)
  var devices = Collector.new(
    Settings { max_devices, debounce: u8(debounce), max_digits: u8(max_digits), entry_timeout },
    new_hash_key(),
  )

  _lock = if options.state is some(folder) { state.lock(folder.path()) } else { none }
  var roster: Roster? = none
  if take keyring is some(listed) and options.state is some(given) {
    marks = state.load(given.path())
    resume_keypads(edit devices, listed, marks)
    roster = Roster.new(listed, marks)
    start_job(:save_marks(marks))
  }

  _serving = serving.begin()
  started_at = Clock.monotonic()
  socket = net.listen_udp(options.listen.host, options.listen.port)
  port = LocalPort.of_socket(socket) else panic("an open UDP socket has a port")
  start_job(:reload_keys)
  Console.line("listening on {options.listen.line_with_port(port)}")

  with Devices = take devices, Outbox = checker.new_outbox() {
    serve(socket, started_at, roster, options.checker)
  }
}

fn start_job(take job: Job) {
  if not Helpers.start(job) { fail error.other("the system refused to start a thread") }
}

fn work(take job: Job, options: Options) {
  match take job {
    :save_marks(marks) =>
      saver.save_marks(options.state?.path() else panic("marks come from --state"), marks)
    :reload_keys => {
      keys_file = options.keys?.path()
      _ = tasks.race(() => Signal.wait_for_term(), () => reload.run(keys_file, options.max_devices))
    }
  }
}

// Returns none if the server runs without keys.
fn read_keys(options: Options) -> Keyring? {
  claim if succeeds { (result is none) == (options.keys is none) }
  claim if succeeds { (result is none) == (options.state is none) }

  if (options.keys is none) != (options.state is none) {
    fail cli.invalid(program, "--keys and --state go together")
  }

  keyring.parse(keyring.read_file((try options.keys).path()), options.max_devices) catch e {
    fail cli.invalid(program, "--keys: {e}")
  }
}

// Has the table resume each listed keypad that has a mark.
fn resume_keypads(edit devices: Collector, listed: Keyring, marks: Marks) {
  now = Clock.monotonic()
  for id, key in listed.keys {
    // allow(slow-guard): it only searches one of the table's buckets.
    if marks.get(state.fingerprint(id, key)) is some(mark) { devices.resume(id, mark, now) }
  }
}

fn new_hash_key() -> HashKey {
  var key: HashKey = [0; 16]
  for at, byte in Random.bytes(key.size) { key[at] = byte }
  key
}

// Runs until SIGTERM, or fails if the socket does. Either way, the entries that had ended are still
// delivered.
fn serve(socket: net.Socket, started_at: MonotonicTime, take roster: Roster?, peer: settings.Peer) {
  // The core that reads scans does nothing that takes as long as a list does. Even `cores.compute`
  // spends its first 5 ms on its caller's.
  claim never uses files
  claim never uses keyring.parse

  has_keys = roster is not none
  (was_told_to_stop, is_saved, _) = tasks.all(
    () => {
      was_canceled = tasks.cancel_when(
        () => server.collect(socket, started_at, roster.take()),
        () => { _ = Signal.wait_for_term() },
      )
      if not has_keys { checker.close_outbox() }
      was_canceled
    },
    () => {
      if not has_keys { return true }
      has_saved_all = saver.move_saved_to_outbox()
      checker.close_outbox()
      has_saved_all
    },
    () => checker.deliver(peer),
  )

  if not was_told_to_stop { fail error.other("the socket failed") }

  // Returning would wait for the thread that saves, which may be stuck on the disk.
  if not is_saved { tasks.quit(0) }
}
