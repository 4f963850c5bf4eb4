// A UDP server that turns the raw scans of door keypads into PIN entries.
import cli
import cores
import error
import net
import serving
import settings
import tasks
import ./changeover
import ./checker { Outbox }
import ./collector { Collector, Devices, MaxDevices, Settings }
import ./dispatch
import ./id_index { HashKey }
import ./keyring { BadKeys, Keyring }
import ./pin
import ./reload { Mailbox, Reloads }
import ./roster { Roster }
import ./saver { SaveQueue, Saver }
import ./server
import ./state { FileMarks }
import ./seal

const program = "keypad-collector"

// The table keeps these as bytes. But an option of that type would give its range as 0 to 255.
type Count = Int where 1 <= it <= 255

type Timeout = Duration where it > 0s, "must be more than 0s"

// Collects PIN entries from door keypads, and hands them to a checker.
data Options is cli.Cli {
  listen: net.Address,               // where keypads send their datagrams
  checker: settings.Peer,            // the TCP server that gets the entries
  debounce: Count = 3,               // how many scans in a row make a press or a release
  max_digits: Count = 8,             // the most digits in an entry
  entry_timeout: Timeout = 5s,       // how long after its last press an entry ends
  max_devices: MaxDevices = 65_536,  // how many devices the table holds
  keys: cli.File?,                   // the keypads' keys, with which datagrams must be sealed
  state: cli.File?,                  // the folder that stops replays after a restart, with --keys
}

// The table's key is 16 bytes from the system's random source, all of them as they were drawn.
claim before Collector.new(_, key) {
  any Random.bytes(_) returned drawn { drawn == key[..] }
}

// The table's limits are the ones on the command line.
claim before Collector.new(limits, _) {
  any cli.read<Options>(_, _, _, _, _) returned options {
    limits.max_devices == options.max_devices
      and limits.debounce == options.debounce
      and limits.max_digits == options.max_digits
      and limits.entry_timeout == options.entry_timeout
  }
}

// The server goes without keys only if the command line gives neither keys nor a state.
claim before server.collect(_, _, keys) {
  any cli.read<Options>(_, _, _, _, _) returned options {
    (keys is none) == (options.keys is none) and (keys is none) == (options.state is none)
  }
}

// A reload is held to the same number of keypads as the table.
claim before reload.run(_, max_keypads) {
  any cli.read<Options>(_, _, _, _, _) returned options { max_keypads == options.max_devices }
}

// A key is only used to check a datagram or to make its fingerprint, and only marks are saved.
claim never uses keyring.SecretKey.hmac except [seal.unseal, state.fingerprint]
claim never uses files except [files.read, state.lock, state.save]

// Scans reach the table, and entries reach the outbox, only where claims say which may.
claim never uses Devices except [server.collect, resume_keypads]
claim never uses Devices.receive except [server.handle_datagram]
claim never uses Devices.time_out except [server.end_overdue_entry]
claim never uses Devices.remove except [changeover.shut_out]

claim never uses dispatch.to_saver_or_outbox except [
  server.end_overdue_entry,
  server.handle_datagram,
  dispatch.drop_unfinished_entries,
]

claim never uses Saver.add except [dispatch.to_saver_or_outbox, changeover.shut_out]
claim never uses Saver.close except [dispatch.drop_unfinished_entries]
claim never uses Saver.begin_save except [saver.save_marks]
claim never uses Saver.finish_save except [saver.save_marks]
claim never uses Saver.take_saved except [saver.move_saved_to_outbox]
claim never uses checker.submit except [dispatch.to_saver_or_outbox, saver.move_saved_to_outbox]

// A new list reaches the server in one way, and only the server can say that it's in force.
claim never uses Reloads except [reload.put_in_force, changeover.advance]
claim never uses Reloads.finish except [changeover.advance]
claim never uses reload.put_in_force except [reload.reload]

// From the outbox, there's one way to the checker.
claim never uses Outbox except [checker.submit, checker.close_outbox, checker.deliver]
claim never uses checker.deliver_batch except [checker.deliver]
claim never uses checker.send except [checker.deliver_batch]

// A PIN's digits are only read for the checker's line, which only `send` asks for. Nothing else is
// written to the network, so a keypad gets no reply.
claim never uses pin.Pin.expose except [checker.line_for]
claim never uses checker.line_for except [checker.send]

claim never uses network except [
  net.listen_udp,
  LocalPort.of_socket,
  Udp.receive,
  Udp.receive_now,
  Net.connect,
  Net.unacked_bytes,
  Net.peek,
  net.reset,
  checker.send,
]

// The work that would keep the server from its socket. Each job gets a thread until the stop.
type Job = save_marks(cli.File, FileMarks) | reload_keys(cli.File) | ignore_sighups

locked port Helpers = cores.Crew<Job>

// The exit code is 2 for a bad option or file of keys, and 1 for any other failure.
fn main() {
  claim if server.collect returned false { fails }

  reload.catch_signal()
  options = cli.read<Options>(program)
  with Saver = SaveQueue.new(), Reloads = Mailbox.new(), Helpers = cores.Crew<Job>.new() {
    cores.with_threads(Helpers, () => start(options), job => work(job, options.max_devices))
  }
}

fn start(options: Options) {
  match (options.keys, options.state) {
    (none, none) => listen(options, new_table(options), none, on_sighup: :ignore_sighups)
    (some(file), some(folder)) => start_with_keys(options, file, folder)
    else => fail cli.invalid(program, "--keys and --state go together")
  }
}

fn start_with_keys(options: Options, keys_file: cli.File, state_folder: cli.File) {
  listed = keyring.parse(keyring.read_file(keys_file.path()), options.max_devices) catch e {
    fail cli.invalid(program, "--keys: {e}")
  }

  var devices = new_table(options)
  _lock = state.lock(state_folder.path())
  marks = state.load(state_folder.path())
  resume_keypads(edit devices, listed, marks)
  roster = Roster.new(listed, marks)
  start_job(:save_marks(state_folder, marks))
  listen(options, devices, roster, on_sighup: :reload_keys(keys_file))
}

fn new_table(options: Options) -> Collector {
  Options { debounce, max_digits, entry_timeout, max_devices, .. } = options
  Collector.new(
    Settings { max_devices, debounce: u8(debounce), max_digits: u8(max_digits), entry_timeout },
    new_hash_key(),
  )
}

fn new_hash_key() -> HashKey {
  var key: HashKey = [0; 16]
  for at, byte in Random.bytes(key.size) { key[at] = byte }
  key
}

// Has the table resume each listed keypad that has a mark.
fn resume_keypads(edit devices: Collector, listed: Keyring, marks: FileMarks) {
  now = Clock.monotonic()
  for id, key in listed.keys {
    // allow(slow-guard): it only searches one of the table's buckets.
    if marks.get(state.fingerprint(id, key)) is some(mark) { devices.resume(id, mark, now) }
  }
}

fn start_job(take job: Job) {
  if not Helpers.start(job) { fail error.other("the system refused to start a thread") }
}

fn work(take job: Job, max_keypads: Int) {
  match take job {
    :save_marks(folder, marks) => saver.save_marks(folder.path(), marks)
    :reload_keys(file) => until_sigterm(() => reload.run(file.path(), max_keypads))
    :ignore_sighups => until_sigterm(reload.ignore_signals)
  }
}

fn until_sigterm(job: concurrent fn()) { _ = tasks.race(() => Signal.wait_for_term(), job) }

// From here on, the server has keys exactly if it has a roster.
fn listen(options: Options, take devices: Collector, take roster: Roster?, take on_sighup: Job) {
  _serving = serving.begin()
  started_at = Clock.monotonic()
  socket = net.listen_udp(options.listen.host, options.listen.port)
  port = LocalPort.of_socket(socket) else panic("an open UDP socket has a port")
  start_job(on_sighup)
  Console.line("listening on {options.listen.line_with_port(port)}")

  with Devices = take devices, Outbox = checker.new_outbox() {
    serve(socket, started_at, roster, options.checker)
  }
}

// Runs until SIGTERM, or fails if the socket does. Either way, it stops in this order:
// 1. The server stops reading, and drops the unfinished entries.
// 2. With keys, the saver gets up to 5 seconds to save their marks and let its last PINs through.
// 3. The outbox is closed.
// 4. Each entry in it is delivered, or gets too old.
fn serve(socket: net.Socket, started_at: MonotonicTime, take roster: Roster?, peer: settings.Peer) {
  // The core that reads scans does nothing that takes as long as a list does. Even `cores.compute`
  // spends its first 5 ms on its caller's.
  claim never uses files
  claim never uses keyring.parse

  (stop, _) = tasks.all(
    () => {
      stopped = fill_outbox(socket, started_at, roster.take())
      checker.close_outbox()
      stopped
    },
    () => checker.deliver(peer),
  )

  if not stop.was_asked_for { fail error.other("the socket failed") }

  // Returning would wait for the thread that saves, which may be stuck on the disk.
  if stop.has_unsaved_marks { tasks.quit(0) }
}

type Stop { was_asked_for: Bool, has_unsaved_marks: Bool = false }

// Returns once nothing more will be put in the outbox.
fn fill_outbox(socket: net.Socket, started_at: MonotonicTime, take roster: Roster?) -> Stop {
  if roster is none {
    return Stop { was_asked_for: collect_until_sigterm(socket, started_at, none) }
  }

  (was_asked_for, has_saved_all) = tasks.all(
    () => collect_until_sigterm(socket, started_at, roster.take()),
    () => saver.move_saved_to_outbox(),
  )

  Stop { was_asked_for, has_unsaved_marks: not has_saved_all }
}

// Returns false if the socket fails first.
fn collect_until_sigterm(
  socket: net.Socket,
  started_at: MonotonicTime,
  take roster: Roster?,
) -> Bool {
  tasks.cancel_when(
    () => server.collect(socket, started_at, roster.take()),
    () => { _ = Signal.wait_for_term() },
  )
}
