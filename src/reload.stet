// Reads the file of keys again on SIGHUP, and hands a good list to the server, which changes over
// to it between datagrams. This runs on a thread of its own, since even freeing a long list takes
// long enough to lose scans.
import cores
import logging
import net { Reload }
import tasks
import ./keyring { BadKeys, Keyring }
import ./roster { Changes }

pub type Mailbox {
  list: Keyring? = none,                // until the server takes it
  answer: (Changes, Keyring?)? = none,  // with the old list, once the new one is in force
}

pub locked port Reloads = Mailbox { offer, take_list, finish, take_answer }

const finished = tasks.Notify.new()

pub fn Mailbox.new() -> Mailbox { Mailbox {} }

pub fn Mailbox.offer(edit self, take list: Keyring) { @list = list }

pub fn Mailbox.take_list(edit self) -> Keyring? { @list.take() }

// `_list` is the one that's now in force, for claims to look back at.
pub fn Mailbox.finish(
  edit self,
  changes: Changes,
  take retired: Keyring?,
  _list: ProofOnly<Keyring>,
) {
  @answer = (changes, retired)
  finished.wake_all()
}

pub fn Mailbox.take_answer(edit self) -> (Changes, Keyring?)? { @answer.take() }

// From now on, SIGHUP doesn't end the process, and `run` will see to any that has come.
pub fn catch_signal() { _ = Reload.wait(-1) }

// Returns once it's canceled. Only the owner can cause this module's lines, and may be waiting for
// one, so they don't go through the log's limiter.
pub fn run(path: Path, max_keypads: Int) {
  on_each_signal(signals_seen => reload(path, max_keypads, signals_seen))
}

// Takes the place of `run` in a server without keys.
pub fn ignore_signals() {
  on_each_signal(_ => logging.warn("ignored SIGHUP, since there's no --keys"))
}

// `answer` is told how many have come in all. Those that come while it runs share its next call.
fn on_each_signal(answer: fn(Int)) {
  var seen = 0
  while Reload.wait(seen) is :again(total) {
    seen = total
    answer(seen)
  }
}

fn reload(path: Path, max_keypads: Int, signals_seen: Int) {
  // The server only hears of a file that passes the rules for the start, and gets its list whole.
  claim before put_in_force(list) {
    any keyring.read_file(from) returned file {
      from == path and any keyring.parse(parsed, most) returned good {
        parsed == file and most == max_keypads and identical(list, good)
      }
    }
  }

  // A reload is only logged once the server has finished it.
  claim before logging.info(_, _) { last put_in_force(_) returned some(_) }

  list = try_load(path, max_keypads, signals_seen) catch e {
    logging.warn("refused the file of keys, and kept the old list", [("reason", "{e}")])
    return
  }

  Changes { added, removed, changed } = put_in_force(list else return) else return
  logging.info("reloaded the keys", [
    ("added", "{added}"),
    ("removed", "{removed}"),
    ("changed", "{changed}"),
  ])
}

// Returns none if it's canceled. Other threads do the work, so that a slow disk or a long file can
// be given up.
fn try_load(path: Path, max_keypads: Int, signals_seen: Int) -> Keyring? fails BadKeys {
  // The next signal cancels the read, or one that never ended would stop every later reload.
  file = tasks.cancel_when(
    () => cores.without_blocking(() => keyring.read_file(path)),
    () => { _ = Reload.wait(signals_seen) },
  ) catch cores.Interrupted(_) {
    return none
  }

  (try cores.compute(() => Frozen.of(keyring.parse(file, max_keypads)))).into_owned()
}

// Waits until the server has put the list in force. Returns none if it's canceled first.
pub fn put_in_force(take list: Keyring) -> Changes? {
  claim Reloads.offer.calls.size == 1
  claim before Reloads.offer(offered) { identical(offered, list) }
  claim if result is some(changes) {
    last Reloads.take_answer returned some((given, _)) and given == changes
  }

  Reloads.offer(list)
  loop {
    if Reloads.take_answer() is some((changes, _)) { return changes }
    if finished.wait() is not :woke { return none }
  }
}
