// Notices when the server has been held up, as when its process was stopped, and says which
// datagrams may have waited meanwhile. It uses no ports.

// The server checks at least this often, even when it's idle. So the time between two checks is a
// hold-up's length, and at most this much more.
pub const check_interval = 100ms

const max_time_between_checks = 750ms

// A flood can keep the socket from ever being empty. But this many scans don't fit in its buffer,
// which is at most 2 MiB, so any after them came after the hold-up.
const max_backlog = 200_000

pub type HoldUps {
  pub readonly checked_at: MonotonicTime,
  backlog: Size = 0,  // the most datagrams that may have waited, counting the latest to be read
}

// `now` has to be from before any datagram could arrive.
pub fn HoldUps.new(now: MonotonicTime) -> HoldUps { HoldUps { checked_at: now } }

// Whether the latest datagram may have waited through a hold-up.
pub fn HoldUps.is_behind(self) -> Bool { @backlog > 0 }

// Call this after each attempt to read a datagram. Returns true if the server has been held up
// since the last call.
pub fn HoldUps.check(edit self, now: MonotonicTime, was_socket_empty: Bool) -> Bool {
  claim @checked_at == now
  claim if now - old @checked_at > 1s { result }
  claim if now - old @checked_at < 500ms + check_interval { not result }

  // Only a hold-up puts the server behind. It stays so until the socket has been empty, or it has
  // read more scans than 2 MiB can hold.
  claim @is_behind() == (result or (old @backlog > 1 and not was_socket_empty))
  claim if result {
    @backlog * 14 > 2 * 1024 * 1024
  } else {
    @backlog == if was_socket_empty { 0 } else { max(old @backlog - 1, 0) }
  }

  was_held_up = now - @checked_at > max_time_between_checks
  @checked_at = now
  if was_held_up {
    // The socket may have been found empty just before the hold-up, so that doesn't count.
    @backlog = max_backlog
  } else if was_socket_empty {
    @backlog = 0
  } else if @is_behind() {
    @backlog -= 1
  }

  was_held_up
}
