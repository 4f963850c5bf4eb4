// Helpers for the tests in this folder, which run the real main with --keys and --state.
import server/scenarios {
  checkpoint, kill, power_loss, reload_config, remove_file, start, wait, write_file,
}
import ../keypads { Keypad, key_line }
import ../scenes { pause, send, with_server }

pub const keyed: List<Str> = ["--keys", "keys", "--state", "var/state"]
pub const only_17: Text = key_line(17, 0)
pub const only_23: Text = key_line(23, 32)
pub const marks_file = "var/state/marks"

pub fn with_keys(options: [Str] = [], scenario: fn()) { with_server(keyed + options, scenario) }

pub fn keypad_23() -> Keypad { Keypad { id: 23, first_key_byte: 32 } }

pub fn keypad_31() -> Keypad { Keypad { id: 31, first_key_byte: 64 } }

pub fn type_on(take keypad: Keypad, buttons: Str) { send(keypad.typing(buttons)) }

pub fn hold_up() {
  pause(1_200ms, () => {})
  wait(100ms)
}

pub fn restart() {
  if each(false, true) { power_loss() } else { kill() }
  start([])
}

pub fn restart_with(keys: Str) {
  kill()
  write_file("keys", keys)
  start([])
}

// Writes the file, or removes it, and sends SIGHUP. Returns what's logged, up to the reload's line.
pub fn reload(keys: Str?) -> List<Text> {
  since = checkpoint()
  if keys is some(file) {
    reload_config([("keys", file.bytes)])
  } else {
    remove_file("keys")
    reload_config([])
  }

  scenarios.wait_for(1s, () => since.was_logged("keys"))
  since.log_lines()
}

pub fn reloaded(counts: Str) -> Text { "info: reloaded the keys {counts}" }

pub fn shut_out(device: Int) -> Text {
  "warn: dropped an entry that was being typed when its keypad was shut out device={device}"
}

pub fn not_saved(device: Int) -> Text {
  "warn: dropped an entry that couldn't be saved in time device={device}"
}
