// What happens while the disk is slow or fails.
import tasks
import server/scenarios {
  DiskFault, checkpoint, reload_config, send_sigterm, set_disk_fault, start, wait, write_file,
}
import ./helpers {
  hold_up, keypad_23, not_saved, only_23, restart, restart_with, type_on, with_keys,
}
import ../keypads { Keypad, with_e_for_expiry }
import ../scenes { all_entries, both_keys, next_entries, next_lines, send }

with scenarios

const stopped_unsaved: Text = "warn: couldn't save the state before stopping"

// Saves fail from the start of `during` until this long after it, and then work for a second.
fn while_saves_fail(time: Duration, during: fn()) {
  set_disk_fault(:error)
  during()
  wait(time)
  set_disk_fault(:ok)
  wait(1s)
}

test "a disk that stalls doesn't hold up scans, or put off an expiry" {
  with_keys(scenario: () => {
    since = checkpoint()
    var other = keypad_23()
    send(other.typing("56"))
    set_disk_fault(each(DiskFault.stalled("var/state"), DiskFault.slow(2s)))
    ended_at = checkpoint().at
    type_on(Keypad {}, "1234#")
    expect next_lines(1s) == ""
    send(other.typing("7"))
    expect next_lines(900ms) == ""
    set_disk_fault(:ok)

    line = next_lines()
    expect with_e_for_expiry(line) == "17 1234 E pound\n"
    expect line.words().get(2)?.to_int() is some(expiry) and (expiry - ended_at - 5_000).abs() < 200
    send(other.typing("8#"))
    expect all_entries() == "23 5678 E pound\n" and since.log_lines().is_empty()
  })
}

test "entries that can't be saved are dropped and logged on time, and later ones get through" {
  (fault, reason) = each(
    (DiskFault.full, `"var/state/marks": the disk is full`),
    (DiskFault.error, `"var/state/marks": the system reported an error`),
    (DiskFault.stalled("var/state"), ""),
  )
  with_keys(scenario: () => {
    since = checkpoint()
    set_disk_fault(fault)
    var keypad = Keypad {}
    send(keypad.typing("1234#"))
    wait(1s)
    type_on(keypad_23(), "5678#")
    expect all_entries(5_500ms) == ""
    failure = "warn: couldn't save the state reason={reason}"
    expect since.log_lines().filter(line => line != failure) == [not_saved(17), not_saved(23)]

    set_disk_fault(:ok)
    send(keypad.typing("9#"))
    expect all_entries(6s) == "17 9 E pound\n"
  })
}

test "a spoiled entry that ends while saves fail doesn't come back after a kill" {
  with_keys(scenario: () => {
    var keypad = Keypad {}
    (start_of_pin, rest) = (keypad.typing("12"), keypad.typing("34#"))
    send(start_of_pin)
    hold_up()
    while_saves_fail(100ms, () => send(rest))
    restart()
    send(start_of_pin + rest)
    expect all_entries(6s) == ""
  })
}

test "no part of a long entry that ends while saves fail comes back after a kill" {
  with_keys(scenario: () => {
    var keypad = Keypad {}
    (start_of_pin, rest) = (keypad.typing("12345"), keypad.typing("6789#"))
    while_saves_fail(100ms, () => send(start_of_pin + rest))
    restart()
    send(rest)
    expect all_entries(6s) == ""
  })
}

test "an entry that a reload drops while saves fail doesn't come back after a kill" {
  with_keys(scenario: () => {
    var keypad = Keypad {}
    recording = keypad.typing("12")
    send(recording)
    write_file("keys", only_23)
    while_saves_fail(100ms, () => reload_config([]))
    restart_with(both_keys)
    send(recording)
    expect all_entries(6s) == ""
  })
}

test "a PIN that was too old by the time that saves worked doesn't come back after a kill" {
  with_keys(scenario: () => {
    since = checkpoint()
    var keypad = Keypad {}
    recording = keypad.typing("1234#")
    while_saves_fail(5_500ms, () => send(recording))
    expect since.log_lines().has(not_saved(17))
    restart()
    send(recording)
    expect all_entries(6s) == ""
    send(keypad.typing("56#"))
    expect all_entries() == "17 56 E pound\n"
  })
}

test "SIGTERM waits for an entry to be saved, but not for a disk that never answers" {
  is_stalled = each(false, true)
  with_keys(scenario: () => {
    since = checkpoint()
    set_disk_fault(if is_stalled { :stalled("var/state") } else { :slow(1s) })
    type_on(Keypad {}, "1234#")
    (_, lines) = tasks.all(send_sigterm, () => next_entries(5s))
    expect since.exit_codes() == [0] and checkpoint().at - since.at < 5_500
    expect lines == if is_stalled { "" } else { "17 1234 E pound\n" }
    expect since.log_lines() == if is_stalled { [not_saved(17), stopped_unsaved] } else { [] }
  })
}

test "a stop that can't save an unfinished entry's end says so, and exits with 0 after 5 seconds" {
  with_keys(scenario: () => {
    type_on(Keypad {}, "12")
    set_disk_fault(each(DiskFault.error, DiskFault.stalled("var/state"), DiskFault.slow(20s)))
    since = checkpoint()
    send_sigterm()
    expect since.exit_codes() == [0] and 5_000 <= checkpoint().at - since.at < 5_500
    expect since.log_lines().last() == stopped_unsaved and all_entries() == ""
  })
}

test "a stop goes on once saves work, with the PIN that waited and the unfinished entry's end" {
  with_keys(scenario: () => {
    since = checkpoint()
    var keypad = Keypad {}, other = keypad_23()
    recording = keypad.typing("1234#") + other.typing("78")
    set_disk_fault(:error)
    send(recording)
    wait(100ms)
    (stopped_at, lines) = tasks.all(
      () => {
        send_sigterm()
        checkpoint().at
      },
      () => {
        wait(2s)
        set_disk_fault(:ok)
        next_entries()
      },
    )

    expect lines == "17 1234 E pound\n" and not since.was_logged(stopped_unsaved)
    expect since.exit_codes() == [0] and stopped_at - since.at < 3_600
    start([])
    send(recording)
    expect all_entries(6s) == ""
  })
}
