// What stops the start.
import codec
import server/scenarios { checkpoint, kill, read_file, write_file }
import ./helpers { keyed, marks_file, type_on, with_keys }
import ../keypads { Keypad, key_from, key_line }
import ../main
import ../scenes { addresses, all_entries, both_keys }

with scenarios

fn run_with(options: Str) -> scenarios.CommandResult {
  scenarios.run_command("--listen 127.0.0.1:8091 --checker 127.0.0.1:7001 {options}")
}

test "--keys and --state go together" {
  scenarios.run(main.main, autostart: false, files: [("keys", both_keys)], () => {
    for option in ["--keys keys", "--state state"] {
      refusal = run_with(option)
      expect refusal.exit_code == 2 and refusal.stderr.contains("--keys and --state go together")
    }
  })
}

test "a bad file of keys is refused, and no key is shown" {
  hex = codec.hex(key_from(64))
  scenarios.run(main.main, autostart: false, () => {
    for (file, reason) in [
      ("{both_keys}5 {hex[1..]}\n", "line 3 isn't an id, a space and 64 hex digits"),
      ("{both_keys}17 {hex}\n", "line 3 repeats an id"),
      ("{both_keys}\n{key_line(5, 0)}", "line 4 repeats a key"),
      ("# 5 {hex}\n", "it lists no keypad"),
      ("{both_keys}5 {hex}\n", "it lists more keypads than --max-devices"),
    ] {
      write_file("keys", file)
      refusal = run_with("--keys keys --state state --max-devices 2")
      expect refusal.exit_code == 2
      expect refusal.stderr == "error: --keys: {reason}\n"
    }

    refusal = run_with("--keys {hex} --state state")
    expect refusal.exit_code == 2 and not refusal.stderr.contains(hex)
  })
}

test "a folder that's in use stops the start" {
  with_keys(scenario: () => {
    refusal = run_with(keyed.join(" "))
    expect refusal.exit_code == 1 and refusal.stderr.contains("in use by another collector")
    type_on(Keypad {}, "1#")
    expect all_entries() == "17 1 E pound\n"
  })
}

test "damaged state stops the start" {
  with_keys(scenario: () => {
    type_on(Keypad {}, "1#")
    expect all_entries() == "17 1 E pound\n"
    kill()
    write_file(marks_file, Random.bytes(each(100, 0)))
    refusal = run_with(keyed.join(" "))
    expect refusal.exit_code == 1 and refusal.stderr.contains("is damaged")
  })
}

test "a second collector on the same port exits at once, and the first goes on" {
  options = each("", " --keys keys --state other")
  with_keys(scenario: () => {
    since = checkpoint()
    refusal = scenarios.run_command("{addresses.join(" ")}{options}")
    expect refusal.exit_code == 1 and refusal.stdout == "" and checkpoint().at - since.at < 3_000
    type_on(Keypad {}, "1234#")
    expect all_entries() == "17 1234 E pound\n"
  })
}

test "a state that names the file of keys stops the start, and leaves the file alone" {
  scenarios.run(main.main, autostart: false, files: [("keys", both_keys)], () => {
    refusal = run_with("--keys keys --state keys")
    expect refusal.exit_code == 1 and refusal.stdout == "" and read_file("keys") == both_keys
  })
}
