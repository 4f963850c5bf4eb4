import codec
import system { FakeDisk }
import ./keypads { fingerprint_of }

with Fs, Disk, FileInfo, FileControl = FakeDisk.new()

fn one_mark(mark: Mark) -> FileMarks {
  var marks = FileMarks {}
  marks.put(fingerprint_of(17, 0), mark)
  marks
}

test "a mark reads back, and only for its own id and key" (mark: Mark) {
  _lock = lock("new/state")
  expect load("new/state").get(fingerprint_of(17, 0)) is none
  save("new/state", one_mark(mark))

  marks = load("new/state")
  expect marks.get(fingerprint_of(17, 0)) == mark
  expect marks.get(fingerprint_of(17, 32)) is none and marks.get(fingerprint_of(23, 0)) is none
}

test "a file that's changed, cut short or has more after it is damaged" {
  file = encode(one_mark(Mark { boot: 1, sequence: 29, is_button_held: false }))
  for bit in 0..file.size * 8 {
    var changed = copy file
    changed[bit / 8] ^= u8(1 << (bit % 8))
    expect decode(changed) is none
  }

  for size in 0..file.size { expect decode(file[..size]) is none }
  expect decode(file + [0]) is none
}

test "a file that an earlier version wrote still opens, and is written the same" {
  file = codec.from_hex(
    "8153ae6450e876e0758e28aaab3e124ad97f50362e834171cbba2bd3050008506325503e"
      + "0de32342e19e5a8a416f8a6b834171cbba2bd3010119ea03"
      + "72944a1792cf141f5d465c39925991bbfb009267f89b5943dfe4d064db124045"
  ) else panic("that is hex")

  marks = decode(file) else panic("it isn't damaged")
  expect marks.get(fingerprint_of(17, 0)) == Mark { boot: 5, sequence: 8, is_button_held: false }
  expect marks.get(fingerprint_of(23, 32))
    == Mark { boot: 1, sequence: 1_002, is_button_held: true }
  expect encode(marks) == file
}

test "a folder can only be locked once at a time" {
  first = lock("state")
  expect lock("state") fails e and "{e}".contains("in use by another collector")
  _ = take first
  _second = lock("state")
}

// If this changed, the next version would take every keypad for a new one, and accept replays.
expect codec.hex(fingerprint_of(17, 0)) == "e876e0758e28aaab3e124ad97f50362e"
