// Each character is a scan: `a` or `b` for that button alone, `X` for both and `.` for neither.
// Returns the same, with only the scans that completed a press left in.
fn presses(scans: Str, count: DebounceCount = 3) -> Text {
  var debouncer = Debouncer.new(count), pressed = ""
  for scan in scans.bytes {
    bitmap: Bitmap = match scan {
      'a' => 0x001
      'b' => 0x800
      'X' => 0x801
      else => 0
    }

    pressed.add(match debouncer.scan(bitmap) {
      none => "."
      some(0) => "a"
      some(11) => "b"
      some(_) => "?"
    })
  }

  pressed
}

test "a button counts once it has stayed closed for the debounce count" {
  expect presses("aaa") == "..a"
  expect presses("aa.aa.a.aaa") == "..........a"
  expect presses("aabbaab") == "......."
  expect presses("a.aa", count: 1) == "a.a."
  expect presses("a".repeat(600), count: 255) == "{".".repeat(254)}a{".".repeat(345)}"
}

test "a held button counts once, even if it bounces or another button is brushed" {
  expect presses("aaaaaaaaa") == "..a......"
  expect presses("aaa..aaaa") == "..a......"
  expect presses("aaaXXXaaa") == "..a......"
}

test "a button counts again after it has stayed open" {
  expect presses("aaa...aaa") == "..a.....a"
  expect presses("aaabbbaaa") == "..a..b..a"
}

test "scans with two buttons closed don't count toward a press" {
  expect presses("XXXXXX") == "......"
  expect presses("aaXaa") == "....."
  expect presses("aaaXXXbbb") == "..a.....b"
}

test "only a bitmap with one button closed presses anything" {
  for bitmap in 0..4096 {
    var debouncer = Debouncer.new(1)
    expect debouncer.scan(u16(bitmap))
      == [1, 2, 4, 8, 16, 32, 64, 128, 256, 512, 1024, 2048].find(bitmap)
  }
}
