// The keypads' secret keys. They're private to this module, so code that puts a SecretKey in a
// message or a file doesn't compile.
import codec
import io
import sha256
import system { FsError }
import ./wire { DeviceId }

pub type SecretKey { bytes: [u8; 32] }

pub fn SecretKey.hmac(self, message: [u8]) -> [u8; 32] {
  claim result[..] == @hmac_of(message)

  sha256.hmac_bytes(@bytes, message)
}

pub spec fn SecretKey.hmac_of(self, message: [u8]) -> [u8] { sha256.hmac_of(@bytes, message) }

pub type Keyring { pub readonly keys: Map<DeviceId, SecretKey> }

pub fn Keyring.remove(edit self, id: DeviceId) -> SecretKey? { @keys.swap_remove(id) }

// Why a file of keys was refused. A line is only given by its number, since it may hold a key.
pub type BadKeys =
  | unreadable(FsError)
  | bad_line(Int)
  | repeated_id(Int)
  | repeated_key(Int)
  | no_keypads
  | too_many_keypads

pub BadKeys is Shown {
  fn text(self) -> LogLine {
    match self {
      :unreadable(reason) => "the file can't be read: {reason}"
      :bad_line(number) => "line {number} isn't an id, a space and 64 hex digits"
      :repeated_id(number) => "line {number} repeats an id"
      :repeated_key(number) => "line {number} repeats a key"
      :no_keypads => "it lists no keypad"
      :too_many_keypads => "it lists more keypads than --max-devices"
    }
  }
}

// A failure doesn't show the file's name, in case a key was given in its place.
pub fn read_file(path: Path) -> List<u8> {
  io.read(path) catch e { fail BadKeys.unreadable(e.reason) }
}

pub fn parse(file: [u8], max_keypads: Int) -> Keyring {
  claim if succeeds { 1 <= result.keys.size <= max_keypads }

  var keys = Map<DeviceId, SecretKey>(), seen = Set<[u8; 32]>()
  for at, line in file.split('\n').list() {
    if line.trim().is_empty() or line.starts_with("#") { continue }
    (id, key) = parse_line(line.strip_suffix("\r") else line) else fail BadKeys.bad_line(at + 1)
    if keys.has(id) { fail BadKeys.repeated_id(at + 1) }
    if not seen.add(key.bytes) { fail BadKeys.repeated_key(at + 1) }
    keys[id] = key
  }

  if keys.is_empty() { fail BadKeys.no_keypads }
  if keys.size > max_keypads { fail BadKeys.too_many_keypads }
  Keyring { keys }
}

fn parse_line(line: [u8]) -> (DeviceId, SecretKey)? {
  (decimal, hex) = line.cut(' ')
  id = try DeviceId.of(try decimal.parse_digits(10))
  given = try codec.from_hex(try hex)
  var key = SecretKey { bytes: [0; 32] }
  if given.size != key.bytes.size { return none }
  for at, byte in given { key.bytes[at] = byte }
  (id, key)
}
