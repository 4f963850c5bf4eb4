// What the collector keeps in its folder: one file, which has each keypad's latest mark and ends
// with a checksum. It's replaced whole, so no crash can leave a file that looks damaged.
import bytes { Bytes }
import cores
import error
import io
import sha256
import ./device { Mark }
import ./keyring { SecretKey }
import ./wire { DeviceId }

const checksum_size = 32

// Stands for an id and a key together, and shows neither.
pub type Fingerprint = [u8; 16]

// The marks as the file holds them. None is ever removed, since a key that has left the list may
// come back.
pub type FileMarks { pub readonly by_keypad: Map<Fingerprint, Mark> = Map() }
FileMarks is Bytes

pub fn FileMarks.new() -> FileMarks { FileMarks {} }

pub fn FileMarks.get(self, keypad: Fingerprint) -> Mark? { @by_keypad.get(keypad) }

pub fn FileMarks.put(edit self, keypad: Fingerprint, mark: Mark) {
  claim @get(keypad) == mark

  @by_keypad[keypad] = mark
}

// The message is unlike any datagram's, so this is no use for making a seal or reading a bitmap.
pub fn fingerprint(id: DeviceId, key: SecretKey) -> Fingerprint {
  [a, b, c, d] = id.be_bytes()
  hmac = key.hmac(['s', 't', 'a', 't', 'e', a, b, c, d])
  var start: Fingerprint = [0; 16]
  for at in 0..start.size { start[at] = hmac[at] }
  start
}

fn encode(marks: FileMarks) -> List<u8> {
  var file = bytes.encode(marks)
  file.extend(sha256.sha256(file))
  file
}

// Returns none if the file is damaged.
fn decode(file: [u8]) -> FileMarks? {
  end = try Size.of(file.size - checksum_size)
  if sha256.sha256(file[..end])[..] != file[end..] { return none }
  bytes.try_decode<FileMarks>(file[..end])
}

// Creates the folder if it's missing. Other collectors are kept out until the result is dropped.
pub fn lock(folder: Path) -> io.Lock {
  io.make_folders(folder)
  io.lock("{folder}/", 0s) catch io.Error { reason: :busy, .. } {
    fail error.other("the state in {folder.display()} is in use by another collector")
  }
}

pub fn load(folder: Path) -> FileMarks {
  file = io.read("{folder}/marks") catch io.Error { reason: :missing, .. } { return FileMarks {} }
  decode(file) else fail error.other("the state in {folder.display()} is damaged")
}

// The marks survive a power cut once this returns. `without_blocking` has other threads write and
// sync the file, so that a cancel needn't wait for the disk. But with package.stet's limits on
// files, the rename's last step still blocks this thread. So don't call this on the one that reads
// scans.
pub fn save(folder: Path, marks: FileMarks) {
  cores.without_blocking(() => io.save("{folder}/marks", encode(marks)))
}
