// Marks in memory, for the core that reads scans. FileMarks' single Map would stop that core for
// 20 ms as it grew to a million, so this has 256, and fingerprints spread evenly over them.
import ./device { Mark }
import ./state { Fingerprint, FileMarks }

pub type ShardedMarks { parts: List<Map<Fingerprint, Mark>> }
  claim @parts.size == 256
  claim every at, part in @parts {
    every keypad, _ in part { keypad[0] == at }
  }

pub fn ShardedMarks.new() -> ShardedMarks {
  claim every keypad: Fingerprint { result.get(keypad) is none }

  ShardedMarks { parts: List.filled(256, Map<Fingerprint, Mark>()) }
}

pub fn ShardedMarks.of(marks: FileMarks) -> ShardedMarks {
  var table = ShardedMarks.new()
  for keypad, mark in marks.by_keypad { table.put(keypad, mark) }
  table
}

pub fn ShardedMarks.is_empty(self) -> Bool {
  claim every keypad: Fingerprint { not result or @get(keypad) is none }

  @parts.all(part => part.is_empty())
}

pub fn ShardedMarks.get(self, keypad: Fingerprint) -> Mark? { @parts[keypad[0]].get(keypad) }

pub fn ShardedMarks.put(edit self, keypad: Fingerprint, mark: Mark) {
  claim every other: Fingerprint {
    @get(other) == if other == keypad { mark } else { (old self).get(other) }
  }

  @parts[keypad[0]].put(keypad, mark)
}

pub fn ShardedMarks.copy_to(self, edit marks: FileMarks) {
  claim every keypad: Fingerprint {
    marks.get(keypad) == (@get(keypad) else (old marks).get(keypad))
  }

  for at, part in @parts {
    invariant every keypad: Fingerprint {
      marks.get(keypad)
        == if keypad[0] < at {
          @get(keypad) else (old marks).get(keypad)
        } else {
          (old marks).get(keypad)
        }
    }

    for keypad, mark in part { marks.put(keypad, mark) }
  }
}
