// The list of keypads that's in force, and its changeover to a new one. That goes a keypad at a
// time, so that the server can read scans in between, however long the lists are. It uses no ports.
import ./device { Mark }
import ./keyring { Keyring }
import ./sharded_marks { ShardedMarks }
import ./state { Fingerprint, FileMarks }
import ./wire { DeviceId }

// How many ids are new, how many have gone, and how many have a different key.
pub data Changes { added: Int = 0, removed: Int = 0, changed: Int = 0 }

pub type Roster {
  pub readonly keyring: Keyring,
  pub readonly next: Keyring? = none,  // the list that's taking its place
  old_left: Size = 0,  // how many at the start of `keyring` haven't had their step yet
  new_left: Size = 0,  // the same, of `next`
  changes: Changes = Changes {},
  marks: ShardedMarks,  // up to date for the keypads that aren't in the table
  // The list that `keyring` was when it was last whole.
  pub readonly whole: ProofOnly<Keyring>,
}
  // Only the keys of that list are accepted, and all of them are, unless the next list lacks them.
  claim every id, key in @keyring.keys { @whole.keys.get(id) == key }
  claim if @next is some(list) {
    every id, key in @whole.keys { @keyring.keys.get(id) == key or list.keys.get(id) != key }
  } else {
    identical(@keyring, @whole)
  }

  // An old key that has had its step is only in force if the new list has it too.
  claim if @next is some(list) {
    @old_left <= @keyring.keys.size
      and @new_left <= list.keys.size
      and every at in @old_left..@keyring.keys.size {
        list.keys.get(@keyring.keys.key_at(at)) == @keyring.keys.value_at(at)
      }
  }

pub fn Roster.new(take keyring: Keyring, marks: FileMarks) -> Roster {
  claim identical(result.keyring, keyring) and not result.is_changing()

  Roster { whole: proof_only(keyring), keyring, marks: ShardedMarks.of(marks) }
}

pub fn Roster.is_changing(self) -> Bool { @next is not none }

pub fn Roster.begin_change(edit self, take list: Keyring) {
  require not @is_changing()
  claim identical(@next, list)
    and identical(@keyring, old @keyring)
    and identical(@whole, old @whole)
  claim never allocates

  @old_left = @keyring.keys.size
  @new_left = list.keys.size
  @next = list
}

// What the server has to do about a step. Every `shut_out` comes before any `resume`, so a table
// that has room for each list has room throughout.
pub type Step =
  | nothing
  | shut_out(DeviceId, Fingerprint)  // This key is no longer accepted.
  | resume(DeviceId, Mark)           // This keypad is about to be let in, and was heard before.
  | finished(Changes, Keyring?)      // This is what's left of the old list, which is slow to free.

// Returns none unless the list is changing.
pub fn Roster.step(edit self) -> Step? {
  claim (result is none) == (old @next is none)

  // Scans would be lost while a long list was copied or freed.
  claim never allocates
  claim never frees

  // Once it's finished, the new list is in force, whole.
  claim if result is some(:finished(_, _)) {
    identical(old @next, @keyring) and @next is none
  } else {
    identical(@next, old @next) and identical(@whole, old @whole)
  }

  // No key is let in before then, and none stops being accepted without a `shut_out`.
  claim every id, key in old @keyring.keys {
    @keyring.keys.get(id)
      == if result is some(:shut_out(gone, _)) and gone == id { none } else { key }
  }

  claim result is some(:finished(_, _))
    or every id, _ in @keyring.keys { (old @keyring).keys.has(id) }

  // A keypad whose id and key are the same is neither shut out nor resumed.
  claim if result is some(:shut_out(id, keypad)) {
    (old @keyring).keys.get(id) is some(key)
      and keypad == state.fingerprint(id, key)
      and @next is some(list)
      and list.keys.get(id) != key
  }

  claim if result is some(:resume(id, mark)) {
    not @keyring.keys.has(id)
      and @next is some(list)
      and list.keys.get(id) is some(key)
      and @marks.get(state.fingerprint(id, key)) == mark
  }

  list = try @next
  if @old_left > 0 {
    // This goes backward, since a removal fills its gap from the end.
    @old_left -= 1
    id = @keyring.keys.key_at(@old_left)
    if list.keys.get(id) == @keyring.keys.get(id) { return :nothing }
    key = @keyring.remove(id) else panic("each old id has one step")
    if list.keys.has(id) { @changes.changed += 1 } else { @changes.removed += 1 }
    return :shut_out(id, state.fingerprint(id, key))
  }

  if @new_left > 0 {
    @new_left -= 1
    id = list.keys.key_at(@new_left)
    if @keyring.keys.has(id) { return :nothing }
    return :resume(id, @marks.get(state.fingerprint(id, list.keys[id])) else return :nothing)
  }

  @changes.added = list.keys.size - @keyring.keys.size - @changes.changed
  if edit @next is some(incoming) { swap(edit @keyring, edit incoming) }
  @whole = proof_only(@keyring)
  :finished(replace(edit @changes, Changes {}), @next.take())
}

// Call this with the mark of a keypad that's been shut out, in case its key comes back.
pub fn Roster.remember(edit self, keypad: Fingerprint, mark: Mark) {
  claim identical(self, Roster { ..old self, marks: @marks }) and @marks.get(keypad) == mark

  @marks.put(keypad, mark)
}
