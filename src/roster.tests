import ./keypads { fingerprint_of, key_line }

// Makes a list from each keypad's id and the first byte of its key.
fn list_of(keypads: [(DeviceId, u8)]) -> Keyring {
  keyring.parse(keypads.map(((id, first)) => key_line(id, first)).join(""), 9)
}

fn finished(changes: Changes) -> Step { :finished(changes, list_of([(0, 0)])) }

// Returns the steps that call for anything, with the last one's old list left out.
fn Roster.change_to(edit self, keypads: [(DeviceId, u8)]) -> List<Step> {
  @begin_change(list_of(keypads))
  var steps = List<Step>()
  while @step() is some(step) {
    match step {
      :nothing => {}
      :finished(changes, _) => steps.push(finished(changes))
      else => steps.push(step)
    }
  }

  expect @keyring.keys == list_of(keypads).keys
  steps
}

test "the same keypads in another order change nothing" {
  var roster = Roster.new(list_of([(17, 0), (23, 32)]), FileMarks.new())
  expect roster.change_to([(23, 32), (17, 0)]) == [finished(Changes {})]
}

test "keypads that swap their keys have both changed" {
  var roster = Roster.new(list_of([(17, 0), (23, 32)]), FileMarks.new())
  expect roster.change_to([(17, 32), (23, 0)]) == [
    :shut_out(23, fingerprint_of(23, 32)),
    :shut_out(17, fingerprint_of(17, 0)),
    finished(Changes { changed: 2 }),
  ]
}

test "a keypad resumes from its own id and key's latest mark, once the others have made room" {
  saved = Mark { boot: 1, sequence: 9, is_button_held: false }
  later = Mark { ..saved, boot: 2 }
  var marks = FileMarks.new()
  marks.put(fingerprint_of(23, 32), saved)
  var roster = Roster.new(list_of([(17, 0)]), marks)
  expect roster.change_to([(23, 32)]) == [
    :shut_out(17, fingerprint_of(17, 0)),
    :resume(23, saved),
    finished(Changes { added: 1, removed: 1 }),
  ]

  roster.remember(fingerprint_of(23, 32), later)
  expect roster.change_to([(23, 64), (31, 32)])
    == [:shut_out(23, fingerprint_of(23, 32)), finished(Changes { added: 1, changed: 1 })]
  expect roster.change_to([(23, 32), (31, 0)]).has(:resume(23, later))
}

type Listing = unlisted | first_key | second_key

// Keypad 9 is always there, since a list can't be empty.
fn keypads_of(listings: [Listing]) -> List<(DeviceId, u8)> {
  var keypads: List<(DeviceId, u8)> = [(9, 99)]
  for id, listing in listings {
    if listing != :unlisted { keypads.push((u32(id), u8(id * 3 + Int(listing)))) }
  }

  keypads
}

test "the counts and the steps agree with a plain comparison" (lists: List<[Listing; 4]>) {
  var before = [Listing.unlisted; 4]
  var roster = Roster.new(list_of(keypads_of(before)), FileMarks.new())
  for after in lists {
    var changes = Changes {}, leaving = List<DeviceId>()
    for id in 0..4 {
      if before[id] == after[id] { continue }
      if before[id] == :unlisted {
        changes.added += 1
      } else {
        leaving.push(u32(id))
        if after[id] == :unlisted { changes.removed += 1 } else { changes.changed += 1 }
      }
    }

    steps = roster.change_to(keypads_of(after))
    expect steps.last() == finished(changes)
    expect steps.filter_map(step => if step is :shut_out(id, _) { id } else { none }).sorted()
      == leaving
    before = after
  }
}
