// Hands a new list of keypads to the server, which changes over to it between datagrams.
import tasks
import ./keyring { Keyring }
import ./roster { Changes }

pub type Handover {
  list: Keyring? = none,     // until the server takes it
  changes: Changes? = none,  // once it's in force
}

pub shared port Reloads = Handover { offer, take_list, finish, take_changes }

const finished = tasks.Notify.new()

pub fn Handover.new() -> Handover { Handover {} }

pub fn Handover.offer(edit self, take list: Keyring) { @list = list }

pub fn Handover.take_list(edit self) -> Keyring? { @list.take() }

pub fn Handover.finish(edit self, changes: Changes) {
  @changes = changes
  finished.wake_all()
}

pub fn Handover.take_changes(edit self) -> Changes? { @changes.take() }

// Waits until the server has put the list in force. Returns none if it's canceled first.
pub fn put_in_force(take list: Keyring) -> Changes? {
  Reloads.offer(list)
  if finished.wait_for_item(() => Reloads.take_changes()) is :ok(changes) { changes } else { none }
}
