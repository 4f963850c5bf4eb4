// Logs what the collector discards. Anyone who can send a datagram can cause these lines, so each
// kind has its own limit, and a flood of one can't fill the disk or hide the others.
import logging
import rate_limit { Bucket, BucketLimit }
import ./wire { DeviceId }

const limit = BucketLimit { n: 10, per: 1s, burst: 100 }

pub table Warning | message: LogLine {
  malformed       | "discarded a malformed datagram"
  unlisted        | "discarded a datagram from an unlisted id"
  wrong_seal      | "discarded a datagram with a wrong seal"
  stale           | "discarded a stale or repeated datagram"
  evicted         | "evicted the longest-silent device"
  too_long        | "dropped an entry with too many digits"
  spoiled         | "dropped an entry that was being typed while the collector was held up"
  rebooted        | "a keypad has rebooted"
  cut_by_reboot   | "dropped an entry that was being typed while its keypad rebooted"
  cut_by_reload   | "dropped an entry that was being typed when its keypad was shut out"
  queue_full      | "dropped an entry because too many are waiting to be saved"
  not_saved       | "dropped an entry that couldn't be saved in time"
  save_failed     | "couldn't save the state"
  stopped_unsaved | "couldn't save the state before stopping"
  outbox_full     | "dropped an entry because too many are waiting for the checker"
  too_old         | "dropped entries that couldn't reach the checker in time"
  maybe_missed    | "the checker may have missed entries"
}

type Allowance { bucket: Bucket, skipped: Int = 0 }

pub type Warnings { allowances: Map<Warning, Allowance> = Map() }

pub fn Warnings.new() -> Warnings { Warnings {} }

// `describe` gives the line's fields, and is only called if the line is logged. A line also says
// how many of its kind were skipped since the last.
pub fn Warnings.log(
  edit self,
  warning: Warning,
  now: MonotonicTime,
  describe: fn() -> List<(LogLine, LogLine)>,
) {
  edit allowance = @allowances.get_or_insert(warning, Allowance { bucket: Bucket.full(limit, now) })
  if allowance.bucket.try_take(limit, now) is not :allowed {
    allowance.skipped += 1
    return
  }

  var fields = describe()
  if allowance.skipped > 0 { fields.push(("skipped", "{allowance.skipped}")) }
  allowance.skipped = 0
  logging.warn(warning.message, fields)
}

// Logs a line whose only field is the device.
pub fn Warnings.log_device(edit self, warning: Warning, now: MonotonicTime, device: DeviceId) {
  @log(warning, now, () => [("device", "{device}")])
}
