// A hash table from device ids to their slots. Senders choose the ids, so the hash has a secret
// key, without which nobody can pick ids that share a bucket.
import siphash
import ./wire { DeviceId }

pub type HashKey = [u8; 16]

type Placed { id: DeviceId, slot: Size }

pub type IdIndex { key: HashKey, buckets: List<List<Placed>> }
  claim @buckets.size > 0
  // No id is in a bucket twice.
  claim every bucket in @buckets {
    every j in 0..bucket.size {
      every i in 0..j { bucket[i].id != bucket[j].id }
    }
  }

pub fn IdIndex.new(key: HashKey, bucket_count: Size) -> IdIndex {
  require bucket_count > 0
  claim every id: DeviceId { result.find(id) is none }

  IdIndex { key, buckets: List.filled(bucket_count, List<Placed>()) }
}

fn IdIndex.bucket_of(self, id: DeviceId) -> Size {
  Int(siphash.siphash(@key, id.be_bytes()) % u64(@buckets.size))
}

pub fn IdIndex.find(self, id: DeviceId) -> Size? {
  @buckets[@bucket_of(id)].first_where(placed => placed.id == id)?.slot
}

pub fn IdIndex.add(edit self, id: DeviceId, slot: Size) {
  proved require @find(id) is none
  claim @find(id) == slot
  claim every other: DeviceId { other == id or @find(other) == (old self).find(other) }

  at = @bucket_of(id)
  @buckets[at].push(Placed { id, slot })
}

pub fn IdIndex.remove(edit self, id: DeviceId) {
  claim @find(id) is none
  claim every other: DeviceId { other == id or @find(other) == (old self).find(other) }

  edit bucket = @buckets[@bucket_of(id)]
  if bucket.find_where(placed => placed.id == id) is some(at) { _ = bucket.swap_remove(at) }
}
