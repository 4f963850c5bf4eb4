// A hash table from device ids to their slots. Senders choose the ids, so the hash has a secret
// key, without which nobody can pick ids that share a bucket.
import siphash
import ./wire { DeviceId }

pub type HashKey = [u8; 16]

type Placed { id: DeviceId, slot: Size }

pub type IdIndex { key: HashKey, buckets: List<List<Placed>> }
  claim every method { @key == old @key and @buckets.size == old @buckets.size }
  claim @buckets.size > 0
  // Each id is in the bucket that its hash picks, under the whole key.
  claim every at, bucket in @buckets {
    every placed in bucket { hash_of(@key, placed.id) % @buckets.size == at }
  }
  // No id is in a bucket twice.
  claim every bucket in @buckets {
    every j in 0..bucket.size {
      every i in 0..j { bucket[i].id != bucket[j].id }
    }
  }

pub fn IdIndex.new(key: HashKey, bucket_count: Size) -> IdIndex {
  require bucket_count > 0
  claim result.is_keyed_by(key) and result.bucket_count() == bucket_count
  claim every id: DeviceId { result.find(id) is none }

  IdIndex { key, buckets: List.filled(bucket_count, List<Placed>()) }
}

spec fn hash_of(key: HashKey, id: DeviceId) -> Int { siphash.siphash(key, id.be_bytes()) }

pub spec fn IdIndex.is_keyed_by(self, key: HashKey) -> Bool { @key == key }

pub spec fn IdIndex.bucket_count(self) -> Int { @buckets.size }

fn IdIndex.bucket_of(self, id: DeviceId) -> Size {
  Int(siphash.siphash(@key, id.be_bytes()) % u64(@buckets.size))
}

pub fn IdIndex.find(self, id: DeviceId) -> Size? {
  @buckets[@bucket_of(id)].first_where(placed => placed.id == id)?.slot
}

pub fn IdIndex.add(edit self, id: DeviceId, slot: Size) {
  proved require @find(id) is none
  claim @find(id) == slot
  claim every other: DeviceId { other == id or @find(other) == (old self).find(other) }

  at = @bucket_of(id)
  @buckets[at].push(Placed { id, slot })
}

pub fn IdIndex.remove(edit self, id: DeviceId) {
  claim @find(id) is none
  claim every other: DeviceId { other == id or @find(other) == (old self).find(other) }

  edit bucket = @buckets[@bucket_of(id)]
  if bucket.find_where(placed => placed.id == id) is some(at) { _ = bucket.swap_remove(at) }
}
