type SmallId = u32 where it < 8

// With so few buckets, most ids share one.
test "an index agrees with a Map" (key: HashKey, toggled: List<SmallId>) {
  var index = IdIndex.new(key, 2), model = Map<DeviceId, Size>()
  for slot, id in toggled {
    if model.swap_remove(id) is none {
      model[id] = slot
      index.add(id, slot)
    } else {
      index.remove(id)
    }

    for other in 0..8 { expect index.find(u32(other)) == model.get(u32(other)) }
  }
}

fn fullest_bucket(key: HashKey, ids: [DeviceId]) -> Int {
  var index = IdIndex.new(key, 256)
  for slot, id in ids { index.add(id, slot) }
  index.buckets.map(bucket => bucket.size).max() else panic("there are buckets")
}

test "ids that follow a pattern are spread out" {
  stride = each(1, 256, 1 << 16, 1 << 24)
  expect fullest_bucket([7; 16], List.filled_by(256, i => u32(i * stride))) <= 8
}

test "ids that were chosen to clump under one key don't under another" {
  var guess: HashKey = [7; 16]
  guess[each(0, 15)] = 8
  guessed = IdIndex.new(guess, 256)
  forged = List.filled_by(50_000, i => u32(i)).filter(id => guessed.bucket_of(id) == 0)

  expect fullest_bucket(guess, forged) > 150
  expect fullest_bucket([7; 16], forged) <= 8
}
