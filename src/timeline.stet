// Keeps some of a table's slots in order of when something last happened to each. It's a doubly
// linked list, so no call takes longer as the table grows.

type Node {
  time: MonotonicTime? = none,  // none while the slot isn't on the list
  previous: Size? = none,
  next: Size? = none,
  rank: ProofOnly<Rank> = proof_only(Rank { value: 0 }),
}

// Ranks rise along the list, even where times are equal.
spec data Rank { value: Int }

pub type Timeline { nodes: List<Node>, first: Size? = none, last: Size? = none }
  claim if @first is some(slot) { is_listed(@nodes, slot) and @nodes[slot].previous is none }
  claim if @last is some(slot) { is_listed(@nodes, slot) and @nodes[slot].next is none }
  claim every slot in 0..@nodes.size {
    if is_listed(@nodes, slot) { is_linked(@nodes, slot, @first, @last) }
  }
  claim every a in 0..@nodes.size {
    every b in 0..@nodes.size {
      if a != b and is_listed(@nodes, a) and is_listed(@nodes, b) { are_in_order(@nodes, a, b) }
    }
  }

pub fn Timeline.new(slot_count: Size) -> Timeline {
  claim result.slot_count() == slot_count
  claim every slot in 0..slot_count { result.time_of(slot) is none }

  Timeline { nodes: List.filled(slot_count, Node {}) }
}

pub fn Timeline.slot_count(self) -> Size { @nodes.size }

pub fn Timeline.time_of(self, slot: Size) -> MonotonicTime? { @nodes.get(slot)?.time }

// Returns the slot with the earliest time, and that time. A tie goes to the one that was put first.
pub fn Timeline.earliest(self) -> (Size, MonotonicTime)? {
  claim if result is some((slot, time)) { slot < @slot_count() and @time_of(slot) == time }
  claim every other in 0..@slot_count() {
    if @time_of(other) is some(other_time) { result is some((_, time)) and time <= other_time }
  }

  slot = try @first
  (slot, try @nodes[slot].time)
}

// Gives the slot this time, in place of any that it had. No slot may have a later one.
pub fn Timeline.put(edit self, slot: Size, now: MonotonicTime) {
  require slot < @slot_count()
  claim @time_of(slot) == now and has_same_others(self, old self, slot)

  @remove(slot)
  if @last is some(last) {
    if @nodes[last].time is some(latest) and now < latest { panic("time went backwards") }
    @nodes[last].next = slot
    @nodes[slot].rank = proof_only(Rank { value: @nodes[last].rank.value + 1 })
  } else {
    @first = slot
  }

  @nodes[slot] = Node { ..@nodes[slot], time: now, previous: @last, next: none }
  @last = slot
}

pub fn Timeline.remove(edit self, slot: Size) {
  require slot < @slot_count()
  claim @time_of(slot) is none and has_same_others(self, old self, slot)

  node = replace(edit @nodes[slot], Node {})
  if node.time is none { return }
  if node.previous is some(previous) {
    @nodes[previous].next = node.next
  } else {
    @first = node.next
  }

  if node.next is some(next) {
    @nodes[next].previous = node.previous
  } else {
    @last = node.previous
  }
}

// Gives one slot's time, and its place in the order, to another that has none.
pub fn Timeline.move(edit self, from: Size, to: Size) {
  require from < @slot_count() and to < @slot_count() and @time_of(to) is none
  claim @slot_count() == (old self).slot_count()
  claim @time_of(to) == (old self).time_of(from) and @time_of(from) is none
  claim every other in 0..@slot_count() {
    other == from or other == to or @time_of(other) == (old self).time_of(other)
  }

  if @nodes[from].time is none { return }
  node = replace(edit @nodes[from], Node {})
  if node.previous is some(previous) { @nodes[previous].next = to } else { @first = to }
  if node.next is some(next) { @nodes[next].previous = to } else { @last = to }
  @nodes[to] = node
}

pub spec fn has_same_others(now: Timeline, before: Timeline, slot: Size) -> Bool {
  now.slot_count() == before.slot_count() and every other in 0..now.slot_count() {
    other == slot or now.time_of(other) == before.time_of(other)
  }
}

spec fn is_listed(nodes: [Node], slot: Int) -> Bool {
  0 <= slot < nodes.size and nodes[slot].time is not none
}

spec fn rank_of(nodes: [Node], slot: Int) -> Int { nodes.get(slot)?.rank.value else 0 }

// The slot's neighbors link back to it, and it ranks between the two ends.
spec fn is_linked(nodes: [Node], slot: Int, first: Size?, last: Size?) -> Bool {
  node = nodes.get(slot) else return false
  rank = rank_of(nodes, slot)
  first is some(head)
    and last is some(tail)
    and rank_of(nodes, head) <= rank <= rank_of(nodes, tail)
    and match node.previous {
      some(previous) => is_listed(nodes, previous) and nodes[previous].next == slot
      none => head == slot
    }
    and match node.next {
      some(next) =>
        is_listed(nodes, next) and nodes[next].previous == slot and rank < rank_of(nodes, next)
      none => tail == slot
    }
}

// If `b` ranks after `a`, it's no earlier, and the link from `a` doesn't skip it.
spec fn are_in_order(nodes: [Node], a: Int, b: Int) -> Bool {
  if rank_of(nodes, a) > rank_of(nodes, b) { return true }
  rank_of(nodes, a) < rank_of(nodes, b)
    and nodes.get(a)?.time is some(earlier)
    and nodes.get(b)?.time is some(later)
    and earlier <= later
    and nodes[a].next is some(next)
    and rank_of(nodes, next) <= rank_of(nodes, b)
}
