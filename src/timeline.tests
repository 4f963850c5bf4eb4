type Slot = Int where 0 <= it < 4
type Step = put(Slot) | remove(Slot) | move(Slot, Slot) | tick

test "a timeline agrees with a plain list" (steps: List<Step>) {
  var timeline = Timeline.new(4), model = List<(Size, MonotonicTime)>(), now = Clock.monotonic()
  for step in steps {
    match step {
      :put(slot) => {
        timeline.put(slot, now)
        model.retain(listed => listed.0 != slot)
        model.push((slot, now))
      }
      :remove(slot) => {
        timeline.remove(slot)
        model.retain(listed => listed.0 != slot)
      }
      :move(from, to) => {
        timeline.remove(to)
        timeline.move(from, to)
        model.retain(listed => listed.0 != to)
        for edit listed in model {
          if listed.0 == from { listed.0 = to }
        }
      }
      :tick => now += 1s
    }

    expect timeline.earliest() == model.first()
  }

  for listed in model {
    expect timeline.earliest() == listed
    timeline.remove(listed.0)
  }

  expect timeline.earliest() is none
}
