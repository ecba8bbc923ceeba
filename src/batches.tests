// A small grid gives many passes that are parallel to a slot, or that go through its end.
type Step = Int where 0 <= it <= 12
type Place = (Step, Step)

fn on_grid(place: Place) -> Spot { Spot { x: place.0 * 1_000_000, y: place.1 * 1_000_000 } }

test "the search finds what looking at every slot finds" (
  ends: List<(Place, Place, Step)>,
  from: Place,
  to: Place,
) {
  (reach, leeway) = (Size(each(0, 700_000, 3_100_000)), Leeway { margin: 7100, drift: 3000 })
  slots = ends.map(((a, b, drift)) => {
    Slot { side: Side { from: on_grid(a), to: on_grid(b) }, drift: drift * 2100 }
  })

  pass = Pass { from: on_grid(from), to: on_grid(to), steps: 1_000_000_000 }
  expected = shapes.merged(
    slots.filter_map(slot => shapes.part_near(pass, slot.side, reach, max(7100, 3000 + slot.drift)))
  )
  found = shapes.merged(Batch(slots).parts_near(pass, reach, leeway))

  // Floats put a part's ends at the nearest step, where the exact check may find it clear.
  expect found.size == expected.size
  for i, part in found {
    expect 0 <= part.from - expected[i].from <= 1 and 0 <= expected[i].to - part.to <= 1
  }
}

test "a move that's near a thousand slots is settled by a few" {
  sides = List.filled_by(1000, i => Side { from: Spot { x: i, y: 0 }, to: Spot { x: i + 1, y: 0 } })
  pass = Pass { from: Spot { x: 400, y: 50 }, to: Spot { x: 600, y: 50 }, steps: 200 }
  batch = Batch(sides.map(side => Slot { side, drift: 0 }))
  expect batch.parts_near(pass, 1000, Leeway { margin: 10, drift: 0 }) == [pass.whole()]
}
