// The parts per million in each slot, after a day with one steady source.
fn ppm_around(source: Slot) -> List<Int> {
  var air = Air()
  for _ in 0..24 {
    air = air.after_hour(Climate { weather: 20 }, slot => if slot == source { 700 } else { 0 })
  }

  air.gas.map(gas => gas / fruit.per_ppm)
}

test "gas rolls along the whole top shelf, thinning as it goes" {
  shelf = ppm_around(0)[..8].reversed()
  expect shelf.is_sorted() and shelf[0] >= 1
}

test "a bag holds more than a bowl, and a bowl more than a tray" {
  beside = [3, 9, 17, 14].map(source => ppm_around(source)[source + 1])
  expect beside[0] < beside[1] < beside[2] < beside[3]
}

test "gas neither enters nor leaves a bag or the cooler for another container" {
  source = each(0..slot_count)
  for slot, ppm in ppm_around(source) {
    is_open = layout.is_on_display(source) and layout.is_on_display(slot)
    if not is_open {
      expect (ppm > 0) == (container_of(slot) == container_of(source))
    }
  }
}

test "with no source, gas only dwindles, and is gone in a week" (start: Air) {
  var air = start
  for _ in 0..7 * 24 {
    next = air.after_hour(Climate { weather: 20 }, _ => 0)
    expect next.gas.sum() <= air.gas.sum()
    air = next
  }

  expect air == Air()
}

test "mixing is mutual, and no slot gives away more than it has" {
  slot = each(0..slot_count)
  var given = 0
  for other in 0..slot_count {
    expect mixing(slot, other) == mixing(other, slot)
    if other != slot { given += mixing(slot, other) }
  }

  expect given <= 100
}
