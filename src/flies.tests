import ./fruit { Points }

// Whether a lemon gains flies, when the only other piece is a rotten one with three.
fn gains_flies(points: Points, slot: Slot, source: Slot? = none) -> Bool {
  var shelves: Shelves = [none; slot_count]
  shelves[slot] = Piece(0, :lemon, points)
  if source is some(other) { shelves[other] = Piece(1, :lemon, 100).with_flies(300) }
  arrivals(shelves, slot, Climate { weather: 14 }) > 0
}

test "flies breed from 80 up, even in the cooler" {
  slot = each(0..slot_count)
  expect gains_flies(80, slot) and not gains_flies(79, slot)
}

test "they spread from 40 up, within a container or from anywhere to the display" {
  (slot, source) = each((0, 1), (0, 13), (0, 14), (8, 20), (14, 15), (20, 23))
  expect gains_flies(40, slot, source) and not gains_flies(39, slot, source)
}

test "a fly or two spread within their container, and no further" {
  var shelves: Shelves = [none; slot_count]
  shelves[0] = Piece(0, :lemon, 50).with_flies(each(100, 239))
  shelves[1] = Piece(1, :lemon, 50)
  shelves[4] = Piece(2, :lemon, 50)
  expect arrivals(shelves, 1, Climate { weather: 14 }) > 0
    and arrivals(shelves, 4, Climate { weather: 32 }) == 0
}

test "they don't get into a bag or the cooler from outside" {
  (slot, source) = each((14, 13), (16, 15), (19, 20), (20, 0))
  expect not gains_flies(79, slot, source)
}

test "the total counts each piece's whole flies" {
  var shelves: Shelves = [none; slot_count]
  shelves[0] = Piece(0, :lemon, 90).with_flies(250)
  shelves[23] = Piece(1, :lemon, 90).with_flies(399)
  expect total(shelves) == 5
}
