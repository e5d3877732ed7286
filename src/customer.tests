// Where someone who wants a peach from 40 to 60 would reach.
fn choice(pieces: [(Slot, Kind, Points)]) -> Slot? {
  var shelves: Shelves = [none; slot_count]
  for id, (slot, kind, points) in pieces { shelves[slot] = Piece(id, kind, points) }
  Wish { kind: :peach, target: 50, tolerance: 10 }.closest(shelves)
}

test "the closest piece wins, whether it's over or under" {
  expect choice([(0, :peach, 42), (5, :peach, 53), (9, :peach, 59)]) == 5
  expect choice([(0, :peach, 55), (13, :peach, 48)]) == 13
}

test "a tie goes to the first piece" { expect choice([(2, :peach, 53), (6, :peach, 47)]) == 2 }

test "both ends of the range are acceptable, and nothing beyond them" {
  expect choice([(0, :peach, each(40, 60))]) == 0
  expect choice([(0, :peach, 39), (1, :peach, 61), (2, :apple, 50)]) is none
  expect choice([]) is none
}

test "a perfect piece in a bag or the cooler isn't seen" {
  expect choice([(0, :peach, 41), (each(14, 16, 20), :peach, 50)]) == 0
}

test "nobody takes rotten fruit, however ripe they like it" {
  wish = Wish { kind: :banana, target: 95, tolerance: 10 }
  expect wish.accepts(Piece(0, :banana, 99)) and not wish.accepts(Piece(0, :banana, 100))
}

test "a third fly puts a customer off" {
  wish = Wish { kind: :banana, target: 50, tolerance: 10 }
  expect wish.accepts(Piece(0, :banana, 50).with_flies(299))
  expect not wish.accepts(Piece(0, :banana, 50).with_flies(300))
}
