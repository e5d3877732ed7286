fn stall_with(pieces: [(Slot, Kind, Points)]) -> Stall {
  var stall = Stall()
  for (slot, kind, points) in pieces { stall.buy(kind, points, slot, 0) }
  stall
}

fn after_days(days: Int, pieces: [(Slot, Kind, Points)]) -> Stall {
  var stall = stall_with(pieces)
  for _ in 0..days * 24 { stall.pass_hour(Climate { weather: 20 }) }
  stall
}

fn Stall.piece_at(self, slot: Slot) -> Piece { @shelves[slot] else panic("the slot is empty") }

test "buying needs a free slot and the money" {
  var stall = stall_with([(0, :avocado, 5)])
  expect stall.cash == 36
  expect stall.buy(:lemon, 5, 0, 0) fails :slot_taken
  for slot in 1..10 { stall.buy(:avocado, 5, slot, 0) }
  expect stall.cash == 0
  expect stall.buy(:lemon, 5, 10, 0) fails :too_dear
}

test "pieces can be moved, exchanged and composted" {
  var stall = stall_with([(0, :kiwi, 5), (1, :peach, 50)])
  stall.swap(0, 1)
  stall.swap(1, 23)
  expect stall.piece_at(0).kind == :peach
  expect stall.compost(1, 2) fails :slot_empty
  kiwi = stall.compost(23, 2)
  expect kiwi.kind == :kiwi and stall.compost_heap == [Composted { piece: kiwi, day: 2 }]
}

test "a moved piece takes its flies with it, and leaves its gas behind" {
  before = after_days(2, [(14, :banana, 85)])
  expect before.piece_at(14).flies() > 0 and before.air.gas[14] > 0 and before.air.gas[0] == 0

  var after = copy before
  after.swap(14, 0)
  expect after.piece_at(0) == before.piece_at(14) and after.shelves[14] is none
  expect after.air == before.air
}

test "one spotted banana hurries a whole shelf" {
  slot = each(1..8)
  alone = after_days(2, [(slot, :kiwi, 5)])
  hurried = after_days(2, [(slot, :kiwi, 5), (0, :banana, 80)])
  expect hurried.piece_at(slot).points() > alone.piece_at(slot).points()
}

test "a hurried neighbor passes the hurry on" {
  lemons = after_days(3, [(16, :banana, 80), (17, :lemon, 5), (19, :kiwi, 0)])
  chain = after_days(3, [(16, :banana, 80), (17, :banana, 5), (19, :kiwi, 0)])
  unlit = after_days(3, [(17, :banana, 5), (19, :kiwi, 0)])
  expect chain.piece_at(17).gas_output(20) > unlit.piece_at(17).gas_output(20)
  expect chain.piece_at(19).points() > lemons.piece_at(19).points()
}

test "the sun hurries a peach, and the cooler holds it" {
  stall = after_days(2, [(0, :peach, 10), (7, :peach, 10), (20, :peach, 10)])
  expect stall.piece_at(0).points() > stall.piece_at(7).points() + 10
  expect stall.piece_at(20).points() == 12
}

test "a customer takes the best pieces first, and pays for as many as there are" {
  var stall = stall_with([(0, :peach, 41), (1, :peach, 50), (2, :peach, 55), (20, :peach, 50)])
  wish = customer.Wish { kind: :peach, target: 50, tolerance: 10 }
  ida = Customer { name: "Ida", wish, count: 2, price: 7 }
  expect stall.serve(ida, 0) == 2 and stall.cash == 42
  expect stall.serve(ida, 0) == 1 and stall.cash == 49
  expect stall.serve(ida, 0) == 0 and stall.cash == 49
  expect stall.sales.map(sale => sale.piece.points()) == [50, 55, 41]
}

test "flies breed in anything forgotten, wherever it is" {
  slot = each(0, 8, 14, 20)
  expect after_days(14, [(slot, each(Kind.all), 80)]).piece_at(slot).is_flyblown()
}

test "gas and flies come faster on a hot day, except in the cooler" {
  var mild = stall_with([(14, :banana, 80), (20, :banana, 80)]), hot = copy mild
  mild.pass_hour(Climate { weather: 20 })
  hot.pass_hour(Climate { weather: 30 })
  expect hot.air.gas[14] > mild.air.gas[14] and hot.air.gas[20] == mild.air.gas[20]
  expect hot.piece_at(14).swarm > mild.piece_at(14).swarm and hot.piece_at(20) == mild.piece_at(20)
}

test "a stall with nothing overripe has no flies" {
  stall = after_days(3, [(4, :lemon, 50), (16, :apple, 45)])
  expect stall.piece_at(4).swarm == 0 and flies.total(stall.shelves) == 0
}

test "flies reach sweet neighbors first, and spare green or covered fruit" {
  stall = after_days(3, [
    (8, :lemon, 100),
    (9, :lemon, 45),
    (4, :lemon, 45),
    (10, :lemon, 5),
    (14, :lemon, 45),
  ])
  expect stall.piece_at(9).is_flyblown()
  expect 0 < stall.piece_at(4).swarm < stall.piece_at(9).swarm
  expect stall.piece_at(10).swarm == 0 and stall.piece_at(14).swarm == 0
}

test "flies go on multiplying between ripe neighbors once the rotten piece is gone" {
  var stall = after_days(1, [(8, :kiwi, 100), (9, :kiwi, 45), (10, :kiwi, 45)])
  expect stall.piece_at(9).swarm < 40
  for _ in 0..6 { stall.pass_hour(Climate { weather: 20 }) }
  _ = stall.compost(8, 1)

  // That's enough to spread, but too few to show.
  expect 40 <= stall.piece_at(9).swarm < 100
  for _ in 0..4 * 24 { stall.pass_hour(Climate { weather: 20 }) }
  expect stall.piece_at(9).stage() == :ripe and stall.piece_at(9).is_flyblown()
}

test "a kiwi or an avocado does better in a bag with a banana than in the sun with one" {
  kind = each(Kind.kiwi, Kind.avocado)
  stall = after_days(3, [(0, kind, 5), (1, :banana, 5), (14, kind, 5), (15, :banana, 5)])
  expect stall.piece_at(14).ripeness > stall.piece_at(0).ripeness
}
