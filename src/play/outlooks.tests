// The list of orders, and the outlook beside each.
import /src/fruit { Kind }
import /src/game { Game }
import /src/setups { game_with }
import ./helpers { Player, orders_for }

// The outlook of a game's only order, which is for peaches from 40 to 60.
fn outlook_shown(take played: Game) -> Text {
  var player = Player(played)
  [row] = orders_for(:peach, player.press("")) else panic("there isn't just one order")
  row.cut_text("40-60 ").1 else panic("the order has another range")
}

fn Player.sold_to_orders(self, kind: Kind) -> List<u8> {
  @app.game.visits.filter(visit => visit.order.customer.wish.kind == kind).map(visit => visit.sold)
}

// On seed 8976, these keys leave a peach on display that will be 25 on Saturday, and a bagged one
// that will be 42.
const bag_a_peach = "hhhcnj1nnnllll3n\rhhh\rhhh3"

test "the busiest week's twelve orders are all listed, above the passers-by" {
  var player = Player(game_with([], List.filled(12, (6, 1)), passing_days: [0]))
  screen = player.press("")
  expect orders_for(:peach, screen) == List.filled(12, "Sat 1 peach 40-60 buy 1")
  expect screen.contains("Passers-by today")
}

test "an order's outlook follows the fruit as it's moved" {
  var player = Player(game_with([(0, 38)], [(2, 1), (6, 2)]))
  expect player.press("").contains("Tue 1 peach   40-60 too fast")
  screen = player.press("\rkh\r")
  expect screen.contains("Tue 1 peach   40-60 hidden")
  expect screen.contains("Sat 2 peach   40-60 buy 2")
}

// This is the example in README.md.
test "a peach that's bought on Sunday, as its outlook says, fills Tuesday's order" {
  var player = Player(Game(7))
  expect orders_for(:peach, player.press("")).first() == "Tue 1 peach 25-45 buy 1"
  screen = player.press("jlll3")
  expect orders_for(:peach, screen).first() == "Tue 1 peach 25-45 on track"
  expect screen.contains(
    "Mon 24° 21   Tue 22° 42✓  Wed 24° sold Thu 21° sold Fri 20° sold Sat 23° sold"
  )
  expect orders_for(:peach, player.press("nnn")).first() == "Tue 1 peach 25-45 ✓ $7"
  expect player.cash() == 35 and player.app.game.goodwill == 8
}

test "each outlook has the words that README.md gives it" {
  expect outlook_shown(game_with([(4, 25)], [(2, 1)])) == "on track"
  expect outlook_shown(game_with([(4, 5)], [(2, 1)])) == "too slow"
  expect outlook_shown(game_with([(4, 42)], [(1, 1)], passing_days: [0])) == "poached"
  expect outlook_shown(game_with([(4, 30), (5, 100), (6, 100), (7, 100)], [(2, 1)])) == "flies"
}

test "fruit that's held in the cooler has to be put out on the morning" {
  var player = Player(game_with([(20, 50), (21, 50)], [(1, 1), (2, 1), (3, 2)]))
  expect player.press("n").contains("Mon 1 peach   40-60 put out!")
  expect player.press("n").contains("Ida wanted 1 peach for a picnic, and left with nothing.")
  expect player.press("kllll\rj\rn").contains("Ida took 1 peach for a picnic. +$7")
  screen = player.press("kl\rj\rn")
  expect screen.contains("Ida wanted 2 peaches for a picnic, and found only 1. +$7")
  expect screen.contains("✗ 0 of 1") and screen.contains("✓ $7") and screen.contains("♥♥♥♥♥·····")
}

test "on its day, an order says to put out what suits it, even if that won't fill it" {
  expect outlook_shown(game_with([(20, 50)], [(0, 2)])) == "put out!"
  expect outlook_shown(game_with([(20, 50), (4, 10)], [(0, 2)])) == "put out!"
}

test "on its day, an order says short, since it's too late to buy" {
  expect outlook_shown(game_with([(4, 50)], [(0, 3)])) == "2 short"
}

test "an order doesn't say to buy what can't ripen in time, or count on it once it's bought" {
  var player = Player(Game(8))
  var screen = player.press("nnn")
  expect screen.contains("Thu 1 peach   62-82 1 short")
  expect screen.contains("Sat 1 lemon   45-65 1 short")
  expect screen.contains("Fri 1 apple   20-40 buy 1")
  expect screen.contains("Sat 2 lemon   22-42 buy 2")

  screen = player.press("kh6")
  expect screen.contains("Lemon 7, green · 7°")
  expect screen.contains("Sat 1 lemon   45-65 1 short")
  expect screen.contains("Sat 2 lemon   22-42 buy 1")
}

test "an order stops saying to buy in the hour that a new piece becomes too late" {
  var player = Player(Game(8))
  _ = player.press("nn ")
  var screen = player.wait(13)
  expect screen.contains("Tuesday 21:00") and screen.contains("Thu 1 peach   62-82 buy 1")
  screen = player.wait(1)
  expect screen.contains("Tuesday 22:00") and screen.contains("Thu 1 peach   62-82 1 short")
}

test "a lamp anywhere makes it worth buying for an order, until it's sold" {
  var player = Player(Game(8))
  expect player.press("nnn").contains("Sat 1 lemon   45-65 1 short")
  screen = player.press("kf2")
  expect screen.contains("Sat 1 lemon   45-65 buy 1")
  expect screen.contains("Thu 1 peach   62-82 1 short")
  expect player.press("fs").contains("Sat 1 lemon   45-65 1 short")
}

test "an order that will be short still gets advice on the part that can be saved" {
  var player = Player(Game(7))

  // The banana will be 44, but with three flies, unless two of the ruined pieces are composted.
  expect player.press("nnn1n").contains("Fri 2 banana  40-60 flies")
  var tidy = Player(player.app.game)
  expect tidy.press("hhchc").contains("Fri 2 banana  40-60 1 short")

  expect player.press("\rkh\r").contains("Fri 2 banana  40-60 too slow")
  expect player.press("c").contains("Fri 2 banana  40-60 2 short")
}

test "a bagged piece is kept for the order that it suits, and obeying the outlooks fills both" {
  var player = Player(Game(253))
  expect orders_for(:lemon, player.press("jj6klll33nnnnkhhhh"))
    == ["Sat 2 lemon 22-42 buy 2", "Sat 1 lemon 45-65 hidden"]
  expect orders_for(:lemon, player.press("6"))
    == ["Sat 2 lemon 22-42 buy 1", "Sat 1 lemon 45-65 hidden"]
  expect orders_for(:lemon, player.press("6"))
    == ["Sat 2 lemon 22-42 on track", "Sat 1 lemon 45-65 hidden"]
  _ = player.press("nnkh\rk\rn")
  expect player.sold_to_orders(:lemon) == [2, 1]
  expect player.cash() == 51 and player.app.game.goodwill == 4
}

test "a bagged piece is kept for the order that it suits, and not for an earlier day's" {
  var player = Player(Game(each(85, 252, 263)))
  expect orders_for(:lemon, player.press("jj6nnnn"))
    == ["Fri 2 lemon 22-42 buy 2", "Sat 1 lemon 45-65 hidden"]
}

test "a piece isn't called hidden if an earlier customer would take it once it's out" {
  (seed, keys, first, second) = each(
    (8976, bag_a_peach, "25-45", "42-62"),
    (737, "hhhcnhh1nnll3nlll3n\rjhh\r", "42-62", "25-45"),
  )
  var player = Player(Game(seed))
  expect orders_for(:peach, player.press(keys)).last_items(2)
    == ["Sat 1 peach {first} on track", "Sat 1 peach {second} buy 1"]
  expect orders_for(:peach, player.press("n")).last_items(2)
    == ["Sat 1 peach {first} on track", "Sat 1 peach {second} 1 short"]
}

test "a piece is hidden if a tie would leave it for the later customer" {
  var player = Player(Game(8976))
  expect orders_for(:peach, player.press(bag_a_peach + "3"))
    == ["Sat 1 peach 25-45 on track", "Sat 1 peach 42-62 hidden"]
  expect orders_for(:peach, player.press("n"))
    == ["Sat 1 peach 25-45 on track", "Sat 1 peach 42-62 put out!"]
  _ = player.press("ll\rh\rn")
  expect player.sold_to_orders(:peach) == [1, 1]
  expect player.cash() == 49 and player.app.game.goodwill == 7
}

test "an order isn't called hidden if the bagged piece would only draw an earlier customer away" {
  var player = Player(Game(8976))
  screen = player.press(bag_a_peach + "k3n\rjlll\r")
  expect screen.contains("Saturday 8:00")
  peaches =
    player.app.game.stall.shelves.map(held => if held?.kind == :peach { held } else { none })
  expect peaches[..14].filter_map(held => held?.points()) == [42, 25]
  expect peaches[14..16].filter_map(held => held?.points()) == [34]
  expect orders_for(:peach, screen) == ["Sat 1 peach 25-45 on track", "Sat 1 peach 42-62 1 short"]
  expect orders_for(:peach, player.press("\rh\r"))
    == ["Sat 1 peach 25-45 on track", "Sat 1 peach 42-62 on track"]
}

test "a piece that's already alone in the cooler isn't called too fast" {
  var player = Player(Game(51))
  screen = player.press("llllclclclljck1nnn\rjjllll\r")
  expect screen.contains("Thu 22° 59   Fri 22° 60   Sat 23° 61")
  expect orders_for(:banana, screen).last() == "Sat 1 banana 40-60 buy 1"
}

test "short doesn't try sharing the fruit differently" {
  var player = Player(Game(866))
  expect orders_for(:lemon, player.press("hhhchh1njllll6nnn"))
    == ["Sat 1 lemon 22-42 hidden", "Sat 1 lemon 45-65 1 short"]
  expect orders_for(:lemon, player.press("\rkl\r6"))
    == ["Sat 1 lemon 22-42 on track", "Sat 1 lemon 45-65 on track"]
}
