// Taking changes back with u.
import /src/game { Game }
import /src/setups { game_with }
import ./helpers { Player, fit_shady_tray, inspected }

test "u takes back a purchase, and the books and the wholesaler forget it" {
  var player = Player(Game(7))
  expect player.press("44").contains("Avo04 Avo11") and player.cash() == 19
  screen = player.press("u")
  expect screen.contains("Avo04   ·  ") and player.cash() == 23 and player.app.cursor == 1
  expect screen.count("Bought a green avocado") == 2
  expect screen.contains("Took back buying the avocado for the sunny tray. +$4")
  books = player.press("b")
  expect books.contains("Avocado             0       2       0       0       2")
  expect books.contains("Spent on fruit    $17")
  expect player.press("b4").contains("Avo04 Avo11")
}

test "a piece that's back from the compost ripens its neighbors as it would have" {
  var player = Player(Game(7))
  expect player.press("lllllcu").contains("Took back composting the banana from the shady tray.")
  expect player.press("n").contains("Ban23 Ban96 Avo25 Kiw15")
  expect player.press("b").contains("Sent to compost: 0")
}

test "a piece comes back from the compost with its flies" {
  var player = Player(Game(7))
  expect player.press("nn").lines()[0].contains(" 11 flies")
  expect player.press("lllllc").lines()[0].contains(" 1 fly")
  screen = player.press("u")
  expect screen.lines()[0].contains(" 11 flies")
  expect inspected(screen).starts_with("Banana 100, rotten")
  expect inspected(screen).ends_with(" 10 flies, ruined")
}

test "a piece that was composted from the hand comes back to its slot" {
  var player = Player(Game(7))
  _ = player.press("j\rlcu")
  expect player.kind_at(8) == :apple and player.app.picked is none
}

test "u takes back a fitting's sale, and then its purchase" {
  var player = Player(Game(7))
  _ = player.press(fit_shady_tray + "2fs")
  expect player.cash() == 19
  var screen = player.press("u")
  expect screen.contains(" Lamp ") and screen.contains("Shady tray 29°") and player.cash() == 11
  expect screen.contains("Took back selling the heat lamp from the shady tray. -$8")
  screen = player.press("u")
  expect screen.contains("Shady tray 23°") and player.cash() == 27
  expect screen.contains("Took back buying the heat lamp for the shady tray. +$16")
  expect player.press("b").contains("Fittings bought or sold: 0")
}

test "a fitting that was sold while it was off comes back off" {
  var player = Player(Game(7))
  screen = player.press(fit_shady_tray + "4nnfsu")
  expect screen.contains(" Ice off ") and screen.contains("Shady tray 22°") and player.cash() == 1
}

test "each u goes back one more change, as far as the opening stock" {
  var player = Player(Game(7))
  expect player.press("3").contains("Pea04")
  _ = player.press("\rj\rcu")
  expect player.kind_at(0) == :apple and player.kind_at(8) == :peach
  expect player.press("u").contains("Took back the move from the sunny tray to the clay bowl.")
  expect player.kind_at(0) == :peach and player.kind_at(8) == :apple
  expect not player.press("u").contains("Pea04") and player.cash() == 27
  screen = player.press("u")
  expect screen.contains("There's nothing to take back.") and player.cash() == 27
  expect screen.contains("Ban08 Ban80 Avo10 Kiw06") and screen.contains("App35")
}

test "u takes back a move to an empty slot" {
  var player = Player(Game(7))
  expect player.press("j\rl\ru").contains("Took back the move within the clay bowl.")
  expect player.kind_at(8) == :apple and player.kind_at(9) is none
}

test "u passes over what isn't a change, and leaves the cursor and the overlay" {
  var player = Player(Game(7))
  expect player.press("3\r\rlcbbgu").contains("Gas in ppm")
  expect player.kind_at(0) is none and player.cash() == 27 and player.app.cursor == 1
}

test "u does nothing on another page, and only puts back a piece in hand" {
  var player = Player(Game(7))
  at_stall = player.press("3")
  for key in ["b", "?", "f", "q"] {
    page = player.press(key)
    expect player.press("u") == page and player.press("\x1b") == at_stall
  }

  expect player.press("\r").contains("put down")
  expect player.press("u") == at_stall and player.cash() == 24
  expect not player.press("u").contains("Pea04") and player.cash() == 27
}

test "once the season has ended, u does nothing" {
  var player = Player(game_with([], [(0, 1), (0, 1), (0, 1), (0, 1)]))
  ended = player.press("6n")
  lines = player.app.lines
  expect player.press("u") == ended and player.press("\ru") == ended and player.app.lines == lines
}

test "a change is final once an hour has passed, so u never makes fruit less ripe" {
  var player = Player(Game(7))
  _ = player.press(each("3", "jc", "llllllc", "j\rk\r", "jf2", "jf4fs") + each(" ", "n"))
  _ = player.wait(1)
  before = player.app.game.stall
  expect player.press("u").contains("There's nothing to take back.")
  expect player.app.game.stall == before
}

test "u works until the hour has passed, and leaves the clock running" {
  var player = Player(Game(7))
  _ = player.press(each("3 u", " 3 u", "3   u"))
  expect player.wait(2).contains("Sunday 10:00") and player.cash() == 27
}
