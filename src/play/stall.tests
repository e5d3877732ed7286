// What the stall's screen shows of the fruit, the weather, the gas and the news.
import /src/game { Game }
import /src/news
import /src/setups { game_with, pass_hours }
import ./helpers { Player, inspected, page_rows }

test "the inspector shows a piece's present and its future" {
  var player = Player(game_with([(0, 15)], [(2, 1)]))
  screen = player.press("")
  expect screen.contains("Peach 15, green · 24° · gas 0 ppm · on display")
  expect screen.contains("Mon 20° 33   Tue 20° 52✓  Wed 20° sold")
  expect player.press("kh").contains("Empty · 7° · gas 0 ppm · out of sight")
}

test "a morning's forecast is ticked only if an order that the piece suits is due on it" {
  var player = Player(game_with([(20, 45)], [(2, 1)]))
  expect player.press("kllll").contains("Mon 20° 46   Tue 20° 47✓  Wed 20° 49   ")
}

test "the screen shows today's weather, and each coming morning's" {
  var player = Player(game_with([], [], weather: [14, 32, 17, 25]))
  _ = player.press("6")
  green = player.app.game.stall.shelves[0]?.points() else panic("the lemon is missing")
  screen = player.press("n")
  expect screen.contains("Monday morning, 32°.") and screen.contains("Sunny tray 36°")
  expect screen.contains("Lemon {green + 4}, green · 36°")
  expect screen.contains("Tue 17° {green + 24}   Wed 25° {green + 30}   Thu 20° {green + 43}")
}

test "the longest description of a piece fits the screen" {
  var player = Player(game_with([], []))
  screen = player.press("jh14" + "nnnnnnn\r" + "nn")
  expect screen.contains("Avocado 100, rotten") and screen.contains("30 flies, ruined")
}

test "a piece that spreads flies, but has no whole one, shows eggs" {
  var player = Player(Game(7))
  screen = player.press(each("", "g") + "nnj")
  expect screen.lines()[0].contains("11 flies")
  expect inspected(screen).starts_with("Apple 52") and inspected(screen).ends_with(" · eggs")
  expect screen.count("()") == 1 and screen.lines()[8].cut_text("││").0.contains("()")

  banana = inspected(player.press("kllll"))
  expect banana.starts_with("Banana 40") and banana.ends_with("on display")
  avocado = inspected(player.press("ll"))
  expect avocado.starts_with("Avocado 43") and avocado.ends_with(" · 1 fly")
  expect [8, 4].map(slot => player.app.game.stall.shelves[slot]?.swarm) == [79, 38]
}

test "g shows who gives off gas, and who is hurried by it" {
  var player = Player(Game(1))
  expect player.press("g").contains("~×1.0 ≋×1.0 ~×1.0  ×1.0")
  screen = player.press("n")
  expect screen.contains("Gas in ppm") and not screen.contains(" ×1.0")
  expect not player.press("g").contains("×")
}

test "the overlay drops the tenths once a piece ripens ten times as fast" {
  var player = Player(Game(7))
  expect player.press("jj5111gnnn").lines()[14].starts_with("│ ×9.4 ")
  expect player.press("n").lines()[14].starts_with("│ ×10  ≋×2.0 ≋×2.0 ≋×2.0│")
}

test "the inspector shows the gas at the cursor" {
  var played = game_with([(14, 80)], [])
  _ = pass_hours(edit played, 12)
  var player = Player(played)
  expect player.press("").contains("gas 0 ppm") and player.press("jh").contains("gas 9 ppm")
}

test "the prices on the screen are what the till gains and loses" {
  var player = Player(game_with([(4, 50), (5, 50)], [(0, 2)]))
  expect player.press("").contains("Avocado $4") and player.app.game.stall.cash == 34
  expect player.press("4").contains("sunny tray. -$4") and player.app.game.stall.cash == 30
  expect player.press("n").contains("✓ $14") and player.app.game.stall.cash == 44

  // Last week's orders make room for this week's.
  expect not player.press("nnnnnn\r").contains("✓ $14")
}

test "a passer-by is announced until they've come, and their sale is reported" {
  var player = Player(Game(1))
  kinds = player.app.game.season.passers_by[..3].map(passer => passer.customer.wish.kind.name)
  _ = player.press(" ")
  var screen = player.wait(3)
  expect screen.contains("Passers-by today, 40-80:") and screen.contains(kinds.join(", "))
  screen = player.wait(1)
  expect screen.contains(kinds[1..].join(", ")) and not screen.contains(kinds.join(", "))
  expect news.about(:passing_sale(:kiwi)).text == "A passer-by bought 1 kiwi. +$6"
}

test "the news tells of each morning, and of flies and rot, and the books of what was lost" {
  var player = Player(Game(7))
  expect player.press("").contains("Sunday morning, 23°. This week's orders are in.")
  expect player.press("nn").lines()[18..22].map(line => line.trim()) == [
    "Monday morning, 24°. No orders are due today.",
    "Flies have ruined one banana in the shady tray.",
    "One banana has rotted in the shady tray.",
    "Tuesday morning, 22°. Waiting for you to open: Priya.",
  ]
  expect page_rows(player.press("lllllcb")).has("Tue  Banana 100, rotten and full of flies")
}

test "the latest news is shown however much has happened" {
  var player = Player(game_with([], []))
  for _ in 0..600 { player.app.compost() }
  expect player.press("6").contains("Bought a green lemon")
}
