// The fittings page, and what each fitting does at the stall.
import /src/fitting { Fitting }
import /src/game { Game }
import /src/layout { Container }
import /src/setups { fitted_out, game_with }
import ./helpers { Player, fit_shady_tray, inspected, page_rows }

test "f pauses the clock, and shows the till, what's fitted and what's on offer" {
  var player = Player(fitted_out(game_with([], []), [(:shady_tray, :ice_bed)], cash: 1))
  _ = player.press("n " + fit_shady_tray)
  expect page_rows(player.wait(3)) == [
    "Fittings for the shady tray · $1 in the till",
    "Ice bed fitted, and off today. It sells for $12.",
    "1 Gas filter  $10   no upkeep         fits any container",
    "Half of the gas escapes each hour, in place of the usual leak.",
    "2 Heat lamp   $16   upkeep $1 a day   fits any but the cooler",
    "It's 6° warmer.",
    "3 Fly trap    $20   no upkeep         fits any container",
    "No piece here gets flies or gives any. From 80 up, it breeds its own.",
    "4 Ice bed     $24   upkeep $2 a day   fits a tray or a bowl",
    "It's 10° colder, but never below 7°.",
    "Upkeep starts tomorrow. What the till can't pay for is off for the day.",
  ]

  _ = player.press("\x1b")
  screen = player.wait(3)
  expect screen.contains("Monday 8:00") and screen.contains("outlook")
}

test "the fittings page says that a fitting is on, and what it sells for" {
  var player = Player(Game(7))
  expect page_rows(player.press("f1f"))[..2] == [
    "Fittings for the sunny tray · $17 in the till",
    "Gas filter fitted, and on. It sells for $5.",
  ]
}

test "a refused fitting leaves its page open, with the reason" {
  (keys, reason) = each(
    ("jhf2", "That doesn't fit the cooler."),
    ("hf4", "That doesn't fit the small bag."),
    ("lllfs", "There's nothing to sell in the blue bowl."),
    ("f3", "There's already a fitting in the clay bowl."),
    ("lllf3", "You can't afford that."),
  )
  var player = Player(Game(7))
  expect player.press("jfs").contains("There's nothing to sell in the clay bowl.")
  _ = player.press("1")
  before = copy player.app.game.stall
  screen = player.press(keys)
  expect screen.contains("Fittings for") and screen.contains(reason)
  expect player.app.game.stall == before and player.cash() == 17
  expect not player.press("\x1b").contains(reason) and not player.press("f").contains(reason)
}

test "a piece stays in hand while a fitting is bought, or isn't" {
  var player = Player(game_with([(0, 10)], []))
  expect player.press("\rjf" + each("1", "\x1b")).contains("put down")
  expect player.app.game.stall.purchases.size == 1
}

test "a filter slows the opening chain reaction" {
  var bare = Player(Game(7)), player = Player(Game(7))
  expect bare.press("n").contains("Ban23 Ban96 Avo25 Kiw15")
  expect player.press(fit_shady_tray + "1").contains("Gas filter bought for the shady tray. -$10")
  expect player.press("n").contains("Ban21 Ban94 Avo20 Kiw10") and player.cash() == 17
}

test "a lamp warms its tray until it's sold" {
  var player = Player(Game(7))
  var screen = player.press(fit_shady_tray + "2")
  expect screen.contains("Shady tray 29°")
    and inspected(screen).contains("29°")
    and player.cash() == 11
  screen = player.press("n")
  expect screen.contains("Shady tray 30°") and screen.contains("Ban34  rot  Avo39 Kiw25")
  expect player.cash() == 10
  screen = player.press("fs")
  expect screen.contains("Shady tray 24°") and player.cash() == 18
  expect screen.contains("Heat lamp sold from the shady tray. +$8")
}

test "a trap keeps a rotten banana's flies to itself, so its neighbors still sell" {
  var player = Player(Game(7))
  screen = player.press(fit_shady_tray + "3nn")
  expect screen.lines()[0].contains(" 10 flies") and not screen.contains("()")
  expect player.app.game.stall.shelves[5]?.flies() == 10
  _ = player.press("n")
  expect player.app.game.stall.sales.map(sale => (sale.piece.kind, sale.piece.points(), sale.buyer))
    == [(:banana, 42, "A passer-by"), (:avocado, 46, "A passer-by")]
  expect player.cash() == 18
}

test "an ice bed chills its tray until the till runs short, as was forecast" {
  var player = Player(Game(7))
  screen = player.press(fit_shady_tray + "4")
  expect screen.contains("Shady tray 13°") and player.cash() == 3
  expect screen.contains("Mon 24° 12   Tue 22° 16   Wed 24° 31")
  expect player.press("n").contains("Shady tray 14°") and player.cash() == 1
  tuesday = player.press("n")
  expect tuesday.contains("Ice bed off in the shady tray: the till couldn't pay today's $2.")
  expect tuesday.contains("Shady tray 22°") and player.cash() == 1
  expect inspected(player.press("n")).starts_with("Banana 31,")
}

test "the news names every fitting that went off, even with the gas overlay open" {
  var fittings = Container.all[..6].map(container => (container, Fitting.heat_lamp))
  var player = Player(fitted_out(game_with([], []), fittings, cash: 5))
  expect player.press("gn")
    .contains("Heat lamp off in the big bag: the till couldn't pay today's $1.")
  expect player.press("n")
    .contains("Heat lamps off: sunny tray, shady tray, clay bowl, blue bowl, small bag, big bag")

  fittings[1].1 = :ice_bed
  player = Player(fitted_out(game_with([], []), fittings, cash: 2))
  screen = player.press("gn")
  expect screen.contains("Monday morning") and screen.contains("Ice bed off in the shady tray")
  expect screen.contains("Heat lamps off: blue bowl, small bag, big bag")
}

test "once the season has ended, f does nothing, and fittings stay unsold" {
  var player = Player(game_with([], []))
  ended = player.press("f1" + "nnnnnnn\r".repeat(4))
  expect ended.contains("Season over: 0 of 0 orders filled, $30 in the till.")
  expect player.press("fs") == ended
}
