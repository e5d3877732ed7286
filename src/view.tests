import ./game { Game }
import ./news
import ./setups { game_with, pass_hours }
import ./play/helpers { Player, inspected, page_rows }

test "the arrows and hjkl move the cursor, which wraps" {
  var player = Player(game_with([], []))
  _ = player.press("\x1b[C\x1b[Bl")
  expect player.app.cursor == 10
  _ = player.press("kkhhh")
  expect player.app.cursor == 23
}

test "digits buy into the cursor's container until it's full" {
  var player = Player(game_with([], []))
  screen = player.press("jh156")
  expect player.kind_at(15) == :banana and player.kind_at(14) == :kiwi
  expect screen.contains("$35") and screen.contains("There's no room in the small bag.")
  expect player.press("j4444j4444hh4").contains("You can't afford that.")
}

test "Enter picks a piece up and puts it down, and Esc puts it back" {
  var player = Player(game_with([(0, 10)], []))
  expect player.press("\r").contains("put down")
  _ = player.press("j\r\rl\x1b")
  expect player.kind_at(0) is none and player.kind_at(8) == :peach and player.app.picked is none
  expect player.press("\r").contains("There's no fruit there.")
}

test "c composts the piece in hand, and not the one under it" {
  var player = Player(game_with([(0, 85), (1, 10)], []))
  expect player.press("\rlc").contains("Composted a spotted peach.")
  expect player.press("c").contains("Composted a green peach.")
  expect player.press("c").contains("There's no fruit there.")
}

test "a small terminal gets an explanation" {
  var player = Player(game_with([], []))
  player.session.resize((79, 24))
  expect player.press("1").contains("needs 80 columns") and player.kind_at(0) is none
}

test "the inspector shows a piece's present and its future" {
  var player = Player(game_with([(0, 15)], [(2, 1)]))
  screen = player.press("")
  expect screen.contains("Peach 15, green · 24° · gas 0 ppm · on display")
  expect screen.contains("Mon 20° 33   Tue 20° 52✓  Wed 20° sold")
  expect player.press("kh").contains("Empty · 7° · gas 0 ppm · out of sight")
}

test "a morning is ticked only if the order is due on it" {
  var player = Player(game_with([(20, 45)], [(2, 1)]))
  expect player.press("kllll").contains("Mon 20° 46   Tue 20° 47✓  Wed 20° 49   ")
}

test "the screen shows today's weather, and each coming morning's" {
  var player = Player(game_with([], [], weather: [14, 32, 17, 25]))
  _ = player.press("6")
  green = player.app.game.stall.shelves[0]?.points() else panic("the lemon is missing")
  screen = player.press("n")
  expect screen.contains("Monday morning, 32°.") and screen.contains("Sunny tray 36°")
  expect screen.contains("Lemon {green + 4}, green · 36°")
  expect screen.contains("Tue 17° {green + 24}   Wed 25° {green + 30}   Thu 20° {green + 43}")
}

test "g shows who gives off gas, and who is hurried by it" {
  var player = Player(Game(1))
  expect player.press("g").contains("~×1.0 ≋×1.0 ~×1.0  ×1.0")
  screen = player.press("n")
  expect screen.contains("Gas in ppm") and not screen.contains(" ×1.0")
  expect not player.press("g").contains("×")
}

test "the overlay drops the tenths once a piece ripens ten times as fast" {
  var player = Player(Game(7))
  expect player.press("jj5111gnnn").lines()[14].starts_with("│ ×9.4 ")
  expect player.press("n").lines()[14].starts_with("│ ×10  ≋×2.0 ≋×2.0 ≋×2.0│")
}

test "the inspector shows the gas at the cursor" {
  var played = game_with([(14, 80)], [])
  _ = pass_hours(edit played, 12)
  var player = Player(played)
  expect player.press("").contains("gas 0 ppm") and player.press("jh").contains("gas 9 ppm")
}

test "a piece that spreads flies, but has no whole one, shows eggs" {
  var player = Player(Game(7))
  screen = player.press(each("", "g") + "nnj")
  expect screen.lines()[0].contains("11 flies")
  expect inspected(screen).starts_with("Apple 52") and inspected(screen).ends_with(" · eggs")
  expect screen.count("()") == 1 and screen.lines()[8].cut_text("││").0.contains("()")

  banana = inspected(player.press("kllll"))
  expect banana.starts_with("Banana 40") and banana.ends_with("on display")
  avocado = inspected(player.press("ll"))
  expect avocado.starts_with("Avocado 43") and avocado.ends_with(" · 1 fly")
  expect [8, 4].map(slot => player.app.game.stall.shelves[slot]?.swarm) == [79, 38]
}

test "the prices on the screen are what the till gains and loses" {
  var player = Player(game_with([(4, 50), (5, 50)], [(0, 2)]))
  expect player.press("").contains("Avocado $4") and player.app.game.stall.cash == 34
  expect player.press("4").contains("sunny tray. -$4") and player.app.game.stall.cash == 30
  expect player.press("n").contains("✓ $14") and player.app.game.stall.cash == 44

  // Last week's orders make room for this week's.
  expect not player.press("nnnnnn\r").contains("✓ $14")
}

test "a passer-by is announced until they've come, and their sale is reported" {
  var player = Player(Game(1))
  kinds = player.app.game.season.passers_by[..3].map(passer => passer.customer.wish.kind.name)
  _ = player.press(" ")
  var screen = player.wait(3)
  expect screen.contains("Passers-by today, 40-80:") and screen.contains(kinds.join(", "))
  screen = player.wait(1)
  expect screen.contains(kinds[1..].join(", ")) and not screen.contains(kinds.join(", "))
  expect news.about(:passing_sale(:kiwi)).text == "A passer-by bought 1 kiwi. +$6"
}

test "the news tells of each morning, and of flies and rot, and the books of what was lost" {
  var player = Player(Game(7))
  expect player.press("").contains("Sunday morning, 23°. This week's orders are in.")
  expect player.press("nn").lines()[18..22].map(line => line.trim()) == [
    "Monday morning, 24°. No orders are due today.",
    "Flies have ruined one banana in the shady tray.",
    "One banana has rotted in the shady tray.",
    "Tuesday morning, 22°. Waiting for you to open: Priya.",
  ]
  expect page_rows(player.press("lllllcb")).has("Tue  Banana 100, rotten and full of flies")
}

test "the latest news is shown however much has happened" {
  var player = Player(game_with([], []))
  for _ in 0..600 { player.app.compost() }
  expect player.press("6").contains("Bought a green lemon")
}

test "? opens the guide, which fits the screen" {
  var player = Player(Game(1))
  screen = player.press("?")
  expect screen.contains("80 spotted")
    and screen.contains("Eggs     () means")
    and screen.contains("Fittings A container takes one")
    and screen.contains("Slips    u takes back")
    and screen.contains("u undo")
    and screen.contains("f fittings")
    and screen.contains("Press Enter")
    and not screen.contains("…")
  expect player.press(each("\r", "?", "\x1b")).contains("Sunday 8:00")
}

test "no keys break the game or overflow the screen" (seed: Int, choices: [u8; 40]) {
  var player = Player(Game(seed))
  _ = player.press("")
  for turn, choice in choices {
    events = player.session.active_events()
    player.session.send_event(events[choice % events.size])

    // Left to chance, the days would hardly pass.
    expect not player.press(if turn % 4 == 3 { "n" } else { "" }).contains("…")
    if player.session.has_quit() { return }
  }
}

test "the longest description of a piece fits the screen" {
  var player = Player(game_with([], []))
  screen = player.press("jh14" + "nnnnnnn\r" + "nn")
  expect screen.contains("Avocado 100, rotten") and screen.contains("30 flies, ruined")
}

test "the keys under the stall all fit, whatever is going on" {
  var player = Player(game_with([(0, 10)], []))
  (keys, enter, space) =
    each(("", "pick up", "run"), (" ", "pick up", "stop"), ("\r", "put down", "run"))
  expect player.press(keys).lines()[23].trim_end()
    == "Enter {enter} c compost u undo Space {space} f fittings g gas b books ? help q quit"
}
