import ./game { Game }
import ./news
import ./setups { game_with, pass_hours }
import ./play/helpers { Player, fit_shady_tray, inspected, page_rows }

test "the arrows and hjkl move the cursor, which wraps" {
  var player = Player(game_with([], []))
  _ = player.press("\x1b[C\x1b[Bl")
  expect player.app.cursor == 10
  _ = player.press("kkhhh")
  expect player.app.cursor == 23
}

test "digits buy into the cursor's container until it's full" {
  var player = Player(game_with([], []))
  screen = player.press("jh156")
  expect player.kind_at(15) == :banana and player.kind_at(14) == :kiwi
  expect screen.contains("$35") and screen.contains("There's no room in the small bag.")
  expect player.press("j4444j4444hh4").contains("You can't afford that.")
}

test "Enter picks a piece up and puts it down, and Esc puts it back" {
  var player = Player(game_with([(0, 10)], []))
  expect player.press("\r").contains("put down")
  _ = player.press("j\r\rl\x1b")
  expect player.kind_at(0) is none and player.kind_at(8) == :peach and player.app.picked is none
  expect player.press("\r").contains("There's no fruit there.")
}

test "c composts the piece in hand, and not the one under it" {
  var player = Player(game_with([(0, 85), (1, 10)], []))
  expect player.press("\rlc").contains("Composted a spotted peach.")
  expect player.press("c").contains("Composted a green peach.")
  expect player.press("c").contains("There's no fruit there.")
}

test "a small terminal gets an explanation" {
  var player = Player(game_with([], []))
  player.session.resize((79, 24))
  expect player.press("1").contains("needs 80 columns") and player.kind_at(0) is none
}

test "the inspector shows a piece's present and its future" {
  var player = Player(game_with([(0, 15)], [(2, 1)]))
  screen = player.press("")
  expect screen.contains("Peach 15, green · 24° · gas 0 ppm · on display")
  expect screen.contains("Mon 20° 33   Tue 20° 52✓  Wed 20° sold")
  expect player.press("kh").contains("Empty · 7° · gas 0 ppm · out of sight")
}

test "a morning is ticked only if the order is due on it" {
  var player = Player(game_with([(20, 45)], [(2, 1)]))
  expect player.press("kllll").contains("Mon 20° 46   Tue 20° 47✓  Wed 20° 49   ")
}

test "the screen shows today's weather, and each coming morning's" {
  var player = Player(game_with([], [], weather: [14, 32, 17, 25]))
  _ = player.press("6")
  green = player.app.game.stall.shelves[0]?.points() else panic("the lemon is missing")
  screen = player.press("n")
  expect screen.contains("Monday morning, 32°.") and screen.contains("Sunny tray 36°")
  expect screen.contains("Lemon {green + 4}, green · 36°")
  expect screen.contains("Tue 17° {green + 24}   Wed 25° {green + 30}   Thu 20° {green + 43}")
}

test "Space runs the clock, and it stops before the morning's customers are served" {
  var player = Player(game_with([(20, 50)], [(1, 2)]))
  expect player.wait(5).contains("Sunday 8:00")
  _ = player.press(" ")
  expect player.wait(3).contains("Sunday 11:00")
  _ = player.press(" ")
  expect player.wait(3).contains("Sunday 11:00")
  _ = player.press(" ")
  screen = player.wait(50)
  expect screen.contains("Monday 8:00") and screen.contains("Waiting for you to open: Ida.")
}

test "Space leaves the guide with the clock paused, and then runs it by the hour until morning" {
  var player = Player(Game(7))
  player.app.open_guide()
  _ = player.press(" ")
  screen = player.wait(3)
  expect screen.contains("Sunday 8:00") and screen.contains("Space run")
  _ = player.press(" ")
  for hour in 9..=23 {
    expect player.wait(1).lines()[0].contains("Sunday {hour}:00")
  }

  for _ in 0..8 { expect player.wait(1).lines()[0].contains("Sunday night") }
  for _ in 0..3 { expect player.wait(1).lines()[0].contains("Monday 8:00") }
}

test "time never passes with a piece in hand" {
  var player = Player(game_with([(0, 50)], []))
  _ = player.press(" \r")
  expect player.wait(3).contains("Sunday 8:00")
  _ = player.press(each(" ", "n"))
  expect player.app.picked is none
}

test "g shows who gives off gas, and who is hurried by it" {
  var player = Player(Game(1))
  expect player.press("g").contains("~×1.0 ≋×1.0 ~×1.0  ×1.0")
  screen = player.press("n")
  expect screen.contains("Gas in ppm") and not screen.contains(" ×1.0")
  expect not player.press("g").contains("×")
}

test "the overlay drops the tenths once a piece ripens ten times as fast" {
  var player = Player(Game(7))
  expect player.press("jj5111gnnn").lines()[14].starts_with("│ ×9.4 ")
  expect player.press("n").lines()[14].starts_with("│ ×10  ≋×2.0 ≋×2.0 ≋×2.0│")
}

test "the inspector shows the gas at the cursor" {
  var played = game_with([(14, 80)], [])
  _ = pass_hours(edit played, 12)
  var player = Player(played)
  expect player.press("").contains("gas 0 ppm") and player.press("jh").contains("gas 9 ppm")
}

test "a piece that spreads flies, but has no whole one, shows eggs" {
  var player = Player(Game(7))
  screen = player.press(each("", "g") + "nnj")
  expect screen.lines()[0].contains("11 flies")
  expect inspected(screen).starts_with("Apple 52") and inspected(screen).ends_with(" · eggs")
  expect screen.count("()") == 1 and screen.lines()[8].cut_text("││").0.contains("()")

  banana = inspected(player.press("kllll"))
  expect banana.starts_with("Banana 40") and banana.ends_with("on display")
  avocado = inspected(player.press("ll"))
  expect avocado.starts_with("Avocado 43") and avocado.ends_with(" · 1 fly")
  expect [8, 4].map(slot => player.app.game.stall.shelves[slot]?.swarm) == [79, 38]
}

test "the prices on the screen are what the till gains and loses" {
  var player = Player(game_with([(4, 50), (5, 50)], [(0, 2)]))
  expect player.press("").contains("Avocado $4") and player.app.game.stall.cash == 34
  expect player.press("4").contains("sunny tray. -$4") and player.app.game.stall.cash == 30
  expect player.press("n").contains("✓ $14") and player.app.game.stall.cash == 44

  // Last week's orders make room for this week's.
  expect not player.press("nnnnnn\r").contains("✓ $14")
}

test "a passer-by is announced until they've come, and their sale is reported" {
  var player = Player(Game(1))
  kinds = player.app.game.season.passers_by[..3].map(passer => passer.customer.wish.kind.name)
  _ = player.press(" ")
  var screen = player.wait(3)
  expect screen.contains("Passers-by today, 40-80:") and screen.contains(kinds.join(", "))
  screen = player.wait(1)
  expect screen.contains(kinds[1..].join(", ")) and not screen.contains(kinds.join(", "))
  expect news.about(:passing_sale(:kiwi)).text == "A passer-by bought 1 kiwi. +$6"
}

test "the news tells of each morning, and of flies and rot, and the books of what was lost" {
  var player = Player(Game(7))
  expect player.press("").contains("Sunday morning, 23°. This week's orders are in.")
  expect player.press("nn").lines()[18..22].map(line => line.trim()) == [
    "Monday morning, 24°. No orders are due today.",
    "Flies have ruined one banana in the shady tray.",
    "One banana has rotted in the shady tray.",
    "Tuesday morning, 22°. Waiting for you to open: Priya.",
  ]
  expect page_rows(player.press("lllllcb")).has("Tue  Banana 100, rotten and full of flies")
}

test "the latest news is shown however much has happened" {
  var player = Player(game_with([], []))
  for _ in 0..600 { player.app.compost() }
  expect player.press("6").contains("Bought a green lemon")
}

test "opening the books or the guide pauses the day" {
  var player = Player(game_with([], []))
  _ = player.press(each(" bb", " ??"))
  expect player.wait(3).contains("Sunday 8:00")
}

test "? opens the guide, which fits the screen" {
  var player = Player(Game(1))
  screen = player.press("?")
  expect screen.contains("80 spotted")
    and screen.contains("Eggs     () means")
    and screen.contains("Fittings A container takes one")
    and screen.contains("Slips    u takes back")
    and screen.contains("u undo")
    and screen.contains("f fittings")
    and screen.contains("Press Enter")
    and not screen.contains("…")
  expect player.press(each("\r", "?", "\x1b")).contains("Sunday 8:00")
}

test "no keys break the game or overflow the screen" (seed: Int, choices: [u8; 40]) {
  var player = Player(Game(seed))
  _ = player.press("")
  for turn, choice in choices {
    events = player.session.active_events()
    player.session.send_event(events[choice % events.size])

    // Left to chance, the days would hardly pass.
    expect not player.press(if turn % 4 == 3 { "n" } else { "" }).contains("…")
    if player.session.has_quit() { return }
  }
}

test "the longest description of a piece fits the screen" {
  var player = Player(game_with([], []))
  screen = player.press("jh14" + "nnnnnnn\r" + "nn")
  expect screen.contains("Avocado 100, rotten") and screen.contains("30 flies, ruined")
}

test "the keys under the stall all fit, whatever is going on" {
  var player = Player(game_with([(0, 10)], []))
  (keys, enter, space) =
    each(("", "pick up", "run"), (" ", "pick up", "stop"), ("\r", "put down", "run"))
  expect player.press(keys).lines()[23].trim_end()
    == "Enter {enter} c compost u undo Space {space} f fittings g gas b books ? help q quit"
}

test "u takes back a purchase, and the books and the wholesaler forget it" {
  var player = Player(Game(7))
  expect player.press("44").contains("Avo04 Avo11") and player.cash() == 19
  screen = player.press("u")
  expect screen.contains("Avo04   ·  ") and player.cash() == 23 and player.app.cursor == 1
  expect screen.count("Bought a green avocado") == 2
  expect screen.contains("Took back buying the avocado for the sunny tray. +$4")
  books = player.press("b")
  expect books.contains("Avocado             0       2       0       0       2")
  expect books.contains("Spent on fruit    $17")
  expect player.press("b4").contains("Avo04 Avo11")
}

test "a piece that's back from the compost ripens its neighbors as it would have" {
  var player = Player(Game(7))
  expect player.press("lllllcu").contains("Took back composting the banana from the shady tray.")
  expect player.press("n").contains("Ban23 Ban96 Avo25 Kiw15")
  expect player.press("b").contains("Sent to compost: 0")
}

test "a piece comes back from the compost with its flies" {
  var player = Player(Game(7))
  expect player.press("nn").lines()[0].contains(" 11 flies")
  expect player.press("lllllc").lines()[0].contains(" 1 fly")
  screen = player.press("u")
  expect screen.lines()[0].contains(" 11 flies")
  expect inspected(screen).starts_with("Banana 100, rotten")
  expect inspected(screen).ends_with(" 10 flies, ruined")
}

test "a piece that was composted from the hand comes back to its slot" {
  var player = Player(Game(7))
  _ = player.press("j\rlcu")
  expect player.kind_at(8) == :apple and player.app.picked is none
}

test "u takes back a fitting's sale, and then its purchase" {
  var player = Player(Game(7))
  _ = player.press(fit_shady_tray + "2fs")
  expect player.cash() == 19
  var screen = player.press("u")
  expect screen.contains(" Lamp ") and screen.contains("Shady tray 29°") and player.cash() == 11
  expect screen.contains("Took back selling the heat lamp from the shady tray. -$8")
  screen = player.press("u")
  expect screen.contains("Shady tray 23°") and player.cash() == 27
  expect screen.contains("Took back buying the heat lamp for the shady tray. +$16")
  expect player.press("b").contains("Fittings bought or sold: 0")
}

test "a fitting that was sold while it was off comes back off" {
  var player = Player(Game(7))
  screen = player.press(fit_shady_tray + "4nnfsu")
  expect screen.contains(" Ice off ") and screen.contains("Shady tray 22°") and player.cash() == 1
}

test "each u goes back one more change, as far as the opening stock" {
  var player = Player(Game(7))
  expect player.press("3").contains("Pea04")
  _ = player.press("\rj\rcu")
  expect player.kind_at(0) == :apple and player.kind_at(8) == :peach
  expect player.press("u").contains("Took back the move from the sunny tray to the clay bowl.")
  expect player.kind_at(0) == :peach and player.kind_at(8) == :apple
  expect not player.press("u").contains("Pea04") and player.cash() == 27
  screen = player.press("u")
  expect screen.contains("There's nothing to take back.") and player.cash() == 27
  expect screen.contains("Ban08 Ban80 Avo10 Kiw06") and screen.contains("App35")
}

test "u takes back a move to an empty slot" {
  var player = Player(Game(7))
  expect player.press("j\rl\ru").contains("Took back the move within the clay bowl.")
  expect player.kind_at(8) == :apple and player.kind_at(9) is none
}

test "u passes over what isn't a change, and leaves the cursor and the overlay" {
  var player = Player(Game(7))
  expect player.press("3\r\rlcbbgu").contains("Gas in ppm")
  expect player.kind_at(0) is none and player.cash() == 27 and player.app.cursor == 1
}

test "u does nothing on another page, and only puts back a piece in hand" {
  var player = Player(Game(7))
  at_stall = player.press("3")
  for key in ["b", "?", "f", "q"] {
    page = player.press(key)
    expect player.press("u") == page and player.press("\x1b") == at_stall
  }

  expect player.press("\r").contains("put down")
  expect player.press("u") == at_stall and player.cash() == 24
  expect not player.press("u").contains("Pea04") and player.cash() == 27
}

test "once the season has ended, u does nothing" {
  var player = Player(game_with([], [(0, 1), (0, 1), (0, 1), (0, 1)]))
  ended = player.press("6n")
  lines = player.app.lines
  expect player.press("u") == ended and player.press("\ru") == ended and player.app.lines == lines
}

test "a change is final once an hour has passed, so u never makes fruit less ripe" {
  var player = Player(Game(7))
  _ = player.press(each("3", "jc", "llllllc", "j\rk\r", "jf2", "jf4fs") + each(" ", "n"))
  _ = player.wait(1)
  before = player.app.game.stall
  expect player.press("u").contains("There's nothing to take back.")
  expect player.app.game.stall == before
}

test "u works until the hour has passed, and leaves the clock running" {
  var player = Player(Game(7))
  _ = player.press(each("3 u", " 3 u", "3   u"))
  expect player.wait(2).contains("Sunday 10:00") and player.cash() == 27
}

test "composting pauses the clock, so u can reach it, and it stays paused until it's started" {
  var player = Player(Game(7))
  _ = player.press("llllll c")
  var screen = player.wait(9)
  expect screen.contains("Sunday 8:00") and screen.contains("Space run")
  expect player.kind_at(6) is none
  _ = player.press("u")
  screen = player.wait(9)
  expect screen.contains("Sunday 8:00") and screen.contains("Space run")
  expect player.kind_at(6) == :avocado
  _ = player.press(each(" ", "n"))
  expect player.wait(24).contains("Monday 8:00")
}

test "buying pauses the clock too" {
  var player = Player(Game(7))
  _ = player.press(" 3")
  expect player.wait(9).contains("Sunday 8:00") and player.cash() == 24
  _ = player.press("u")
  expect player.wait(9).contains("Sunday 8:00")
  expect player.kind_at(0) is none and player.cash() == 27
}

test "a refused purchase, or c on an empty slot, leaves the clock running" {
  (keys, reason) = each(
    (" c", "There's no fruit there."),
    ("llll 3", "There's no room in the shady tray."),
    ("f4 4", "You can't afford that."),
  )
  var player = Player(Game(7))
  expect player.press(keys).contains(reason)
  expect player.wait(24).contains("Monday 8:00")
}
