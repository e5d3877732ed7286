// The weekly books, and the verdict at the end of a season.
import /src/calendar { Day }
import /src/fruit { Points }
import /src/game { Game }
import /src/layout { Slot }
import /src/setups { game_with, morning_of, pass_hours, small_game, wanting }
import ./helpers { Player, page_rows }

test "the books open after Saturday, and list sales, disappointments and compost" {
  var player = Player(game_with([(0, 85), (4, 50)], [(0, 2)]))
  expect player.press("cb").contains("Week 1 so far")
  screen = player.press("bnnnnnnn")
  expect screen.contains("Peach               0       2       1       1       0")
  expect screen.contains("Profit             $1")
  expect screen.contains("Sun  Ida wanted 2 peaches for a picnic, and found only 1.")
  expect screen.contains("Sun  Peach 85, spotted")
  expect screen.contains("Sun  Peach 50, ripe        Ida           $7")
  expect player.press("lll").contains("Week 2 so far")
  expect player.press("\r").contains("Week 2/4  Sunday 8:00")
}

test "each figure in the books is under its own heading, on its own week's page" {
  peaches: List<(Slot, Points)> = [(0, 85), (4, 50), (20, 45), (21, 45), (22, 5), (23, 5)]
  var played = game_with(peaches, [(0, 2), (7, 3), (8, 1)])
  _ = played.compost(0)
  played.buy(:kiwi, 14)
  played = morning_of(played, 7)

  // In the second week, no two of the peaches' figures are the same.
  played.swap(20, 4)
  played.swap(21, 5)
  _ = pass_hours(edit played, 25)
  _ = played.compost(22)
  for slot in 8..13 { played.buy(:peach, slot) }

  var player = Player(played)
  expect page_rows(player.press("b")) == [
    "Week 2 so far     had  bought    sold compost    left  Money",
    "Banana              0       0       0       0       0  Fruit takings     $14",
    "Apple               0       0       0       0       0  Spent on fruit    $15",
    "Peach               4       5       2       1       6  Fittings bought    $0",
    "Avocado             0       0       0       0       0  Fittings sold      $0",
    "Kiwi                1       0       0       0       1  Upkeep             $0",
    "Lemon               0       0       0       0       0  Loss               $1",
    "Disappointments: 2",
    "Sun  Ida wanted 3 peaches for a picnic, and found only 2. +$14",
    "Mon  Ida wanted 1 peach for a picnic, and left with nothing.",
    "Sent to compost: 1",
    "Mon  Peach 16, green",
    "Fittings bought or sold: 0",
    "Sales: 2",
    "Sun  Peach 55, ripe        Ida           $7",
    "Sun  Peach 55, ripe        Ida           $7",
  ]

  expect page_rows(player.press("h")) == [
    "Week 1            had  bought    sold compost    left  Money",
    "Banana              0       0       0       0       0  Fruit takings      $7",
    "Apple               0       0       0       0       0  Spent on fruit    $21",
    "Peach               0       6       1       1       4  Fittings bought    $0",
    "Avocado             0       0       0       0       0  Fittings sold      $0",
    "Kiwi                0       1       0       0       1  Upkeep             $0",
    "Lemon               0       0       0       0       0  Loss              $14",
    "Disappointments: 1",
    "Sun  Ida wanted 2 peaches for a picnic, and found only 1. +$7",
    "Sent to compost: 1",
    "Sun  Peach 85, spotted",
    "Fittings bought or sold: 0",
    "Sales: 1",
    "Sun  Peach 50, ripe        Ida           $7",
  ]
}

test "the books list each fitting bought or sold, and give that money apart from fruit" {
  var played = Game(7)
  played.buy_fitting(:heat_lamp, :shady_tray)
  played = morning_of(played, 1)
  _ = played.sell_fitting(:shady_tray)

  var player = Player(played)
  expect page_rows(player.press("b")) == [
    "Week 1 so far     had  bought    sold compost    left  Money",
    "Banana              0       2       0       0       2  Fruit takings      $0",
    "Apple               0       1       0       0       1  Spent on fruit    $13",
    "Peach               0       0       0       0       0  Fittings bought   $16",
    "Avocado             0       1       0       0       1  Fittings sold      $8",
    "Kiwi                0       1       0       0       1  Upkeep             $1",
    "Lemon               0       0       0       0       0  Loss              $22",
    "Disappointments: 0",
    "Sent to compost: 0",
    "Fittings bought or sold: 2",
    "Sun  Heat lamp bought      Shady tray    $16",
    "Mon  Heat lamp sold        Shady tray    $8",
    "Sales: 0",
  ]
}

test "long books scroll to their last line, and back" {
  var player = Player(game_with([], []))
  expect not player.press("6c".repeat(30) + "b").contains("Sales: 0")
  expect player.press(each("j", "\x1b[B").repeat(30)).contains("Sales: 0")
  expect player.press(each("k", "\x1b[A").repeat(30)).contains("Disappointments: 0")
}

test "either ending gives a verdict, and nothing can be done afterward" {
  var shut = Player(game_with([], [(0, 1), (0, 1), (0, 1), (0, 1)]))
  expect shut.press("n\r1 n").contains("given up on you: 0 of 4 orders filled, $40 in the till.")

  var finished = Player(game_with([(4, 50)], [(0, 1)]))
  screen = finished.press("nnnnnnn\r".repeat(4) + "1 n")
  expect screen.contains("Season over: 1 of 1 orders filled, $44 in the till. Still a bit green!")
}

test "a season's rank goes by how many of its 36 orders were filled" {
  (filled, rank): (Int, Str) = each(
    (23, "Still a bit green!"),
    (24, "Coming along nicely!"),
    (29, "Coming along nicely!"),
    (30, "Pick of the bunch!"),
    (35, "Pick of the bunch!"),
    (36, "Top banana!"),
  )

  // Two orders a day want a new lemon. The misses are spread out, so that goodwill lasts.
  orders = List.filled_by(36, turn => (Day(turn / 2), wanting(:lemon, 1, target: 10)))
  var player = Player(small_game(:lemon, [], orders))
  for day in 0..28 {
    lemons = if day < 18 { (day + 1) * filled / 18 - day * filled / 18 } else { 0 }
    _ = player.press("6".repeat(lemons) + "n\x1b")
  }

  expect page_rows(player.press(""))[0]
    == "Season over: {filled} of 36 orders filled, ${40 + 4 * filled} in the till. {rank}"
}
