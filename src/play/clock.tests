// What runs the clock, and what pauses it.
import /src/game { Game }
import /src/setups { game_with }
import ./helpers { Player }

test "Space runs the clock, and it stops before the morning's customers are served" {
  var player = Player(game_with([(20, 50)], [(1, 2)]))
  expect player.wait(5).contains("Sunday 8:00")
  _ = player.press(" ")
  expect player.wait(3).contains("Sunday 11:00")
  _ = player.press(" ")
  expect player.wait(3).contains("Sunday 11:00")
  _ = player.press(" ")
  screen = player.wait(50)
  expect screen.contains("Monday 8:00") and screen.contains("Waiting for you to open: Ida.")
}

test "Space leaves the guide with the clock paused, and then runs it by the hour until morning" {
  var player = Player(Game(7))
  player.app.open_guide()
  _ = player.press(" ")
  screen = player.wait(3)
  expect screen.contains("Sunday 8:00") and screen.contains("Space run")
  _ = player.press(" ")
  for hour in 9..=23 {
    expect player.wait(1).lines()[0].contains("Sunday {hour}:00")
  }

  for _ in 0..8 { expect player.wait(1).lines()[0].contains("Sunday night") }
  for _ in 0..3 { expect player.wait(1).lines()[0].contains("Monday 8:00") }
}

test "time never passes with a piece in hand" {
  var player = Player(game_with([(0, 50)], []))
  _ = player.press(" \r")
  expect player.wait(3).contains("Sunday 8:00")
  _ = player.press(each(" ", "n"))
  expect player.app.picked is none
}

test "opening the books or the guide pauses the day" {
  var player = Player(game_with([], []))
  _ = player.press(each(" bb", " ??"))
  expect player.wait(3).contains("Sunday 8:00")
}

test "composting pauses the clock, so u can reach it, and it stays paused until it's started" {
  var player = Player(Game(7))
  _ = player.press("llllll c")
  var screen = player.wait(9)
  expect screen.contains("Sunday 8:00") and screen.contains("Space run")
  expect player.kind_at(6) is none
  _ = player.press("u")
  screen = player.wait(9)
  expect screen.contains("Sunday 8:00") and screen.contains("Space run")
  expect player.kind_at(6) == :avocado
  _ = player.press(each(" ", "n"))
  expect player.wait(24).contains("Monday 8:00")
}

test "buying pauses the clock, and it stays paused after u" {
  var player = Player(Game(7))
  _ = player.press(" 3")
  expect player.wait(9).contains("Sunday 8:00") and player.cash() == 24
  _ = player.press("u")
  expect player.wait(9).contains("Sunday 8:00")
  expect player.kind_at(0) is none and player.cash() == 27
}

test "a refused purchase, or c on an empty slot, leaves the clock running" {
  (keys, reason) = each(
    (" c", "There's no fruit there."),
    ("llll 3", "There's no room in the shady tray."),
    ("f4 4", "You can't afford that."),
  )
  var player = Player(Game(7))
  expect player.press(keys).contains(reason)
  expect player.wait(24).contains("Monday 8:00")
}
