// Quitting, in windows of any size.
import /src/game { Game }
import /src/setups { game_with }
import ./helpers { Player }

table Window | size: (Int, Int) | fits_question: Bool {
  full       | (80, 24)         | true
  narrow     | (79, 24)         | true
  low        | (80, 2)          | true
  tiny       | (1, 1)           | false
  empty      | (0, 0)           | false
}

table Stroke | keys: Str {
  nothing    | ""
  q          | "q"
  y          | "y"
  n          | "n"
  escape     | "\x1b"
  books      | "b"
  guide      | "?"
  fittings   | "f"
  space      | " "
}

test "q asks first, and stops the clock while it does" {
  var player = Player(Game(1))
  _ = player.press(" q")
  expect player.wait(3).contains("Pack up the stall?")
  expect player.press("n").contains("Sunday 8:00") and not player.session.has_quit()
  _ = player.press("qy")
  expect player.session.has_quit()
}

test "q asks first in a small terminal, and the question outlasts a resize" {
  var player = Player(Game(7))
  _ = player.press("n")
  player.session.resize((79, 24))
  expect player.press("q").contains("Pack up the stall?") and not player.session.has_quit()
  expect player.press("n").contains("needs 80 columns")
  player.session.resize((80, 24))
  screen = player.press("")
  expect screen.contains("Monday 8:00") and screen.contains("$27") and screen.contains("outlook")

  player.session.resize((79, 24))
  _ = player.press("q")
  player.session.resize((80, 24))
  expect player.press("").contains("Pack up the stall?") and not player.session.has_quit()
  _ = player.press("y")
  expect player.session.has_quit()
}

test "in any window, only y after q ends an unfinished season" (steps: [(Window, Stroke); 12]) {
  var player = Player(game_with([], [])), is_asked = false
  for (window, stroke) in steps {
    hour = player.app.game.hour
    player.session.resize(window.size)
    _ = player.press(stroke.keys)
    expect player.session.has_quit() == (is_asked and stroke == :y)
    if player.session.has_quit() { return }

    screen = player.wait(1)
    if is_asked or stroke == :q { expect player.app.game.hour == hour }
    is_asked = stroke == :q or is_asked and stroke is not :n | :escape
    if window.fits_question { expect screen.contains("Pack up the stall?") == is_asked }
  }
}

test "in any window, q quits at once when the season has ended" {
  var player = Player(game_with([], [(0, 1), (0, 1), (0, 1), (0, 1)]))
  _ = player.press("n")
  player.session.resize(each(Window.all).size)
  _ = player.press("q")
  expect player.session.has_quit()
}
