// The keys that move the cursor and the fruit, the guide, and the screen's size.
import /src/game { Game }
import /src/setups { game_with }
import ./helpers { Player }

test "the arrows and hjkl move the cursor, which wraps" {
  var player = Player(game_with([], []))
  _ = player.press("\x1b[C\x1b[Bl")
  expect player.app.cursor == 10
  _ = player.press("kkhhh")
  expect player.app.cursor == 23
}

test "digits buy into the cursor's container until it's full" {
  var player = Player(game_with([], []))
  screen = player.press("jh156")
  expect player.kind_at(15) == :banana and player.kind_at(14) == :kiwi
  expect screen.contains("$35") and screen.contains("There's no room in the small bag.")
  expect player.press("j4444j4444hh4").contains("You can't afford that.")
}

test "Enter picks a piece up and puts it down, and Esc puts it back" {
  var player = Player(game_with([(0, 10)], []))
  expect player.press("\r").contains("put down")
  _ = player.press("j\r\rl\x1b")
  expect player.kind_at(0) is none and player.kind_at(8) == :peach and player.app.picked is none
  expect player.press("\r").contains("There's no fruit there.")
}

test "c composts the piece in hand, and not the one under it" {
  var player = Player(game_with([(0, 85), (1, 10)], []))
  expect player.press("\rlc").contains("Composted a spotted peach.")
  expect player.press("c").contains("Composted a green peach.")
  expect player.press("c").contains("There's no fruit there.")
}

test "? opens the guide, which fits the screen" {
  var player = Player(Game(1))
  screen = player.press("?")
  expect screen.contains("80 spotted")
    and screen.contains("Eggs     () means")
    and screen.contains("Fittings A container takes one")
    and screen.contains("Slips    u takes back")
    and screen.contains("u undo")
    and screen.contains("f fittings")
    and screen.contains("Press Enter")
    and not screen.contains("…")
  expect player.press(each("\r", "?", "\x1b")).contains("Sunday 8:00")
}

test "the keys under the stall all fit, whatever is going on" {
  var player = Player(game_with([(0, 10)], []))
  (keys, enter, space) =
    each(("", "pick up", "run"), (" ", "pick up", "stop"), ("\r", "put down", "run"))
  expect player.press(keys).lines()[23].trim_end()
    == "Enter {enter} c compost u undo Space {space} f fittings g gas b books ? help q quit"
}

test "a small terminal gets an explanation" {
  var player = Player(game_with([], []))
  player.session.resize((79, 24))
  expect player.press("1").contains("needs 80 columns") and player.kind_at(0) is none
}

test "no keys break the game or overflow the screen" (seed: Int, choices: [u8; 40]) {
  var player = Player(Game(seed))
  _ = player.press("")
  for turn, choice in choices {
    events = player.session.active_events()
    player.session.send_event(events[choice % events.size])

    // Left to chance, the days would hardly pass.
    expect not player.press(if turn % 4 == 3 { "n" } else { "" }).contains("…")
    if player.session.has_quit() { return }
  }
}
