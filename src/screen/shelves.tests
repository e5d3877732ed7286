import /src/setups { game_with, pass_hours }

fn picture(played: Game) -> Text {
  var frame = Frame((width, height))
  draw(edit frame, played, shows_gas: false)
  frame.text()
}

test "each container is named, and each piece is tagged in its own slot" {
  text = picture(game_with([(0, 5), (15, 50), (23, 100)], []))
  lines = text.lines().map(line => line.trim_end())
  expect lines[0] == "▀".repeat(50)
  expect lines[3] == " Pea05   ·     ·     ·      ·     ·     ·     ·"
  expect lines[4] == "╘═══ Sunny tray 24° ════╛╘═══ Shady tray 20° ════╛"
  expect lines[8] == "│  ·     ·     ·  ││  ·     ·     ·  ││  ·   Pea50│"
  expect lines[9] == "╰─ Clay bowl 20° ─╯╰─ Blue bowl 20° ─╯└ Small bag ┘"
  expect lines[13] == "│  ·     ·     ·     ·  │║  ·     ·     ·    rot ║"
}

test "flies are drawn on their fruit" {
  var played = game_with([(0, 90)], [])
  expect picture(played).count("*") == 0
  _ = pass_hours(edit played, 72)
  expect picture(played).count("*") == 4
}

test "the overlay shows each slot's own gas" {
  var played = game_with([(14, 80)], [])
  _ = pass_hours(edit played, 12)
  gas = played.stall.air.gas[14]
  expect gas / 100 == 9

  // 9 ppm adds 9 / (9 + 20) to a peach's pace.
  var frame = Frame((width, height))
  draw(edit frame, played, shows_gas: true)
  expect frame.text().lines()[8] == "│  0     0     0  ││  0     0     0  ││≈×1.3   9  │"
  tinted = frame.runs()[8].filter(run => run.style.background == palette.color(haze.tint(gas)))
  expect tinted.map(run => run.text).join("") == "≈×1.3   9  "
}
