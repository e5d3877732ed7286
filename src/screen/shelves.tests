import /src/fruit { Points }
import /src/setups { fitted_out, game_with, morning_of, pass_hours }

fn picture(played: Game) -> Text {
  var frame = Frame((width, height))
  draw(edit frame, played, shows_gas: false)
  frame.text()
}

test "each container is named, and each piece is tagged in its own slot" {
  text = picture(game_with([(0, 5), (15, 50), (23, 100)], []))
  lines = text.lines().map(line => line.trim_end())
  expect lines[0] == "▀".repeat(50)
  expect lines[3] == " Pea05   ·     ·     ·      ·     ·     ·     ·"
  expect lines[4] == "╘═══ Sunny tray 24° ════╛╘═══ Shady tray 20° ════╛"
  expect lines[8] == "│  ·     ·     ·  ││  ·     ·     ·  ││  ·   Pea50│"
  expect lines[9] == "╰─ Clay bowl 20° ─╯╰─ Blue bowl 20° ─╯└ Small bag ┘"
  expect lines[13] == "│  ·     ·     ·     ·  │║  ·     ·     ·    rot ║"
}

test "flies are drawn on their fruit" {
  played = game_with([(0, 90)], [])
  expect picture(played).count("*") == 0
  expect picture(morning_of(played, 3)).count("*") == 4
}

test "the overlay shows each slot's own gas" {
  var played = game_with([(14, 80)], [])
  _ = pass_hours(edit played, 12)
  gas = played.stall.air.gas[14]
  expect gas / 100 == 9

  // 9 ppm adds 9 / (9 + 20) to a peach's pace.
  var frame = Frame((width, height))
  draw(edit frame, played, shows_gas: true)
  expect frame.text().lines()[8] == "│  0     0     0  ││  0     0     0  ││≈×1.3   9  │"
  tinted = frame.runs()[8].filter(run => run.style.background == palette.color(haze.tint(gas)))
  expect tinted.map(run => run.text).join("") == "≈×1.3   9  "
}

// On Monday, with the sunny tray's lamp the only one paid for, and a peach in every container.
fn fully_fitted() -> Game {
  fittings: List<(Container, Fitting)> = [
    (:sunny_tray, :heat_lamp),
    (:shady_tray, :ice_bed),
    (:clay_bowl, :gas_filter),
    (:blue_bowl, :ice_bed),
    (:small_bag, :heat_lamp),
    (:big_bag, :heat_lamp),
    (:cooler, :fly_trap),
  ]
  peaches = Container.all.map(container => (container.first, Points(5)))
  morning_of(fitted_out(game_with(peaches, []), fittings, cash: 1), 1)
}

test "each container's rim names its fitting and says if it's off, and nothing else is covered" {
  var played = fully_fitted()
  fitted = picture(played)
  lines = fitted.lines()
  expect lines[0].trim_end() == "▀▀▀ Lamp ▀▀▀▀▀▀▀▀▀▀▀▀▀▀▀▀▀▀ Ice off ▀▀▀▀▀▀▀▀▀▀▀▀▀▀"
  expect lines[5] == "   Filter             Ice off         ┌ Lamp off ^┐"
  expect lines[10].trim_end() == "┌ Lamp off ^^^^^^^^^^^^^┐╔══ Trap ═══════════════╗"

  for container in Container.all { _ = played.sell_fitting(container) }
  for row, bare in picture(played).lines() {
    if row % shelf_height != 0 { expect lines[row] == bare.replace("tray 24°", "tray 30°") }
  }
}

test "the cursor and a piece in hand never hide a fitting, nor it them" {
  played = fully_fitted()
  cursor = each(0..layout.slot_count)
  var frame = Frame((width, height))
  draw(edit frame, played, shows_gas: true)
  mark(edit frame, played, true, cursor, "▼", :accent)
  mark(edit frame, played, true, (cursor + 1) % layout.slot_count, "↑", :cold)
  text = frame.text()
  expect ["Lamp", "Lamp off", "Ice off", "Filter", "Trap", "▼", "↑"].map(label => text.count(label))
    == [3, 2, 2, 1, 1, 1, 1]
}
