// Two lines about the slot under the cursor: how it is now, and how it will be.
import extra/tui { Run }
import /src/calendar
import /src/flies
import /src/forecast { Forecast, Morning }
import /src/fruit { Piece }
import /src/game { Game }
import /src/layout { Slot }
import ./palette { run }
import ./panels

pub fn show(played: Game, ahead: Forecast, slot: Slot) {
  panels.line(present(played, slot))
  panels.line(ahead.mornings.flat_map(morning => future(played, morning, slot)))
}

fn present(played: Game, slot: Slot) -> List<Run> {
  temperature = played.climate().temperature_at(slot)
  ppm = played.stall.air.gas[slot] / fruit.per_ppm
  exposure = if layout.is_on_display(slot) { "on display" } else { "out of sight" }
  surroundings = run(" · {temperature}° · gas {ppm} ppm · {exposure}")
  piece = played.stall.shelves[slot] else return [run("Empty", :accent), surroundings]
  [
    run("{piece.kind.title} {piece.points()}, {piece.stage().name}", :accent),
    surroundings,
    pests(piece),
  ]
}

fn pests(piece: Piece) -> Run {
  if piece.is_flyblown() { return run(" · {piece.flies()} flies, ruined", :bad) }
  if flies.has_eggs(piece) { return run(" · eggs", :warning) }
  if piece.flies() == 0 { return run("") }
  run(" · {piece.flies().with_noun("fly", "flies")}", :warning)
}

// A morning's weather, and the piece's ripeness then. That's ticked if it suits an order that day.
fn future(played: Game, morning: Morning, slot: Slot) -> List<Run> {
  date = run("{calendar.short_name(morning.day)} {played.season.weather[morning.day]}° ", :faint)
  piece = morning.shelves[slot] else return [
    date,
    run(if played.stall.shelves[slot] is none { "     " } else { "sold " }, :faint),
  ]

  suits = played.open_orders()
    .any(order => order.day == morning.day and order.customer.wish.accepts(piece))
  ripeness: Text = if piece.stage() == :rotten {
    "rot"
  } else if suits {
    "{piece.points()}✓"
  } else {
    "{piece.points()}"
  }

  is_ruined = piece.stage() == :rotten or piece.is_flyblown()
  [date, run(ripeness.pad_end(5), if suits { :good } else if is_ruined { :bad } else { :plain })]
}
