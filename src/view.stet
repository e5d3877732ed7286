// How the screen is put together, and what each key does.
import extra/term_ui as ui
import extra/tui { Key }
import ./app { App }
import ./calendar { Week }
import ./fitting { Fitting }
import ./forecast { Forecast }
import ./fruit { Kind }
import ./layout
import ./screen/catalog
import ./screen/guide
import ./screen/haze
import ./screen/inspector
import ./screen/ledger
import ./screen/orders
import ./screen/palette { Ink }
import ./screen/panels
import ./screen/shelves
import ./stall { Refusal }

const screen_columns = 80
const screen_rows = 24
pub const hour_length = 120ms

pub fn show(edit app: App) {
  ui.with_size((columns, rows) => {
    if columns < screen_columns or rows < screen_rows { return too_small(edit app) }
    ui.row(height: :fill, style: Ink.plain.style(), () => {
      ui.spacer()
      ui.column(width: :fixed(screen_columns), () => match app.page {
        :stall => stall_screen(edit app)
        :fittings(refusal) => fittings_screen(edit app, refusal)
        :books(week) => books_screen(edit app, week)
        :guide => guide_screen(edit app)
        :quitting => quitting_screen(edit app)
      })

      ui.spacer()
    })
  })
}

fn too_small(edit app: App) {
  if app.page == :quitting { return quit_question(edit app) }
  ui.text(
    "The stall needs {screen_columns} columns and {screen_rows} rows. Enlarge the window, or press q to quit."
  )
  quit_key(edit app)
}

fn is_typed(char: Char) -> Bool { ui.is_pressed(:char(char)) }

fn is_either(key: Key, char: Char) -> Bool { ui.is_pressed(key) or is_typed(char) }

fn stall_screen(edit app: App) {
  ahead = Forecast(app.game)
  panels.header(app.game)
  ui.row(height: :fixed(shelves.height), gap: 1, () => {
    stall_picture(app)
    orders.show(app.game, ahead)
  })

  if app.shows_gas { haze.legend() }
  inspector.show(app.game, ahead, app.cursor)
  panels.latest(app.lines)
  panels.market(app.game)
  hints: List<(Str, Str)> = [
    ("Enter", if app.picked is none { "pick up" } else { "put down" }),
    ("c", "compost"),
    ("u", "undo"),
    ("Space", if app.is_running { "stop" } else { "run" }),
    ("f", "fittings"),
    ("g", "gas"),
    ("b", "books"),
    ("?", "help"),
    ("q", "quit"),
  ]
  panels.keys(hints, gap: 1)  // At their longest, they fill all 80 columns.
  if app.is_running and ui.every("clock", hour_length) { app.tick() }
  stall_keys(edit app)
}

fn stall_picture(app: App) {
  ui.canvas(width: :fixed(shelves.width), height: :fixed(shelves.height), (edit frame) => {
    shelves.draw(edit frame, app.game, app.shows_gas)
    shelves.mark(edit frame, app.game, app.shows_gas, app.cursor, "▼", :accent)
    if app.picked is some(slot) {
      shelves.mark(edit frame, app.game, app.shows_gas, slot, "↑", :cold)
    }
  })
}

fn stall_keys(edit app: App) {
  if is_either(:left, 'h') { app.move_cursor(-1, 0) }
  if is_either(:right, 'l') { app.move_cursor(1, 0) }
  if is_either(:up, 'k') { app.move_cursor(0, -1) }
  if is_either(:down, 'j') { app.move_cursor(0, 1) }
  for index, kind in Kind.all {
    if is_typed(Char(u8(index) + '1')) { app.buy(kind) }
  }

  if ui.is_pressed(:enter) { app.pick_or_put() }
  if ui.is_pressed(:escape) { app.put_back() }
  if is_typed('c') { app.compost() }
  if is_typed('u') { app.take_back() }
  if is_typed(' ') { app.run_or_pause() }
  if is_typed('f') { app.open_fittings() }
  if is_typed('g') { app.shows_gas = not app.shows_gas }
  if is_typed('b') { app.open_books(app.game.week()) }
  if is_typed('n') { app.skip_to_morning() }
  shared_keys(edit app)
}

fn fittings_screen(edit app: App, refusal: Refusal?) {
  panels.header(app.game)
  catalog.show(app.game, layout.container_of(app.cursor), refusal)
  panels.keys([
    ("1-4", "buy"),
    ("s", "sell for half price"),
    ("Esc", "back to the stall"),
    ("q", "quit"),
  ])

  for index, chosen in Fitting.all {
    if is_typed(Char(u8(index) + '1')) { app.buy_fitting(chosen) }
  }

  if is_typed('s') { app.sell_fitting() }
  if ui.is_pressed(:escape) { app.go_back() }
  shared_keys(edit app)
}

fn books_screen(edit app: App, week: Week) {
  panels.header(app.game)
  ledger.show(app.game, week)
  var hints: List<(Str, Str)> = [("↑↓", "scroll"), ("←→", "other weeks"), ("q", "quit")]
  if app.game.ending is none { hints.insert(0, ("Enter", "back to the stall")) }
  panels.keys(hints)

  // The list takes the up and down arrows by itself.
  if is_typed('j') { ledger.scroll(week, 1) }
  if is_typed('k') { ledger.scroll(week, -1) }
  if is_either(:left, 'h') { app.open_books(week - 1) }
  if is_either(:right, 'l') { app.open_books(week + 1) }
  if ui.is_pressed(:enter) or is_either(:escape, 'b') { app.go_back() }
  shared_keys(edit app)
}

fn guide_screen(edit app: App) {
  guide.show()
  if is_either(:enter, ' ') or is_either(:escape, '?') { app.go_back() }
  shared_keys(edit app)
}

fn shared_keys(edit app: App) {
  if is_typed('?') { app.open_guide() }
  quit_key(edit app)
}

fn quit_key(edit app: App) {
  if is_typed('q') {
    if app.game.ending is none { app.ask_to_quit() } else { ui.quit() }
  }
}

fn quitting_screen(edit app: App) {
  panels.header(app.game)
  stall_picture(app)
  ui.spacer()
  quit_question(edit app)
  ui.spacer()
}

fn quit_question(edit app: App) {
  ui.text("Pack up the stall? The season isn't saved.", style: Ink.plain.style())
  panels.keys([("y", "quit"), ("n", "keep playing")])
  if is_typed('y') { ui.quit() }
  if is_either(:escape, 'n') { app.go_back() }
}
