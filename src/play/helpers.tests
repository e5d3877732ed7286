// The tests in this folder play the game by its keys, and read what it draws. These are their
// helpers. A Session runs the view with no terminal.
import extra/term_ui as ui
import /src/app { App }
import /src/fruit { Kind }
import /src/game { Game }
import /src/screen/shelves
import /src/view

pub data Player { app: App, session: ui.Session }

// From the first slot, these keys open the shady tray's fittings.
pub const fit_shady_tray = "llllf"

pub fn Player.new(take played: Game) -> Player {
  Player { app: App(played), session: ui.Session.new((80, 24)) }
}

// Returns the text on the screen after these keys.
pub fn Player.press(edit self, keys: Str) -> Text {
  @session.send_keys(keys, uses_alt: false)
  @session.render((edit provider) => with ui.View = edit provider { view.show(edit @app) }).text()
}

// Returns the text on the screen after as long as a running clock takes to pass these hours.
pub fn Player.wait(edit self, hours: Int) -> Text {
  for _ in 0..hours {
    @session.advance(view.hour_length)
    _ = @press("")
  }

  @press("")
}

pub fn Player.cash(self) -> Int { @app.game.stall.cash }

pub fn Player.kind_at(self, slot: Size) -> Kind? { @app.game.stall.shelves[slot]?.kind }

// The line under the stall.
pub fn inspected(screen: Str) -> Text {
  screen.lines().first_where(line => line.contains("° · gas"))?.trim() else panic("it isn't shown")
}

// The rows between the header and the key hints, without the blank ones.
pub fn page_rows(screen: Str) -> List<Text> {
  screen.lines()[1..23].filter(line => not line.is_blank()).map(line => "{line.trim()}")
}

// The rows of the list of orders that are for one kind, with single spaces. The list is beside the
// stall, under its heading and above the passers-by.
pub fn orders_for(kind: Kind, screen: Str) -> List<Text> {
  rows = screen.lines()[2..=shelves.height].map(line => {
    beside = line.pad_end(shelves.width).char_list()[shelves.width..].map(char => "{char}").join("")
    beside.words().list().join(" ")
  })

  end = rows.find_where(row => row.starts_with("Passers-by")) else rows.size
  rows[..end].filter(row => row.contains(kind.name))
}
