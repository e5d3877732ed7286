// Draws the containers, their fittings and the fruit in them.
import extra/tui { Frame, Style }
import /src/fitting { Fitting }
import /src/fruit { Piece }
import /src/game { Game }
import /src/layout { Container, Form, Slot }
import ./haze
import ./palette { Ink, Rgb }
import ./sprite

const slot_width = sprite.width + 1     // With a gap, or its container's right wall.
const shelf_height = sprite.height + 3  // With a rim, a tag and a base.
pub const width = widest_shelf()
pub const height = layout.rows * shelf_height

// A line across a container: its left end, what fills its middle, and its right end.
type Edge = (Char, Char, Char)

// A container's rim, its walls and its base.
table outline(form: Form) -> [Edge; 3] {
  :tray   => [(' ', ' ', ' '), (' ', ' ', ' '), ('╘', '═', '╛')]
  :bowl   => [(' ', ' ', ' '), ('│', ' ', '│'), ('╰', '─', '╯')]
  :bag    => [('┌', '^', '┐'), ('│', ' ', '│'), ('└', '─', '┘')]
  :cooler => [('╔', '═', '╗'), ('║', ' ', '║'), ('╚', '═', '╝')]
}

table paint(container: Container) -> Rgb {
  :sunny_tray            => (240, 200, 100)
  :shady_tray            => (160, 150, 130)
  :clay_bowl             => (210, 120, 85)
  :blue_bowl             => (110, 140, 230)
  :small_bag or :big_bag => (190, 155, 110)
  :cooler                => (130, 205, 240)
}

table nameplate(fitting: Fitting) -> (Str, Ink) {
  :gas_filter => ("Filter", :plain)
  :heat_lamp  => ("Lamp", :warning)
  :fly_trap   => ("Trap", :plain)
  :ice_bed    => ("Ice", :cold)
}

// The column and row of the top left corner of a slot's picture. Each container so far on its shelf
// has added a column, for its left wall.
fn position(slot: Slot) -> (Int, Int) {
  (column, row) = (slot % layout.columns, slot / layout.columns)
  walls = Container.all.count(other => other.first / layout.columns == row and other.first <= slot)
  (column * slot_width + walls, row * shelf_height + 1)
}

// A shelf ends where its last slot does, so the one with the most containers is the widest.
fn widest_shelf() -> Int {
  var widest = 0
  for slot in 0..layout.slot_count { widest = max(widest, position(slot).0 + slot_width) }
  widest
}

pub fn draw(edit frame: Frame, played: Game, shows_gas: Bool) {
  for container in Container.all { draw_container(edit frame, container, played) }
  for slot in 0..layout.slot_count { draw_slot(edit frame, played, slot, shows_gas) }
}

// Points at a slot from above, and lights up its tag.
pub fn mark(edit frame: Frame, played: Game, shows_gas: Bool, slot: Slot, pointer: Str, ink: Ink) {
  (left, top) = position(slot)
  container = layout.container_of(slot)
  if played.stall.fitted_in(container) is none or slot > container.first + 1 {
    frame.put(left + 1, top - 1, " {pointer} ", ink.style())
  } else {
    // It moves to the slot's outer edge, so as not to cover the fitting's name.
    edge = if slot == container.first { left } else { left + sprite.width - 1 }
    frame.put(edge, top - 1, pointer, ink.style())
  }

  lit = Style { ..ink.style(), reverse: true }
  frame.put(left, top + sprite.height, tag(played, slot, shows_gas), lit)
}

fn draw_slot(edit frame: Frame, played: Game, slot: Slot, shows_gas: Bool) {
  (left, top) = position(slot)
  behind = if shows_gas { haze.tint(played.stall.air.gas[slot]) } else { palette.backdrop }
  container = layout.container_of(slot)
  is_at_wall = slot + 1 == container.first + container.size
  blank = " ".repeat(if is_at_wall { sprite.width } else { slot_width })
  for row in 0..=sprite.height {
    frame.put(left, top + row, blank, palette.style(behind, behind))
  }

  held = played.stall.shelves[slot]
  if held is some(piece) {
    sprite.draw(edit frame, left, top, piece, behind, played.hour)
  }

  frame.put(
    left,
    top + sprite.height,
    tag(played, slot, shows_gas),
    palette.style(tag_ink(held, shows_gas).rgb, behind),
  )
}

fn draw_container(edit frame: Frame, container: Container, played: Game) {
  (left, top) = position(container.first)
  inside = container.size * slot_width - 1
  style = palette.style(paint(container))
  [rim, walls, base] = outline(container.form)

  // The top shelf has the awning in place of rims.
  if container.first < layout.columns {
    draw_awning(edit frame, left - 1, left + inside)
  } else {
    frame.put(left - 1, top - 1, stretched(rim, inside), style)
  }

  for row, edge in [walls, walls, walls, base] {
    frame.put(left - 1, top + row, stretched(edge, inside), style)
  }

  long = " {container.title} {played.climate().temperature_at(container.first)}° "
  title = if long.char_count() <= inside { long } else { " {container.title} " }
  frame.put(left + (inside - title.char_count()) / 2, top + shelf_height - 2, title, style)
  draw_fitting(edit frame, container, played)
}

fn stretched(edge: Edge, inside: Size) -> Text {
  (left_end, middle, right_end) = edge
  "{left_end}{"{middle}".repeat(inside)}{right_end}"
}

// The stripes go by the frame's columns, so they carry on from one container to the next.
fn draw_awning(edit frame: Frame, first: Int, last: Int) {
  for column in first..=last {
    stripe: Rgb = if column / 2 % 2 == 0 { (200, 70, 60) } else { (235, 225, 205) }
    frame.put(column, 0, "▀", palette.style(stripe))
  }
}

// Its name goes on the rim or the awning, over the middle of the container's first two slots.
fn draw_fitting(edit frame: Frame, container: Container, played: Game) {
  fitted = played.stall.fitted_in(container) else return
  (name, ink) = nameplate(fitted.fitting)
  is_on = fitted.is_on(played.day)
  label = if is_on { " {name} " } else { " {name} off " }
  (left, top) = position(container.first)
  indent = (2 * slot_width - 1 - label.size) / 2
  frame.put(left + indent, top - 1, label, if is_on { ink.style() } else { Ink.bad.style() })
}

fn tag(played: Game, slot: Slot, shows_gas: Bool) -> Text {
  if shows_gas { return haze.tag(played, slot) }
  piece = played.stall.shelves[slot] else return "  ·  "
  if piece.stage() == :rotten { return " rot " }
  "{piece.kind.title.first_bytes(3)}{piece.points().zero_pad(2)}"
}

fn tag_ink(held: Piece?, shows_gas: Bool) -> Ink {
  piece = held else return if shows_gas { :plain } else { :faint }
  if piece.is_flyblown() { return :bad }
  match piece.stage() {
    :green | :firm | :ripe | :soft => :plain
    :spotted => :warning
    :rotten => :bad
  }
}
