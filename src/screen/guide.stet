// How to play, on one page.
import extra/term_ui as ui
import extra/tui { Frame }
import /src/fruit { Kind, Piece, Stage }
import ./palette { Ink, run }
import ./panels
import ./sprite

const column_width = 13

// Each row has a topic, unless it carries on from the row above.
const advice: List<(Text, Text)> = [
  ("Orders", "Customers come as you open, and take the closest match in a tray or"),
  ("", "bowl. Miss an order and you lose ♥. Keep some for four weeks to win."),
  ("Gas", "It rolls along trays, pools in bowls and builds up in bags."),
  ("Warmth", "The sunny tray hurries fruit, and the cooler nearly stops it."),
  ("Hidden", "Nobody sees into a bag or the cooler: put fruit out on the morning."),
  ("Flies", "They breed in spotted fruit, and spread to ripe. Three ruin a piece."),
  ("Eggs", "() means no whole fly yet, but enough to spread. Customers don't mind."),
  ("Fittings", "A container takes one filter, lamp, trap or ice bed. Some cost upkeep."),
  ("Outlook", "Forecasts assume you move nothing. Poached means a passer-by gets it."),
  ("Slips", "u takes back your changes for free, one by one, until time passes."),
]

table character(kind: Kind) -> (Str, Str) {
  :banana  => ("the most", "gas of all")
  :apple   => ("slow, with", "lasting gas")
  :peach   => ("races ahead", "by itself")
  :avocado => ("dawdles", "without gas")
  :kiwi    => ("needs gas,", "gives none")
  :lemon   => ("wants sun,", "not gas")
}

pub fn show() {
  panels.line([
    run("Ripe by Saturday", :accent),
    run("  Buy fruit green, and have it just right on the day."),
  ])
  ui.canvas(height: :fixed(10), (edit frame) => {
    draw_kinds(edit frame, 0)
    draw_stages(edit frame, 6)
  })

  for (topic, text) in advice { panels.line([run(topic.pad_end(9), :accent), run(text)]) }
  ui.spacer()
  panels.keys([
    ("←↓↑→ hjkl", "move"),
    ("1-6", "buy"),
    ("Enter", "pick up, put down"),
    ("Esc", "put back"),
    ("c", "compost"),
  ])
  panels.keys([
    ("Space", "run or pause"),
    ("n", "next morning"),
    ("u", "undo"),
    ("f", "fittings"),
    ("g", "gas"),
    ("b", "books"),
    ("q", "quit"),
  ])
  ui.spacer()
  panels.line([run("Press Enter to go to the stall.", :good)])
}

fn draw_kinds(edit frame: Frame, top: Size) {
  for index, kind in Kind.all {
    left = 1 + index * column_width
    (first, second) = character(kind)
    sprite.draw(edit frame, left, top, Piece(0, kind, 50), palette.backdrop, 0)
    frame.put(left, top + 2, kind.title, Ink.plain.style())
    frame.put(left, top + 3, first, Ink.faint.style())
    frame.put(left, top + 4, second, Ink.faint.style())
  }
}

fn draw_stages(edit frame: Frame, top: Size) {
  for index in 0..Stage.all.size {
    left = 1 + index * column_width
    piece = Piece(0, :banana, index * 20)
    sprite.draw(edit frame, left, top, piece, palette.backdrop, 0)
    frame.put(left, top + 2, "{piece.points()} {piece.stage().name}", Ink.plain.style())
  }
}
