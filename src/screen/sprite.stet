// Pictures of fruit, five pixels by four. A character cell holds two pixels, one above the other.
import extra/tui { Frame }
import /src/flies
import /src/fruit { Kind, Piece }
import ./palette { Rgb }

pub const width = 5
pub const height = 2
const cells = width * height

// # is skin, + a highlight, - a shadow, o where a spot will come, s a stem and l a leaf.
table pixels(kind: Kind) -> [Str; 4] {
  :banana  => ["s....", "#+...", "-o+..", ".-#o#"]
  :apple   => ["..sl.", "++#o#", "#o##-", ".#o-."]
  :peach   => [".+#l.", "+#-o#", "#o-##", ".##o."]
  :avocado => ["..+..", ".+o#.", "+###o", "#o#--"]
  :kiwi    => [".....", ".+#o.", "+o##-", ".#o-."]
  :lemon   => ["..++#", ".+o#-", "+##o.", "#o-.."]
}

// The skin when it's new, ripe and nearly rotten.
table skins(kind: Kind) -> (Rgb, Rgb, Rgb) {
  :banana  => ((70, 170, 50), (250, 225, 60), (205, 150, 45))
  :apple   => ((120, 205, 70), (225, 50, 45), (135, 40, 35))
  :peach   => ((150, 200, 95), (255, 165, 105), (205, 80, 70))
  :avocado => ((90, 185, 60), (60, 105, 45), (90, 55, 90))
  :kiwi    => ((115, 160, 65), (165, 125, 65), (125, 85, 50))
  :lemon   => ((55, 160, 60), (255, 245, 85), (220, 170, 45))
}

const mold: Rgb = (175, 190, 175)
const rot: Rgb = (80, 65, 55)
const spot: Rgb = (70, 40, 20)
const eggshell: Rgb = (245, 240, 225)

fn skin(piece: Piece) -> Rgb {
  (young, ripe, late) = skins(piece.kind)
  match piece.points() {
    0..=50 => palette.blend(young, ripe, piece.points(), 50)
    51..=99 => palette.blend(ripe, late, piece.points() - 50, 50)
    else => rot
  }
}

fn pixel(piece: Piece, x: Int, y: Int) -> Rgb? {
  require 0 <= x < width, 0 <= y < 2 * height

  match pixels(piece.kind)[y][x] {
    '.' => none
    's' => (140, 95, 50)
    'l' => (60, 150, 60)
    'o' if piece.stage() == :rotten => mold
    'o' if piece.stage() == :spotted => spot
    '+' => palette.blend(skin(piece), (255, 255, 255), 1, 5)
    '-' => palette.blend(skin(piece), (0, 0, 0), 1, 5)
    else => skin(piece)
  }
}

// Any more would hide the fruit.
const most_flies_shown = 4

// This has no factor in common with `cells`, so each cell has a different place in the queue below,
// and the flies are scattered over the picture.
const fly_stride = 3

// The cells queue for flies, and those at the front get one each. The queue goes round with `beat`,
// and starts at another cell for each piece, so that neighbors don't look alike.
fn has_fly(piece: Piece, cell: Size, beat: Size) -> Bool {
  place_in_queue = (cell * fly_stride + beat + piece.id) % cells
  place_in_queue < min(piece.flies(), most_flies_shown)
}

// The flies move to other cells whenever `beat` changes.
pub fn draw(edit frame: Frame, left: Size, top: Size, piece: Piece, behind: Rgb, beat: Size) {
  for cell in 0..cells {
    (x, y) = (cell % width, cell / width)
    is_fly = has_fly(piece, cell, beat)
    (glyph, style) = match (pixel(piece, x, 2 * y), pixel(piece, x, 2 * y + 1)) {
      (some(upper), some(_)) if is_fly => ("*", palette.style((0, 0, 0), upper))
      _ if is_fly => ("*", palette.style((255, 255, 255), behind))
      (some(upper), lower) => ("▀", palette.style(upper, lower else behind))
      (none, some(lower)) => ("▄", palette.style(lower, behind))
      (none, none) => (" ", palette.style(behind, behind))
    }

    frame.put(left + x, top + y, glyph, style)
  }

  // An egg is an outline that stays still, so it isn't like a fly or a spot even without color.
  if flies.has_eggs(piece) {
    frame.put(left + 2, top + 1, "()", palette.style((0, 0, 0), eggshell))
  }
}
