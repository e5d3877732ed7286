// Pictures of fruit, five pixels by four. A character cell holds two pixels, one above the other.
import extra/tui { Frame }
import /src/flies
import /src/fruit { Kind, Piece }
import ./palette { Rgb }

pub const width = 5
pub const height = 2

// # is skin, + a highlight, - a shadow, o where a spot will come, s a stem and l a leaf.
table pixels(kind: Kind) -> [Str; 4] {
  :banana  => ["s....", "#+...", "-o+..", ".-#o#"]
  :apple   => ["..sl.", "++#o#", "#o##-", ".#o-."]
  :peach   => [".+#l.", "+#-o#", "#o-##", ".##o."]
  :avocado => ["..+..", ".+o#.", "+###o", "#o#--"]
  :kiwi    => [".....", ".+#o.", "+o##-", ".#o-."]
  :lemon   => ["..++#", ".+o#-", "+##o.", "#o-.."]
}

// The skin when it's new, ripe and nearly rotten.
table skins(kind: Kind) -> (Rgb, Rgb, Rgb) {
  :banana  => ((70, 170, 50), (250, 225, 60), (205, 150, 45))
  :apple   => ((120, 205, 70), (225, 50, 45), (135, 40, 35))
  :peach   => ((150, 200, 95), (255, 165, 105), (205, 80, 70))
  :avocado => ((90, 185, 60), (60, 105, 45), (90, 55, 90))
  :kiwi    => ((115, 160, 65), (165, 125, 65), (125, 85, 50))
  :lemon   => ((55, 160, 60), (255, 245, 85), (220, 170, 45))
}

const mold: Rgb = (175, 190, 175)
const rot: Rgb = (80, 65, 55)
const spot: Rgb = (70, 40, 20)
const eggshell: Rgb = (245, 240, 225)

fn skin(piece: Piece) -> Rgb {
  (young, ripe, late) = skins(piece.kind)
  match piece.points() {
    0..=50 => palette.blend(young, ripe, piece.points(), 50)
    51..=99 => palette.blend(ripe, late, piece.points() - 50, 50)
    else => rot
  }
}

fn pixel(piece: Piece, x: Int, y: Int) -> Rgb? {
  require 0 <= x < width, 0 <= y < 2 * height

  match pixels(piece.kind)[y][x] {
    '.' => none
    's' => (140, 95, 50)
    'l' => (60, 150, 60)
    'o' if piece.stage() == :rotten => mold
    'o' if piece.stage() == :spotted => spot
    '+' => palette.blend(skin(piece), (255, 255, 255), 1, 5)
    '-' => palette.blend(skin(piece), (0, 0, 0), 1, 5)
    else => skin(piece)
  }
}

// The flies move to other cells whenever `beat` changes.
pub fn draw(edit frame: Frame, left: Size, top: Size, piece: Piece, behind: Rgb, beat: Size) {
  for cell in 0..width * height {
    (x, y) = (cell % width, cell / width)
    has_fly = (cell * 3 + beat + piece.id) % (width * height) < min(piece.flies(), 4)
    (glyph, style) = match (pixel(piece, x, 2 * y), pixel(piece, x, 2 * y + 1)) {
      (some(upper), some(_)) if has_fly => ("*", palette.style((0, 0, 0), upper))
      _ if has_fly => ("*", palette.style((255, 255, 255), behind))
      (some(upper), lower) => ("▀", palette.style(upper, lower else behind))
      (none, some(lower)) => ("▄", palette.style(lower, behind))
      (none, none) => (" ", palette.style(behind, behind))
    }

    frame.put(left + x, top + y, glyph, style)
  }

  // An egg is an outline that stays still, so it isn't like a fly or a spot even without color.
  if flies.has_eggs(piece) {
    frame.put(left + 2, top + 1, "()", palette.style((0, 0, 0), eggshell))
  }
}
