// The game's colors. It paints its own dark backdrop, so it looks the same in a light terminal.
import extra/tui { Color, Run, Style }

pub type Rgb = (u8, u8, u8)

pub const backdrop: Rgb = (20, 20, 20)

pub table Ink | rgb: Rgb {
  plain       | (228, 222, 208)
  faint       | (140, 134, 124)
  accent      | (255, 208, 90)
  good        | (135, 215, 110)
  warning     | (255, 165, 80)
  bad         | (255, 105, 95)
  cold        | (130, 205, 240)
}

pub fn color(rgb: Rgb) -> Color { :rgb(rgb.0, rgb.1, rgb.2) }

pub fn style(front: Rgb, back: Rgb = backdrop) -> Style {
  Style { color: color(front), background: color(back) }
}

pub fn Ink.style(self) -> Style { style(@rgb) }

pub fn run(take text: Text, ink: Ink = :plain) -> Run { Run { text, style: ink.style() } }

// The color that's `part` out of `whole` of the way from one to the other.
pub fn blend(from: Rgb, to: Rgb, part: Size, whole: Size) -> Rgb {
  require part <= whole, 0 < whole <= 100

  (mix(from.0, to.0, part, whole), mix(from.1, to.1, part, whole), mix(from.2, to.2, part, whole))
}

fn mix(from: u8, to: u8, part: Size, whole: Size) -> u8 {
  require part <= whole, 0 < whole <= 100

  u8(from + (Int(to) - from) * part / whole)
}

expect blend((0, 200, 10), (100, 0, 10), 1, 4) == (25, 150, 10)
