// The gas overlay: where the gas is, who gives it off, and who is being hurried by it.
import extra/tui { Run }
import /src/fruit { Gas, per_ppm }
import /src/game { Game }
import /src/layout { Slot }
import ./palette { Rgb, run }
import ./panels

const thickest: Rgb = (160, 10, 230)

// The square root makes thin gas visible, which matters because a little goes a long way.
pub fn tint(gas: Gas) -> Rgb {
  palette.blend(palette.backdrop, thickest, gas.isqrt(), fruit.saturated.isqrt())
}

table plume(gas_output: Size) -> Str {
  0         => " "
  1..=149   => "~"
  150..=449 => "≈"
  else      => "≋"
}

// For a piece, how much it gives off and how many times faster the gas makes it ripen. For an empty
// slot, the parts per million there.
pub fn tag(played: Game, slot: Slot) -> Text {
  gas = played.stall.air.gas[slot]
  piece = played.stall.shelves[slot] else return "{"{gas / per_ppm}".pad_start(3)}  "
  output = piece.gas_output(played.climate().temperature_at(slot))
  tenths = fruit.gas_effect(piece.kind, gas) / 10
  factor = if tenths < 100 { "{tenths / 10}.{tenths % 10}" } else { "{tenths / 10} " }
  "{plume(output)}×{factor}"
}

pub fn legend() {
  scale = [0, 5, 20, 50, 99].map(ppm => Run {
    text: " {ppm} ",
    style: palette.style(palette.Ink.plain.rgb, tint(ppm * per_ppm)),
  })

  key = [
    run("  ~≈≋", :accent),
    run(" gives off gas  ", :faint),
    run("×2.0", :accent),
    run(" ripens twice as fast", :faint),
  ]
  panels.line([run("Gas in ppm ", :faint)] + scale + key)
}
