// How gas gathers, drifts and escapes.
import ./climate { Climate }
import ./fruit { Gas }
import ./layout { Slot, container_of, slot_count }

pub type Air { pub readonly gas: [Gas; slot_count] }

pub fn Air.new() -> Air { Air { gas: [0; slot_count] } }

// The percentage of the difference between two slots' gas that crosses in an hour. A slot's
// percentages have to add up to 100 at most, or it would give away more than it has.
fn mixing(a: Slot, b: Slot) -> Int {
  (here, there) = (container_of(a), container_of(b))
  match (here.form, there.form) {
    // The two trays share one shelf, and gas rolls along it.
    (:tray, :tray) => if layout.are_adjacent(a, b) { 25 } else { 1 }
    _ if here == there => 100 / here.size
    (:tray | :bowl, :tray | :bowl) if layout.are_adjacent(a, b) => 3
    else => 0
  }
}

// It's worked out at build time, since every key runs a forecast of several hundred hours.
const mixing_by_slot = tabulate_mixing()

fn tabulate_mixing() -> [[u8; slot_count]; slot_count] {
  var percentages = [[u8(0); slot_count]; slot_count]
  for a in 0..slot_count {
    for b in 0..slot_count { percentages[a][b] = u8(mixing(a, b)) }
  }

  percentages
}

// The air an hour later, where `output` is what the fruit in each slot has given off.
pub fn Air.after_hour(self, climate: Climate, output: fn(Slot) -> Size) -> Air {
  var unmixed = [0; slot_count]
  for slot in 0..slot_count {
    unmixed[slot] = @gas[slot] * (100 - climate.leak_at(slot)) / 100 + output(slot)
  }

  var next = Air()
  for slot in 0..slot_count {
    var hundredths = unmixed[slot] * 100
    for other in 0..slot_count {
      hundredths += (unmixed[other] - unmixed[slot]) * mixing_by_slot[slot][other]
    }

    next.gas[slot] = Gas.of(min(hundredths / 100, fruit.saturated))
      else panic("a slot gave away more gas than it had")
  }

  next
}
