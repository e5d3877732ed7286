// How fruit flies breed in overripe fruit, and spread to whatever is sweet.
import ./climate { Climate }
import ./fruit { Piece }
import ./layout { Shelves, Slot, container_of, slot_count }

// In hundredths of a fly, which hatch each hour in overripe fruit at 20 °C.
const hatch_rate = 5

// How many hours it takes one fly to give rise to another at 20 °C: on its own piece, on one in the
// same container, and on any other piece on display. Each piece's share is rounded down, so it
// takes 2.4 flies on one piece to reach another container.
const hours_to_breed = 32
const hours_to_cross = 40
const hours_to_roam = 240

pub fn is_breeding_ground(piece: Piece) -> Bool { piece.stage() is :spotted | :rotten }

// It has enough to spread, since its share isn't rounded down to nothing, but no whole fly.
pub fn has_eggs(piece: Piece) -> Bool {
  claim result == (40 <= piece.swarm < 100)

  piece.swarm / hours_to_cross > 0 and piece.flies() == 0
}

fn is_sweet(piece: Piece) -> Bool { piece.stage() is not :green | :firm }

// The hundredths of a fly that the piece in this slot gains in an hour.
pub fn arrivals(shelves: Shelves, slot: Slot, climate: Climate) -> Size {
  // Flies breed from 80 up, wherever the fruit is. From 40 up they can come from another piece.
  spec points = shelves[slot]?.points() else 0
  claim if points >= 80 { result > 0 }
  claim if points >= 40 and can_be_reached(shelves, slot, climate, 300) { result > 0 }
  claim if points < 40 or points < 80 and not can_be_reached(shelves, slot, climate, 1) {
    result == 0
  }

  // They never come out of fruit that all looks clean.
  claim if points < 80 and result > 0 {
    any other in 0..slot_count {
      other != slot and shelves[other] is some(source) and (source.flies() > 0 or has_eggs(source))
    }
  }

  piece = shelves[slot] else return 0
  if not is_sweet(piece) { return 0 }

  var gained = if is_breeding_ground(piece) { hatch_rate + piece.swarm / hours_to_breed } else { 0 }
  is_trapped = climate.has_trap_at(slot)
  for other in 0..slot_count {
    if other == slot or is_trapped { continue }
    source = shelves[other] else continue
    if container_of(slot).has(other) {
      gained += source.swarm / hours_to_cross
    } else if layout.is_on_display(slot) and not climate.has_trap_at(other) {
      gained += source.swarm / hours_to_roam
    }
  }

  // Rounding up lets them breed in the cooler too, though slowly.
  (gained * fruit.liveliness(climate.temperature_at(slot))).ceil_div(100)
}

// Another piece has at least this many hundredths of a fly, and they can get to this slot.
spec fn can_be_reached(shelves: Shelves, slot: Slot, climate: Climate, swarm: Int) -> Bool {
  any other in 0..slot_count {
    other != slot
      and shelves[other] is some(source)
      and source.swarm >= swarm
      and climate.fitting_at(slot) != :fly_trap
      and climate.fitting_at(other) != :fly_trap
      and (container_of(other) == container_of(slot) or layout.is_on_display(slot))
  }
}

pub fn total(shelves: Shelves) -> Int { shelves.sum(held => held?.flies() else 0) }
