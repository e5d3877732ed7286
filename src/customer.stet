// What customers ask for, and how they choose.
import ./fruit { Kind, Piece, Points }
import ./layout { Shelves, Slot, slot_count }

// A piece may be up to `tolerance` points either side of `target`.
pub data Wish { kind: Kind, target: Points, tolerance: Points }

// `price` is for each piece.
pub data Customer { name: Text, wish: Wish, count: u8, price: u8 }

// The ends of the range, which are both acceptable.
pub fn Wish.lowest(self) -> Int { @target - @tolerance }

pub fn Wish.highest(self) -> Int { @target + @tolerance }

pub fn Wish.distance(self, piece: Piece) -> Int { (piece.points() - @target).abs() }

pub fn Wish.accepts(self, piece: Piece) -> Bool {
  claim result
    == (piece.kind == @kind
      and @target - @tolerance <= piece.points() <= @target + @tolerance
      and piece.ripeness < fruit.fully_rotten
      and piece.flies() < 3)

  piece.kind == @kind
    and @distance(piece) <= @tolerance
    and piece.stage() != :rotten
    and not piece.is_flyblown()
}

pub spec fn is_on_offer(wish: Wish, shelves: Shelves, slot: Slot) -> Bool {
  layout.is_on_display(slot) and shelves[slot] is some(piece) and wish.accepts(piece)
}

pub spec fn none_is_on_offer(wish: Wish, shelves: Shelves) -> Bool {
  every slot in 0..slot_count { not is_on_offer(wish, shelves, slot) }
}

pub spec fn is_best_offer(wish: Wish, shelves: Shelves, slot: Slot) -> Bool {
  is_on_offer(wish, shelves, slot) and every other in 0..slot_count {
    if is_on_offer(wish, shelves, other) { gap(wish, shelves[slot]) <= gap(wish, shelves[other]) }
  }
}

spec fn beats_all_earlier(wish: Wish, shelves: Shelves, slot: Slot) -> Bool {
  every other in 0..slot {
    if is_on_offer(wish, shelves, other) { gap(wish, shelves[slot]) < gap(wish, shelves[other]) }
  }
}

pub spec fn gap(wish: Wish, held: Piece?) -> Int {
  piece = held else return 0
  max(piece.points() - wish.target, wish.target - piece.points())
}

// Finds the closest acceptable piece on display. A tie goes to the first in reading order.
pub fn Wish.closest(self, shelves: Shelves) -> Slot? {
  claim if result is some(slot) {
    is_best_offer(self, shelves, slot)
  } else {
    none_is_on_offer(self, shelves)
  }

  claim if result is some(slot) { beats_all_earlier(self, shelves, slot) }

  @closest_among(shelves, slot => layout.is_on_display(slot))
}

// The same choice, for a customer who is shown other slots than those on display.
pub inline fn Wish.closest_among(self, shelves: Shelves, is_shown: fn(Slot) -> Bool) -> Slot? {
  var best: Slot? = none, best_distance = 0
  for slot in 0..slot_count {
    invariant if best is some(chosen) {
      is_shown(chosen)
        and shelves[chosen] is some(piece)
        and @accepts(piece)
        and best_distance == gap(self, shelves[chosen])
    }

    invariant every seen in 0..slot {
      if is_shown(seen) and shelves[seen] is some(piece) and @accepts(piece) {
        best is not none and best_distance <= gap(self, shelves[seen])
      }
    }

    piece = shelves[slot] else continue
    if not is_shown(slot) or not @accepts(piece) { continue }
    if best is none or @distance(piece) < best_distance {
      best = slot
      best_distance = @distance(piece)
    }
  }

  best
}
