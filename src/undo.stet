// The changes that the player can take back.
import ./fitting { Fitting }
import ./fruit { Kind, Piece }
import ./game { Game }
import ./layout { Slot, container_of }
import ./stall

// A fitting's slot is any of its container's.
pub type Change =
  | bought(Kind, Slot)
  | moved(from: Slot, to: Slot)
  | composted(Piece, Slot)
  | fitting_bought(Fitting, Slot)
  | fitting_sold(Fitting, Slot)

// It keeps the whole game, so that nothing remembers the change, not even the wholesaler.
pub data Step { change: Change, before: Game }

// That one change is what has happened since: no time has passed, and no customer has come.
pub spec fn Step.leads_to(self, after: Game) -> Bool {
  (was, now, day) = (@before.stall, after.stall, after.day)
  is_made = match @change {
    :bought(kind, slot) => stall.is_purchase(was, now, kind, slot, day)
    :moved(from, to) => stall.is_swap(was, now, from, to)
    :composted(_, slot) => stall.is_composting(was, now, slot, day)
    :fitting_bought(chosen, slot) =>
      stall.is_fitting_bought(was, now, chosen, container_of(slot), day)
    :fitting_sold(_, slot) => stall.is_fitting_sold(was, now, container_of(slot), day)
  }

  is_made
    and (@before.day, @before.hour, @before.goodwill, @before.visits, @before.ending)
      == (after.day, after.hour, after.goodwill, after.visits, after.ending)
}
