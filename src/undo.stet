// The changes that the player can take back.
import ./fitting { Fitting }
import ./fruit { Kind, Piece }
import ./game { Game }
import ./layout { Slot }

// A fitting's slot is any of its container's.
pub type Change =
  | bought(Kind, Slot)
  | moved(from: Slot, to: Slot)
  | composted(Piece, Slot)
  | fitting_bought(Fitting, Slot)
  | fitting_sold(Fitting, Slot)

// It keeps the whole game, so that nothing remembers the change, not even the wholesaler.
pub data Step { change: Change, before: Game }
