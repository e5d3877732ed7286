// What happens at the stall, in words.
import ./fruit { Kind, Piece }
import ./layout { Slot }
import ./stall { Refusal }

pub type Tone = plain | good | bad
pub data Line { text: Text, tone: Tone = :plain }

pub fn pieces(count: Int, kind: Kind) -> Text {
  count.with_noun(kind.name, if kind == :peach { "peaches" } else { "{kind.name}s" })
}

fn place(slot: Slot) -> Text { "the {layout.container_of(slot).title.lower_ascii()}" }

pub fn bought(kind: Kind, slot: Slot) -> Line {
  Line { text: "Bought a green {kind.name} for {place(slot)}. -${kind.cost}" }
}

pub fn composted(piece: Piece) -> Line {
  Line { text: "Composted a {piece.stage().name} {piece.kind.name}." }
}

pub fn refused(refusal: Refusal, slot: Slot) -> Line {
  text: Text = match refusal {
    :slot_taken => "There's no room in {place(slot)}."
    :slot_empty => "There's no fruit there."
    :too_dear => "You can't afford that."
  }

  Line { text, tone: :bad }
}
