// What happens at the stall, in words.
import ./calendar
import ./fitting { Fitting }
import ./fruit { Kind, Piece }
import ./game { Ending, Event, Game, Visit }
import ./layout { Container, Slot }
import ./stall { Refusal }
import ./undo { Change }

pub type Tone = plain | notice | good | bad
pub data Line { text: Text, tone: Tone = :plain }

pub fn pieces(count: Int, kind: Kind) -> Text {
  count.with_noun(kind.name, if kind == :peach { "peaches" } else { "{kind.name}s" })
}

fn place(slot: Slot) -> Text { "the {layout.container_of(slot).title.lower_ascii()}" }

// A move isn't news, since the player can see it.
pub fn made(change: Change) -> Line? {
  text: Text = match change {
    :bought(kind, slot) => "Bought a green {kind.name} for {place(slot)}. -${kind.cost}"
    :moved(_, _) => return none
    :composted(piece, _) => "Composted a {piece.stage().name} {piece.kind.name}."
    :fitting_bought(chosen, slot) => "{chosen.title} bought for {place(slot)}. -${chosen.price}"
    :fitting_sold(sold, slot) => "{sold.title} sold from {place(slot)}. +${sold.resale()}"
  }

  Line { text }
}

pub fn taken_back(change: Change) -> Line {
  what: Text = match change {
    :bought(kind, slot) => "buying the {kind.name} for {place(slot)}. +${kind.cost}"
    :moved(from, to) if place(from) == place(to) => "the move within {place(from)}."
    :moved(from, to) => "the move from {place(from)} to {place(to)}."
    :composted(piece, slot) => "composting the {piece.kind.name} from {place(slot)}."
    :fitting_bought(chosen, slot) =>
      "buying the {chosen.title.lower_ascii()} for {place(slot)}. +${chosen.price}"
    :fitting_sold(sold, slot) =>
      "selling the {sold.title.lower_ascii()} from {place(slot)}. -${sold.resale()}"
  }

  Line { text: "Took back {what}", tone: :notice }
}

pub fn nothing_to_take_back() -> Line {
  Line {
    text: "There's nothing to take back. A change is final once the clock moves on.",
    tone: :bad,
  }
}

pub fn refused(refusal: Refusal, slot: Slot) -> Line {
  text: Text = match refusal {
    :slot_taken => "There's no room in {place(slot)}."
    :slot_empty => "There's no fruit there."
    :too_dear => "You can't afford that."
    :already_fitted => "There's already a fitting in {place(slot)}. Sell it first."
    :does_not_fit => "That doesn't fit {place(slot)}."
    :no_fitting => "There's nothing to sell in {place(slot)}."
  }

  Line { text, tone: :bad }
}

pub fn morning(played: Game) -> Line {
  orders = played.open_orders()
  waiting = orders.filter(order => order.day == played.day).map(order => order.customer.name)
  agenda: Text = if played.day == calendar.sunday_of(played.week()) {
    "This week's orders are in."
  } else if waiting.is_empty() {
    "No orders are due today."
  } else {
    "Waiting for you to open: {waiting.join(", ")}."
  }

  Line { text: "{calendar.name(played.day)} morning, {played.weather()}°. {agenda}", tone: :notice }
}

// One line for each kind of fitting that's off, so that they all fit under the stall.
pub fn outages(played: Game) -> List<Line> {
  Fitting.all.filter_map(unpaid => outage(played, unpaid))
}

fn outage(played: Game, unpaid: Fitting) -> Line? {
  containers = Container.all.filter(container => {
    played.stall.fitted_in(container) is some(fitted)
      and fitted.fitting == unpaid
      and not fitted.is_on(played.day)
  })

  text: Text = match containers {
    [] => return none
    [only] =>
      "{unpaid.title} off in {place(only.first)}: the till couldn't pay today's ${unpaid.upkeep}."
    else => "{unpaid.title}s off: {containers.map(each => each.title.lower_ascii()).join(", ")}"
  }

  Line { text, tone: :bad }
}

pub fn about(event: Event) -> Line {
  match event {
    :visit(visit) => about_visit(visit)
    :passing_sale(kind) => Line {
      text: "A passer-by bought {pieces(1, kind)}. +${kind.price}",
      tone: :good,
    }
    :rotted(slot, piece) => Line {
      text: "One {piece.kind.name} has rotted in {place(slot)}.",
      tone: :bad,
    }
    :flyblown(slot, piece) => Line {
      text: "Flies have ruined one {piece.kind.name} in {place(slot)}.",
      tone: :bad,
    }
  }
}

pub fn about_visit(visit: Visit) -> Line {
  buyer = visit.order.customer
  wanted = "{pieces(buyer.count, buyer.wish.kind)} for {visit.order.dish.title}"
  paid = "+${visit.paid()}"
  if not visit.is_disappointment() {
    Line { text: "{buyer.name} took {wanted}. {paid}", tone: :good }
  } else if visit.sold > 0 {
    Line { text: "{buyer.name} wanted {wanted}, and found only {visit.sold}. {paid}", tone: :bad }
  } else {
    Line { text: "{buyer.name} wanted {wanted}, and left with nothing.", tone: :bad }
  }
}

table rank(orders_filled: Size) -> Str {
  0..=23  => "Still a bit green"
  24..=29 => "Coming along nicely"
  30..=35 => "Pick of the bunch"
  else    => "Top banana"
}

pub fn verdict(ending: Ending, played: Game) -> Line {
  filled = played.visits.count(visit => not visit.is_disappointment())
  score = "{filled} of {played.visits.size} orders filled, ${played.stall.cash} in the till"
  match ending {
    :season_over => Line { text: "Season over: {score}. {rank(filled)}!", tone: :good }
    :goodwill_gone => Line { text: "Everyone has given up on you: {score}.", tone: :bad }
  }
}
