// The advice beside each order. src/forecast.stet says what each customer will find, and all of the
// rules for what to make of that are here.
import ./calendar { Day }
import ./climate
import ./customer { Wish }
import ./fruit { Celsius, Gas, Piece, Points }
import ./game { Game }
import ./layout { find_piece, pieces_in }
import ./season { Order }

// What stands between an order and a happy customer. `covered` means that the right fruit will be
// there, but in a bag or the cooler, and `poached` that a passer-by will get to it first. `short`
// means that there are too few pieces, and that it's too late to buy more.
pub type Outlook =
  | on_track
  | covered
  | poached
  | too_green
  | too_ripe
  | flyblown
  | to_buy(Int)
  | short(Int)

// How things will stand as an order's customer leaves. Each piece is as it will be that morning.
pub data Outcome {
  order: Order,
  sold: List<Piece>,
  unsold: List<Piece>,
  // The pieces that passers-by have bought, as they would be by now.
  poached: List<Piece>,
  // What else the customer could have taken, had the bags and the cooler been on display for all of
  // that morning's customers.
  within_reach: List<Piece>,
} where sold.size <= order.customer.count

fn Outcome.missing(self) -> Size { @order.customer.count - @sold.size }

// `spoken_for` has the day of the order that buys or counts on each piece, by the piece's id, so
// that no other order counts on it.
type Adviser { played: read Game, spoken_for: Map<Size, Day> = Map() }

// The pieces are shared out in three rounds, each of which goes through the orders in turn.
pub fn advise(played: Game, outcomes: [Outcome]) -> List<(Order, Outlook)> {
  var adviser = Adviser { played }

  // First, every order keeps the pieces that its customer will buy as things stand.
  for outcome in outcomes { adviser.set_aside(outcome.sold, outcome.order) }

  // Next, it counts on those that suit it as they lie, but will be hidden or poached.
  matches = outcomes.map(outcome => adviser.count_on_matches(outcome))

  // Only then does any order count on a piece that doesn't suit it.
  List.filled_by(outcomes.size, turn => {
    outcome = outcomes[turn]
    counted_on = adviser.top_up(outcome, matches[turn])
    (outcome.order, judge(played, outcome, counted_on))
  })
}

// `counted_on` is what an order has been given toward the pieces that it's missing. The first
// outlook that applies is the one that's shown.
fn judge(played: Game, outcome: Outcome, counted_on: [Piece]) -> Outlook {
  (order, wish) = (outcome.order, outcome.order.customer.wish)
  if outcome.missing() == 0 { return :on_track }

  // On the day, all that's left to do is to put fruit out, even if that won't fill the order.
  if order.day == played.day {
    return if counted_on.is_empty() { :short(outcome.missing()) } else { :covered }
  }

  lacking = outcome.missing() - counted_on.size
  ripest_new = Piece(0, wish.kind, game.least_green)
  if lacking > 0 and not is_too_late(played, ripest_new, order) { return :to_buy(lacking) }

  // Part of an order is still worth saving.
  if counted_on.any(piece => outcome.poached.has(piece)) { return :poached }
  if counted_on.first_where(piece => not wish.accepts(piece)) is some(piece) {
    return fault(wish, piece)
  }

  if lacking > 0 { :short(lacking) } else { :covered }
}

// Why a piece of the right kind won't do.
fn fault(wish: Wish, piece: Piece) -> Outlook {
  if piece.points() < wish.lowest() {
    :too_green
  } else if piece.points() <= wish.highest() and piece.is_flyblown() {
    :flyblown
  } else {
    :too_ripe
  }
}

// An earlier customer may prefer a hidden piece once it's out, so an order counts on only as many
// as it would gain, starting with those that would be left for it.
fn Adviser.count_on_matches(edit self, outcome: Outcome) -> List<Piece> {
  suiting = @spare(outcome).filter(piece => outcome.order.customer.wish.accepts(piece))
  var hidden = suiting.filter(piece => outcome.unsold.has(piece))
  hidden.sort_by(piece => not outcome.within_reach.has(piece))
  hidden.truncate(
    outcome.within_reach.count(piece => not @is_needed_before(piece, outcome.order.day))
  )
  @count_on(hidden + suiting.filter(piece => outcome.poached.has(piece)), outcome)
}

fn Adviser.is_needed_before(self, piece: Piece, day: Day) -> Bool {
  @spoken_for.get(piece.id) is some(needed) and needed < day
}

// Adds to an order's `matches` the pieces that don't suit it as they lie, but could be made to.
// On its own day there's no time for that.
fn Adviser.top_up(edit self, outcome: Outcome, matches: List<Piece>) -> List<Piece> {
  order = outcome.order
  if matches.size == outcome.missing() or order.day == @played.day { return matches }
  amiss = @spare(outcome).filter(
    piece => not order.customer.wish.accepts(piece) and could_yet_suit(@played, piece, order)
  )
  @count_on(matches + amiss, outcome)
}

// The pieces that no order has yet, nearest first, and with the poached ones last.
fn Adviser.spare(self, outcome: Outcome) -> List<Piece> {
  wish = outcome.order.customer.wish
  var pieces = outcome.unsold + outcome.poached
  pieces.retain(piece => not @spoken_for.has(piece.id))
  pieces.sort_by(piece => (outcome.poached.has(piece), wish.distance(piece)))
  pieces
}

// Sets aside the first of these pieces, as many as are missing, and returns them.
fn Adviser.count_on(edit self, take pieces: List<Piece>, outcome: Outcome) -> List<Piece> {
  pieces.truncate(outcome.missing())
  @set_aside(pieces, outcome.order)
  pieces
}

fn Adviser.set_aside(edit self, pieces: [Piece], order: Order) {
  for piece in pieces { @spoken_for[piece.id] = order.day }
}

// Whether any rearranging might still make a piece suit an order. Flies never leave, so a ruined
// one can't be saved. `foreseen` is the piece as it will be on the order's day.
fn could_yet_suit(played: Game, foreseen: Piece, order: Order) -> Bool {
  wish = order.customer.wish
  piece = find_piece(played.stall.shelves, foreseen.id)
    else panic("the forecast has a piece that isn't in stock")
  piece.kind == wish.kind
    and not piece.is_flyblown()
    and not is_too_late(played, piece, order)
    and at_slowest(played, piece, foreseen, order.day) <= wish.highest()
}

fn is_too_late(played: Game, piece: Piece, order: Order) -> Bool {
  at_fastest(played, piece, order.day) < order.customer.wish.lowest()
}

// How ripe a piece would be on that morning, in the warmest container and the thickest gas.
fn at_fastest(played: Game, piece: Piece, due: Day) -> Points {
  ripeness_by(played, piece, due, fruit.saturated, day => {
    climate.warmest(played.season.weather[day], played.stall.fittings)
  })
}

// How ripe a piece would be on that morning, alone in the cooler. If it's there already, `foreseen`
// is the exact answer. Otherwise this is an estimate, which leaves out the piece's own gas.
fn at_slowest(played: Game, piece: Piece, foreseen: Piece, due: Day) -> Points {
  cooler = layout.Container.cooler
  if pieces_in(played.stall.shelves[cooler.first..cooler.first + cooler.size]) == [piece] {
    foreseen.points()
  } else {
    ripeness_by(played, piece, due, 0, _ => layout.cooler_temperature)
  }
}

// How ripe a piece would be on that morning, after every hour that's left in these conditions.
fn ripeness_by(
  played: Game,
  piece: Piece,
  due: Day,
  gas: Gas,
  temperature_on: fn(Day) -> Celsius,
) -> Points {
  var later = piece
  for day in played.day..due {
    temperature = temperature_on(day)
    for _ in played.first_hour_left(day)..calendar.hours_per_day {
      later = later.ripened(temperature, gas)
    }
  }

  later.points()
}
