// What the coming days hold if nothing is moved. It runs a copy of the real stall, so it's exact,
// except that it knows nothing of next week's orders.
import ./calendar { Day, Hour }
import ./climate { Climate }
import ./customer { Wish }
import ./fruit { Celsius, Gas, Piece, Points }
import ./game { Game }
import ./layout { Shelves, pieces_in }
import ./season { Order, Season }
import ./stall { Stall }

const days_ahead = 6

// What stands between an order and a happy customer. `covered` means that the right fruit will be
// there, but in a bag or the cooler, and `poached` that a passer-by will get to it first. `short`
// means that there are too few pieces, and that it's too late to buy more.
pub type Outlook =
  | on_track
  | covered
  | poached
  | too_green
  | too_ripe
  | flyblown
  | to_buy(Int)
  | short(Int)

// The shelves at opening time, before any customer.
pub data Morning { day: Day, shelves: Shelves }

pub data Forecast { mornings: List<Morning> = [], outlooks: List<(Order, Outlook)> = [] }

// `promised` has the day on which each piece has gone to an order, by its id. `quiet` is the same
// stall, but still has the pieces that passers-by have bought.
type Rehearsal { shop: Stall, quiet: Stall, promised: Map<Size, Day> = Map() }

// How things stand as an order's customer leaves.
data Outcome {
  order: Order,
  missing: Size,
  unsold: List<Piece>,
  // The pieces that passers-by have bought, as they would be by now.
  poached: List<Piece>,
  // What else the customer could have taken, had the bags and the cooler been on display for all of
  // that morning's customers.
  within_reach: List<Piece>,
}

// `spoken_for` has the day of the order that buys or counts on each piece, by the piece's id, so
// that no other order counts on it.
type Adviser { played: read Game, spoken_for: Map<Size, Day> }

pub fn Forecast.new(played: Game) -> Forecast {
  var forecast = Forecast {}, outcomes = List<Outcome>()
  var rehearsal = Rehearsal { shop: played.stall, quiet: played.stall }
  orders = played.open_orders()
  for day in played.day..min(played.day + days_ahead + 1, calendar.season_days) {
    if day > played.day {
      rehearsal.shop.pay_upkeep(day)
      forecast.mornings.push(Morning { day, shelves: rehearsal.shop.shelves })
    }

    var laid_out = pieces_in(rehearsal.shop.shelves)
    for order in orders.filter(order => order.day == day) {
      outcomes.push(rehearsal.serve(order, edit laid_out))
    }

    for hour in played.first_hour_left(day)..calendar.hours_per_day {
      rehearsal.pass_hour(played.season, day, hour)
    }
  }

  // Advice has to wait until now, since a piece that's spare one day may be sold on a later one.
  var adviser = Adviser { played, spoken_for: rehearsal.promised }

  // Every order gets the pieces that suit it before any order counts on one that doesn't.
  matches = outcomes.map(outcome => adviser.count_on_matches(outcome))
  for turn, outcome in outcomes {
    forecast.outlooks.push((outcome.order, adviser.outlook(outcome, matches[turn])))
  }

  forecast
}

fn Rehearsal.pass_hour(edit self, ahead: Season, day: Day, hour: Hour) {
  if ahead.passing_at(day, hour) is some(passer) { _ = @shop.serve(passer, day) }

  // The quiet stall takes no money, so it's the real till that decides what's on in both.
  climate = Climate(ahead.weather[day], @shop.fittings, day)
  @shop.pass_hour(climate)
  @quiet.pass_hour(climate)
}

// `laid_out` is what would be left by now if every piece were on display, in reading order.
fn Rehearsal.serve(edit self, order: Order, edit laid_out: List<Piece>) -> Outcome {
  sold = @shop.serve(order.customer, order.day)
  bought = @shop.sales.last_items(sold).map(sale => sale.piece)
  for piece in bought { @promised[piece.id] = order.day }

  // The sort is stable, so a tie goes to the first in reading order.
  wish = order.customer.wish
  choices = laid_out.filter(piece => wish.accepts(piece)).sorted_by(piece => wish.distance(piece))
  laid_out.retain(piece => not choices.first_items(order.customer.count).has(piece))

  // If the customer chose again at the quiet stall, they might take a poached piece instead.
  for slot in 0..layout.slot_count {
    if @quiet.shelves[slot] is some(piece) and @promised.has(piece.id) {
      _ = @quiet.compost(slot, order.day) catch _ { panic("a full slot was found empty") }
    }
  }

  Outcome {
    order,
    missing: order.customer.count - sold,
    unsold: pieces_in(@shop.shelves),
    poached: pieces_in(@quiet.shelves).filter(piece => find(@shop.shelves, piece.id) is none),
    within_reach: choices.filter(piece => not bought.has(piece)),
  }
}

fn find(shelves: Shelves, id: Size) -> Piece? {
  pieces_in(shelves).first_where(piece => piece.id == id)
}

// `matches` are the pieces that the order already counts on, which suit it as they lie.
fn Adviser.outlook(edit self, outcome: Outcome, matches: List<Piece>) -> Outlook {
  if outcome.missing == 0 { return :on_track }
  if outcome.order.day == @played.day {
    return if matches.is_empty() { :short(outcome.missing) } else { :covered }
  }

  wish = outcome.order.customer.wish
  amiss = @spare(outcome)
    .filter(piece => not wish.accepts(piece) and could_yet_suit(@played, piece, outcome.order))
  nearest = @count_on(matches + amiss, outcome)
  lacking = outcome.missing - nearest.size
  ripest_new = Piece(0, wish.kind, game.least_green)
  if lacking > 0 and not is_too_late(@played, ripest_new, outcome.order) { return :to_buy(lacking) }

  // Part of an order is still worth saving.
  if nearest.any(piece => outcome.poached.has(piece)) { return :poached }
  if nearest.first_where(piece => not wish.accepts(piece)) is some(piece) {
    return fault(wish, piece)
  }

  if lacking > 0 { :short(lacking) } else { :covered }
}

// An earlier customer may prefer a hidden piece once it's out, so an order counts on only as many
// as it would gain, starting with those that would be left for it.
fn Adviser.count_on_matches(edit self, outcome: Outcome) -> List<Piece> {
  suiting = @spare(outcome).filter(piece => outcome.order.customer.wish.accepts(piece))
  var hidden = suiting.filter(piece => outcome.unsold.has(piece))
  hidden.sort_by(piece => not outcome.within_reach.has(piece))
  hidden.truncate(
    outcome.within_reach.count(piece => not @is_needed_before(piece, outcome.order.day))
  )
  @count_on(hidden + suiting.filter(piece => outcome.poached.has(piece)), outcome)
}

fn Adviser.is_needed_before(self, piece: Piece, day: Day) -> Bool {
  @spoken_for.get(piece.id) is some(needed) and needed < day
}

// The pieces that no order has yet, nearest first, and with the poached ones last.
fn Adviser.spare(self, outcome: Outcome) -> List<Piece> {
  wish = outcome.order.customer.wish
  var pieces = outcome.unsold + outcome.poached
  pieces.retain(piece => not @spoken_for.has(piece.id))
  pieces.sort_by(piece => (outcome.poached.has(piece), wish.distance(piece)))
  pieces
}

// Sets aside the first of these pieces, as many as are missing, and returns them.
fn Adviser.count_on(edit self, take pieces: List<Piece>, outcome: Outcome) -> List<Piece> {
  pieces.truncate(outcome.missing)
  for piece in pieces { @spoken_for[piece.id] = outcome.order.day }
  pieces
}

// Whether any rearranging might still make a piece suit an order. Flies never leave, so a ruined
// one can't be saved. `foreseen` is the piece as it will be on the order's day.
fn could_yet_suit(played: Game, foreseen: Piece, order: Order) -> Bool {
  wish = order.customer.wish
  piece = find(played.stall.shelves, foreseen.id)
    else panic("the rehearsal has a piece that isn't in stock")
  piece.kind == wish.kind
    and not piece.is_flyblown()
    and not is_too_late(played, piece, order)
    and at_slowest(played, piece, foreseen, order.day) <= wish.highest()
}

fn is_too_late(played: Game, piece: Piece, order: Order) -> Bool {
  at_fastest(played, piece, order.day) < order.customer.wish.lowest()
}

// How ripe a piece would be on that morning, in the warmest container and the thickest gas.
fn at_fastest(played: Game, piece: Piece, due: Day) -> Points {
  ripeness_by(played, piece, due, fruit.saturated, day => {
    climate.warmest(played.season.weather[day], played.stall.fittings)
  })
}

// How ripe a piece would be on that morning, alone in the cooler. If it's there already, `foreseen`
// is the exact answer. Otherwise this is an estimate, which leaves out the piece's own gas.
fn at_slowest(played: Game, piece: Piece, foreseen: Piece, due: Day) -> Points {
  cooler = layout.Container.cooler
  if pieces_in(played.stall.shelves[cooler.first..cooler.first + cooler.size]) == [piece] {
    foreseen.points()
  } else {
    ripeness_by(played, piece, due, 0, _ => layout.cooler_temperature)
  }
}

// How ripe a piece would be on that morning, after every hour that's left in these conditions.
fn ripeness_by(
  played: Game,
  piece: Piece,
  due: Day,
  gas: Gas,
  temperature_on: fn(Day) -> Celsius,
) -> Points {
  var later = piece
  for day in played.day..due {
    temperature = temperature_on(day)
    for _ in played.first_hour_left(day)..calendar.hours_per_day {
      later = later.ripened(temperature, gas)
    }
  }

  later.points()
}

// Why a piece of the right kind won't do.
fn fault(wish: Wish, piece: Piece) -> Outlook {
  if piece.points() < wish.lowest() {
    :too_green
  } else if piece.points() <= wish.highest() and piece.is_flyblown() {
    :flyblown
  } else {
    :too_ripe
  }
}
