// What the coming days hold if nothing is moved. It runs a copy of the real stall, so it's exact,
// except that it knows nothing of next week's orders.
import ./calendar { Day, Hour }
import ./customer { Wish }
import ./fruit { Piece }
import ./game { Game }
import ./layout { Container, Shelves }
import ./season { Order, Season }
import ./stall { Stall }

const days_ahead = 6

// What stands between an order and a happy customer. `covered` means that the right fruit will be
// there, but in a bag or the cooler, and `poached` that a passer-by will get to it first. `short`
// means that there are too few pieces, and that it's too late to buy more.
pub type Outlook =
  | on_track
  | covered
  | poached
  | too_green
  | too_ripe
  | flyblown
  | to_buy(Int)
  | short(Int)

// The shelves at opening time, before any customer.
pub data Morning { day: Day, shelves: Shelves }

pub data Forecast { mornings: List<Morning> = [], outlooks: List<(Order, Outlook)> = [] }

// `poached` are the pieces that passers-by have bought, and `promised` has the ids of those that
// have gone to orders. `quiet` is the same stall with no passers-by.
type Rehearsal { shop: Stall, quiet: Stall, poached: List<Piece> = [], promised: Set<Size> = Set() }

// How things stand as an order's customer leaves.
data Outcome { order: Order, missing: Size, unsold: List<Piece>, poached: List<Piece> }

// `set_aside` has the ids of the pieces that orders are counting on, so that two orders never count
// on the same one.
type Adviser { played: read Game, set_aside: Set<Size> }

pub fn Forecast.new(played: Game) -> Forecast {
  var forecast = Forecast {}, outcomes = List<Outcome>()
  var rehearsal = Rehearsal { shop: played.stall, quiet: played.stall }
  orders = played.open_orders()
  for day in played.day..min(played.day + days_ahead + 1, calendar.season_days) {
    if day > played.day {
      forecast.mornings.push(Morning { day, shelves: rehearsal.shop.shelves })
    }

    for order in orders.filter(order => order.day == day) { outcomes.push(rehearsal.serve(order)) }

    first_hour = if day == played.day { played.hour } else { 0 }
    for hour in first_hour..calendar.hours_per_day { rehearsal.pass_hour(played.season, day, hour) }
  }

  // Advice has to wait until now, since a piece that's spare one day may be sold on a later one.
  var adviser = Adviser { played, set_aside: rehearsal.promised }
  for outcome in outcomes {
    forecast.outlooks.push((outcome.order, adviser.outlook(outcome)))
  }

  forecast
}

fn Rehearsal.pass_hour(edit self, ahead: Season, day: Day, hour: Hour) {
  if ahead.passing_at(day, hour) is some(passer) {
    sold = @shop.serve(passer, day)
    for sale in @shop.sales.last_items(sold) { @poached.push(sale.piece) }
  }

  @shop.pass_hour(ahead.weather[day])
  @quiet.pass_hour(ahead.weather[day])
}

fn Rehearsal.serve(edit self, order: Order) -> Outcome {
  sold = @shop.serve(order.customer, order.day)
  for sale in @shop.sales.last_items(sold) { @promised.add(sale.piece.id) }
  poached = @poached.map(piece => @if_left_alone(piece))
  _ = @quiet.serve(order.customer, order.day)
  Outcome {
    order,
    missing: order.customer.count - sold,
    unsold: @shop.shelves.filter_map(held => held),
    poached,
  }
}

// A poached piece as it would be by now, unless an earlier order would have taken it.
fn Rehearsal.if_left_alone(self, sold: Piece) -> Piece { find(@quiet.shelves, sold.id) else sold }

fn find(shelves: Shelves, id: Size) -> Piece? {
  shelves.filter_map(held => held).first_where(piece => piece.id == id)
}

fn Adviser.outlook(edit self, outcome: Outcome) -> Outlook {
  if outcome.missing == 0 { return :on_track }

  wish = outcome.order.customer.wish
  nearest = @count_on(outcome)
  if outcome.order.day == @played.day {
    return if nearest.is_empty() { :short(outcome.missing) } else { :covered }
  }

  lacking = outcome.missing - nearest.size
  ripest_new = Piece(0, wish.kind, game.least_green)
  if lacking > 0 and not @is_too_late(ripest_new, outcome.order) { return :to_buy(lacking) }

  // Part of an order is still worth saving.
  if nearest.any(piece => outcome.poached.has(piece)) { return :poached }
  if nearest.first_where(piece => not wish.accepts(piece)) is some(piece) {
    return fault(wish, piece)
  }

  if lacking > 0 { :short(lacking) } else { :covered }
}

// Sets aside the pieces that come nearest to making up what's missing, and returns them.
fn Adviser.count_on(edit self, outcome: Outcome) -> List<Piece> {
  wish = outcome.order.customer.wish
  var spare = outcome.unsold + outcome.poached
  spare.retain(piece => @could_yet_suit(piece.id, outcome.order) and not @set_aside.has(piece.id))
  spare.sort_by(
    piece => (not wish.accepts(piece), outcome.poached.has(piece), wish.distance(piece))
  )
  spare.truncate(outcome.missing)
  for piece in spare { @set_aside.add(piece.id) }
  spare
}

// Flies never leave, and a piece ripens even alone in the cooler, so no rearranging can save one
// that would be too ripe there. On the day, it has to suit as it is.
fn Adviser.could_yet_suit(self, id: Size, order: Order) -> Bool {
  wish = order.customer.wish
  var piece =
    find(@played.stall.shelves, id) else panic("the rehearsal has a piece that isn't in stock")
  if order.day == @played.day { return wish.accepts(piece) }
  if piece.kind != wish.kind or piece.is_flyblown() or @is_too_late(piece, order) { return false }

  hours = (order.day - @played.day) * calendar.hours_per_day - @played.hour
  for _ in 0..hours { piece = piece.ripened(layout.cooler_temperature, 0) }
  piece.points() <= wish.target + wish.tolerance
}

// It would still be too green after every remaining hour in the sunny tray and the thickest gas.
fn Adviser.is_too_late(self, piece: Piece, order: Order) -> Bool {
  var hurried = piece
  for day in @played.day..order.day {
    sunny = layout.temperature_at(Container.sunny_tray.first, @played.season.weather[day])
    first_hour = if day == @played.day { @played.hour } else { 0 }
    for _ in first_hour..calendar.hours_per_day {
      hurried = hurried.ripened(sunny, fruit.saturated)
    }
  }

  wish = order.customer.wish
  hurried.points() < wish.target - wish.tolerance
}

fn fault(wish: Wish, piece: Piece) -> Outlook {
  if piece.points() < wish.target - wish.tolerance {
    :too_green
  } else if piece.points() <= wish.target + wish.tolerance and piece.is_flyblown() {
    :flyblown
  } else {
    :too_ripe
  }
}
