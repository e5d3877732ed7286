// What the coming days hold if nothing is moved. It runs a copy of the real stall, so it's exact,
// except that it knows nothing of next week's orders.
import ./calendar { Day, Hour }
import ./customer { Wish }
import ./fruit { Piece }
import ./game { Game }
import ./layout { Shelves }
import ./season { Order, Season }
import ./stall { Stall }

const days_ahead = 6

// What stands between an order and a happy customer. `covered` means that the right fruit will be
// there, but in a bag or the cooler, and `poached` that a passer-by will get to it first.
pub type Outlook = on_track | covered | poached | too_green | too_ripe | flyblown | to_buy(Int)

// The shelves at opening time, before any customer.
pub data Morning { day: Day, shelves: Shelves }

pub data Forecast { mornings: List<Morning> = [], outlooks: List<(Order, Outlook)> = [] }

// `poached` are the pieces that passers-by will buy. `set_aside` has the ids of those that earlier
// orders are counting on, so that two orders never count on the same one.
type Rehearsal {
  present: Shelves,
  shop: Stall,
  poached: List<Piece> = [],
  set_aside: Set<Size> = Set(),
}

pub fn Forecast.new(played: Game) -> Forecast {
  var forecast = Forecast {}
  var rehearsal = Rehearsal { present: played.stall.shelves, shop: played.stall }
  orders = played.open_orders()
  for day in played.day..min(played.day + days_ahead + 1, calendar.season_days) {
    if day > played.day {
      forecast.mornings.push(Morning { day, shelves: rehearsal.shop.shelves })
    }

    for order in orders.filter(order => order.day == day) {
      forecast.outlooks.push((order, rehearsal.serve(order)))
    }

    first_hour = if day == played.day { played.hour } else { 0 }
    for hour in first_hour..calendar.hours_per_day { rehearsal.pass_hour(played.season, day, hour) }
  }

  forecast
}

fn Rehearsal.pass_hour(edit self, ahead: Season, day: Day, hour: Hour) {
  if ahead.passing_at(day, hour) is some(passer) {
    sold = @shop.serve(passer, day)
    for sale in @shop.sales.last_items(sold) { @poached.push(sale.piece) }
  }

  @shop.pass_hour(ahead.weather[day])
}

fn Rehearsal.serve(edit self, order: Order) -> Outlook {
  wish = order.customer.wish
  missing = order.customer.count - @shop.serve(order.customer, order.day)
  if missing == 0 { return :on_track }

  nearest = @count_on(missing, @shop.shelves.filter_map(held => held) + @poached, wish)
  if nearest.size < missing { return :to_buy(missing - nearest.size) }
  if nearest.any(piece => @poached.has(piece)) { return :poached }
  fault(wish, nearest.first_where(piece => not wish.accepts(piece)) else return :covered)
}

// Sets aside up to `count` of the pieces that come nearest to the wish, and returns them.
fn Rehearsal.count_on(edit self, count: Size, pieces: [Piece], wish: Wish) -> List<Piece> {
  var spare =
    pieces.filter(piece => @could_yet_suit(piece.id, wish) and not @set_aside.has(piece.id))
  spare.sort_by(piece => (not wish.accepts(piece), @poached.has(piece), wish.distance(piece)))
  spare.truncate(count)
  for piece in spare { @set_aside.add(piece.id) }
  spare
}

// Ripeness and flies never go back, so no rearranging can save a piece that's already past it.
fn Rehearsal.could_yet_suit(self, id: Size, wish: Wish) -> Bool {
  @present.any(
    held => held is some(piece)
      and piece.id == id
      and piece.kind == wish.kind
      and piece.points() <= wish.target + wish.tolerance
      and not piece.is_flyblown()
  )
}

fn fault(wish: Wish, piece: Piece) -> Outlook {
  if piece.points() < wish.target - wish.tolerance {
    :too_green
  } else if piece.points() <= wish.target + wish.tolerance and piece.is_flyblown() {
    :flyblown
  } else {
    :too_ripe
  }
}
