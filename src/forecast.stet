// What the coming days hold if nothing is moved. It runs a copy of the real stall, so it's exact,
// except that it knows nothing of passers-by or of next week's orders.
import ./calendar { Day }
import ./customer { Wish }
import ./fruit { Piece }
import ./game { Game }
import ./layout { Shelves }
import ./season { Order }

const days_ahead = 6

// What stands between an order and a happy customer. `covered` means that the right fruit will be
// there, but in a bag or the cooler.
pub type Outlook = on_track | covered | too_green | too_ripe | flyblown | to_buy(Int)

// The shelves at opening time, before any customer.
pub data Morning { day: Day, shelves: Shelves }

pub data Forecast { mornings: List<Morning> = [], outlooks: List<(Order, Outlook)> = [] }

pub fn Forecast.new(played: Game) -> Forecast {
  var forecast = Forecast {}, shop = copy played.stall, set_aside = Set<Size>()
  orders = played.open_orders()
  for day in played.day..min(played.day + days_ahead + 1, calendar.season_days) {
    if day > played.day {
      forecast.mornings.push(Morning { day, shelves: shop.shelves })
    }

    for order in orders.filter(order => order.day == day) {
      missing = order.customer.count - shop.serve(order.customer, day)
      forecast.outlooks.push(
        (order, outlook(order.customer.wish, missing, shop.shelves, edit set_aside))
      )
    }

    first_hour = if day == played.day { played.hour } else { 0 }
    for _ in first_hour..calendar.hours_per_day { shop.pass_hour(played.season.weather[day]) }
  }

  forecast
}

// Explains why a customer would leave `missing` pieces short. `set_aside` has the ids of the pieces
// that earlier orders are counting on, so that two orders never count on the same one.
fn outlook(wish: Wish, missing: Size, shelves: Shelves, edit set_aside: Set<Size>) -> Outlook {
  if missing == 0 { return :on_track }

  spare = shelves
    .filter_map(held => held)
    .filter(piece => piece.kind == wish.kind and not set_aside.has(piece.id))
  ranked = spare.sorted_by(piece => (not wish.accepts(piece), wish.distance(piece)))
  nearest = ranked.first_items(missing)
  for piece in nearest { set_aside.add(piece.id) }

  if nearest.size < missing { return :to_buy(missing - nearest.size) }
  fault(wish, nearest.first_where(piece => not wish.accepts(piece)) else return :covered)
}

fn fault(wish: Wish, piece: Piece) -> Outlook {
  if piece.points() < wish.target - wish.tolerance {
    :too_green
  } else if piece.points() <= wish.target + wish.tolerance and piece.is_flyblown() {
    :flyblown
  } else {
    :too_ripe
  }
}
