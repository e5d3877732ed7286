// What the coming days hold if nothing is moved. It runs a copy of the real stall, so it's exact,
// except that it knows nothing of next week's orders. src/outlook.stet turns it into advice.
import ./air { Air }
import ./calendar { Day }
import ./climate { Climate }
import ./customer { Customer }
import ./fruit { Piece }
import ./game { Game }
import ./layout { Shelves, find_piece, pieces_in }
import ./outlook { Outcome, Outlook }
import ./season { Order }
import ./stall { Stall }

const days_ahead = 6

// The shelves at opening time, before any customer.
pub data Morning { day: Day, shelves: Shelves }

pub data Forecast { mornings: List<Morning>, outlooks: List<(Order, Outlook)> }

// The stall as it would be if no passer-by came, which shows what a poached piece would become.
type QuietStall { shelves: Shelves, air: Air }

// The stall as it would be for one morning if the bags and the cooler were on display, which shows
// what putting fruit out would gain.
type OpenStall { shelves: Shelves }

pub fn Forecast.new(played: Game) -> Forecast {
  var mornings = List<Morning>(), outcomes = List<Outcome>()
  var shop = copy played.stall, quiet = QuietStall { shelves: shop.shelves, air: shop.air }
  orders = played.open_orders()
  for day in played.day..min(played.day + days_ahead + 1, calendar.season_days) {
    if day > played.day {
      shop.pay_upkeep(day)
      mornings.push(Morning { day, shelves: shop.shelves })
    }

    var open = OpenStall { shelves: shop.shelves }
    for order in orders.filter(order => order.day == day) {
      outcomes.push(serve(order, edit shop, edit quiet, edit open))
    }

    // The quiet stall has no till, so it's the real one that decides which fittings are on in both.
    climate = Climate(played.season.weather[day], shop.fittings, day)
    for hour in played.first_hour_left(day)..calendar.hours_per_day {
      if played.season.passing_at(day, hour) is some(passer) { _ = shop.serve(passer, day) }
      shop.pass_hour(climate)
      quiet.pass_hour(climate)
    }
  }

  // Advice has to wait until now, since a piece that's spare one day may be sold on a later one.
  Forecast { mornings, outlooks: outlook.advise(played, outcomes) }
}

fn serve(order: Order, edit shop: Stall, edit quiet: QuietStall, edit open: OpenStall) -> Outcome {
  count = shop.serve(order.customer, order.day)
  sold = shop.sales.last_items(count).map(sale => sale.piece)
  quiet.remove(sold)
  offered = open.serve(order.customer)
  Outcome {
    order,
    sold,
    unsold: pieces_in(shop.shelves),
    poached: quiet.pieces_missing_from(shop.shelves),
    within_reach: offered.filter(piece => not sold.has(piece)),
  }
}

fn QuietStall.pass_hour(edit self, climate: Climate) {
  (@shelves, @air) = stall.after_hour(@shelves, @air, climate)
}

// An order takes the same pieces here as from the real stall. If its customer chose again, they
// might take a poached piece instead.
fn QuietStall.remove(edit self, sold: [Piece]) {
  for edit held in @shelves {
    if sold.any(piece => held?.id == piece.id) { held = none }
  }
}

fn QuietStall.pieces_missing_from(self, real: Shelves) -> List<Piece> {
  pieces_in(@shelves).filter(piece => find_piece(real, piece.id) is none)
}

// Lets a customer choose, and returns all of the acceptable pieces that they had to choose from.
fn OpenStall.serve(edit self, buyer: Customer) -> List<Piece> {
  offered = pieces_in(@shelves).filter(piece => buyer.wish.accepts(piece))
  for _ in 0..buyer.count {
    slot = buyer.wish.closest_among(@shelves, _ => true) else break
    @shelves[slot] = none
  }

  offered
}
