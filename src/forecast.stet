// What the coming days hold if nothing is moved. It runs a copy of the real stall, so it's exact,
// except that it knows nothing of next week's orders. src/outlook.stet turns it into advice.
import ./calendar { Day, Hour }
import ./climate { Climate }
import ./fruit { Piece }
import ./game { Game }
import ./layout { Shelves, find_piece, pieces_in }
import ./outlook { Outcome, Outlook }
import ./season { Order, Season }
import ./stall { Stall }

const days_ahead = 6

// The shelves at opening time, before any customer.
pub data Morning { day: Day, shelves: Shelves }

pub data Forecast { mornings: List<Morning> = [], outlooks: List<(Order, Outlook)> = [] }

// `quiet` is the same stall, but still has the pieces that passers-by have bought.
type Rehearsal { shop: Stall, quiet: Stall }

pub fn Forecast.new(played: Game) -> Forecast {
  var forecast = Forecast {}, outcomes = List<Outcome>()
  var rehearsal = Rehearsal { shop: played.stall, quiet: played.stall }
  orders = played.open_orders()
  for day in played.day..min(played.day + days_ahead + 1, calendar.season_days) {
    if day > played.day {
      rehearsal.shop.pay_upkeep(day)
      forecast.mornings.push(Morning { day, shelves: rehearsal.shop.shelves })
    }

    var laid_out = pieces_in(rehearsal.shop.shelves)
    for order in orders.filter(order => order.day == day) {
      outcomes.push(rehearsal.serve(order, edit laid_out))
    }

    for hour in played.first_hour_left(day)..calendar.hours_per_day {
      rehearsal.pass_hour(played.season, day, hour)
    }
  }

  // Advice has to wait until now, since a piece that's spare one day may be sold on a later one.
  forecast.outlooks = outlook.advise(played, outcomes)
  forecast
}

fn Rehearsal.pass_hour(edit self, ahead: Season, day: Day, hour: Hour) {
  if ahead.passing_at(day, hour) is some(passer) { _ = @shop.serve(passer, day) }

  // The quiet stall takes no money, so it's the real till that decides what's on in both.
  climate = Climate(ahead.weather[day], @shop.fittings, day)
  @shop.pass_hour(climate)
  @quiet.pass_hour(climate)
}

// `laid_out` is what would be left by now if every piece were on display, in reading order.
fn Rehearsal.serve(edit self, order: Order, edit laid_out: List<Piece>) -> Outcome {
  sold = @shop.serve(order.customer, order.day)
  bought = @shop.sales.last_items(sold).map(sale => sale.piece)

  // The sort is stable, so a tie goes to the first in reading order.
  wish = order.customer.wish
  choices = laid_out.filter(piece => wish.accepts(piece)).sorted_by(piece => wish.distance(piece))
  laid_out.retain(piece => not choices.first_items(order.customer.count).has(piece))

  // If the customer chose again at the quiet stall, they might take a poached piece instead.
  for slot in 0..layout.slot_count {
    if @quiet.shelves[slot] is some(piece) and bought.any(gone => gone.id == piece.id) {
      _ = @quiet.compost(slot, order.day) catch _ { panic("a full slot was found empty") }
    }
  }

  Outcome {
    order,
    sold: bought,
    unsold: pieces_in(@shop.shelves),
    poached: pieces_in(@quiet.shelves).filter(piece => find_piece(@shop.shelves, piece.id) is none),
    within_reach: choices.filter(piece => not bought.has(piece)),
  }
}
