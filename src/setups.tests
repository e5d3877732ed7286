// Small games for tests, in which everyone wants peaches from 40 to 60.
import random
import ./calendar { Day }
import ./customer { Customer, Wish }
import ./fitting { Fitting }
import ./fruit { Kind, Points }
import ./game { Event, Game }
import ./layout { Container, Slot, Weather }
import ./season { Order, PasserBy, Season }
import ./stall { Stall }

pub fn wanting_peaches(count: u8) -> Customer {
  Customer { name: "Ida", wish: Wish { kind: :peach, target: 50, tolerance: 10 }, count, price: 7 }
}

// Each order is a day and a number of peaches. Someone passes by on each of `passing_days`.
// `weather` is for the first days, and the rest are 20 °C.
pub fn game_with(
  peaches: [(Slot, Points)],
  orders: [(Day, u8)],
  passing_days: [Day] = [],
  weather: [Weather] = [],
) -> Game {
  var shop = Stall()
  for (slot, points) in peaches { shop.buy(:peach, points, slot, 0) }
  var ahead = Season {
    weather: [20; calendar.season_days],
    passers_by: passing_days.map(day => PasserBy { customer: wanting_peaches(1), day, hour: 3 }),
    orders: orders.map(((day, count)) => Order {
      customer: wanting_peaches(count),
      dish: :picnic,
      day,
    }),
  }

  for day, degrees in weather { ahead.weather[day] = degrees }
  Game.start(ahead, shop, random.new(1))
}

// Starts a game again, with these fittings and this much in the till.
pub fn fitted_out(opening: Game, fittings: [(Container, Fitting)], cash: u8) -> Game {
  var shop = copy opening.stall

  // A very dear lemon pays for it all. It's sold from the first slot, so that it wins any tie.
  spare = shop.shelves.find(none) else panic("the stall is full")
  shop.swap(0, spare)
  shop.buy(:lemon, 0, 0, 0)
  wish = Wish { kind: :lemon, target: 0, tolerance: 0 }
  _ = shop.serve(Customer { name: "Walt", wish, count: 1, price: 255 }, 0)
  shop.swap(0, spare)

  var played = Game.start(opening.season, shop, random.new(1))
  for (container, chosen) in fittings { played.buy_fitting(chosen, container) }
  while played.stall.cash > cash {
    played.buy(:lemon, spare)
    _ = played.compost(spare)
  }

  played
}

pub fn pass_hours(edit played: Game, hours: Int) -> List<Event> {
  var events = List<Event>()
  for _ in 0..hours { events.append(played.pass_hour()) }
  events
}

// What a player can do, for tests that draw a game at random. A fitting goes by any slot of its
// container. `hour` lets one hour pass, and `morning` the rest of the day.
pub type Deed =
  | buy(Kind, Slot)
  | move(Slot, Slot)
  | compost(Slot)
  | buy_fitting(Fitting, Slot)
  | sell_fitting(Slot)
  | hour
  | morning
