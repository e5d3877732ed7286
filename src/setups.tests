// Small games for tests, and ways to play them.
import random
import ./calendar { Day }
import ./customer { Customer, Wish }
import ./fitting { Fitting }
import ./fruit { Kind, Points }
import ./game { Event, Game }
import ./layout { Container, Slot, Weather }
import ./season { Order, PasserBy, Season }
import ./stall { Stall }

// Ida pays what an order does. Unless she's told otherwise, she takes anything from 40 to 60.
pub fn wanting(kind: Kind, count: u8, target: Points = 50, tolerance: Points = 10) -> Customer {
  Customer { name: "Ida", wish: Wish { kind, target, tolerance }, count, price: kind.price + 2 }
}

// A game whose stock is all of one kind, and which has only these customers. A piece is left out if
// its slot is taken. `weather` is for the first days, and the rest are 20 °C.
pub fn small_game(
  kind: Kind,
  stock: [(Slot, Points)],
  orders: [(Day, Customer)],
  passers_by: [(Day, Customer)] = [],
  weather: [Weather] = [],
) -> Game {
  var shop = Stall()
  for (slot, points) in stock {
    if shop.shelves[slot] is none { shop.buy(kind, points, slot, 0) }
  }

  var ahead = Season {
    weather: [20; calendar.season_days],
    orders: orders.map(((day, customer)) => Order { customer, dish: :picnic, day }),
    passers_by: passers_by.map(((day, customer)) => PasserBy { customer, day, hour: 3 }),
  }

  ahead.orders.sort_by(order => order.day)
  for day, degrees in weather { ahead.weather[day] = degrees }
  Game.start(ahead, shop, random.new(1))
}

// A small game in which everyone wants peaches from 40 to 60. Each order is a day and a number of
// them, and someone passes by for one on each of `passing_days`.
pub fn game_with(
  peaches: [(Slot, Points)],
  orders: [(Day, u8)],
  passing_days: [Day] = [],
  weather: [Weather] = [],
) -> Game {
  customers = orders.map(((day, count)) => (day, wanting(:peach, count)))
  passers_by = passing_days.map(day => (day, wanting(:peach, 1)))
  small_game(:peach, peaches, customers, passers_by, weather)
}

// The parts of a week of lemons, in ranges that suit drawing them at random.
pub type Weekday = Int where 1 <= it <= 6
pub type Count = u8 where 1 <= it <= 3
pub type Target = Int where 30 <= it <= 82
pub data Wanted { day: Weekday, count: Count, target: Target }
pub type Lemons = List<(Slot, Points)> where it.size <= 8

pub const passer_name = "A passer-by"

// A small game of lemons, which give off no gas and so ripen independently. Each order takes 10
// points either side of its target, and each passer-by one lemon from 40 to 80.
pub fn lemon_week(lemons: [(Slot, Points)], orders: [Wanted], passing_days: [Weekday]) -> Game {
  customers = orders.map(wanted => (Day(wanted.day), wanting(:lemon, wanted.count, wanted.target)))
  passer = Customer { ..wanting(:lemon, 1, target: 60, tolerance: 20), name: passer_name }
  small_game(:lemon, lemons, customers, passing_days.map(day => (Day(day), passer)))
}

// A fitting for each container, which is left out if it doesn't fit.
pub type Outfit = [Fitting?; layout.container_count]

pub fn installed(outfit: Outfit) -> List<(Container, Fitting)> {
  Container.all.filter_map(container => {
    chosen = try outfit[Int(container)]
    if fitting.fits(chosen, container.form) { some((container, chosen)) } else { none }
  })
}

pub type Pittance = u8 where it <= 12

// Starts a game again, with these fittings and this much in the till.
pub fn fitted_out(opening: Game, fittings: [(Container, Fitting)], cash: u8) -> Game {
  var shop = copy opening.stall

  // A very dear lemon pays for it all. It's sold from the first slot, so that it wins any tie.
  spare = shop.shelves.find(none) else panic("the stall is full")
  shop.swap(0, spare)
  shop.buy(:lemon, 0, 0, 0)
  wish = Wish { kind: :lemon, target: 0, tolerance: 0 }
  _ = shop.serve(Customer { name: "Walt", wish, count: 1, price: 255 }, 0)
  shop.swap(0, spare)

  var played = Game.start(opening.season, shop, random.new(1))
  for (container, chosen) in fittings { played.buy_fitting(chosen, container) }
  while played.stall.cash > cash {
    played.buy(:lemon, spare)
    _ = played.compost(spare)
  }

  played
}

// The game at opening time on that day, before any customer, or else as it ended.
pub fn morning_of(take played: Game, day: Day) -> Game {
  while played.day < day and played.ending is none { _ = played.pass_hour() }
  played
}

// For a test that counts the hours, or reads what happened in them.
pub fn pass_hours(edit played: Game, hours: Int) -> List<Event> {
  var events = List<Event>()
  for _ in 0..hours { events.append(played.pass_hour()) }
  events
}

// What a player can do, for tests that draw a game at random. A fitting goes by any slot of its
// container. `hour` lets one hour pass, and `morning` the rest of the day.
pub type Deed =
  | buy(Kind, Slot)
  | move(Slot, Slot)
  | compost(Slot)
  | buy_fitting(Fitting, Slot)
  | sell_fitting(Slot)
  | hour
  | morning
