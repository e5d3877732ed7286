import ./climate { Climate }
import ./fruit { Piece }
import ./layout { Slot }
import ./stall { Stall }

fn season_from(seed: Int) -> Season {
  var rng = random.new(seed)
  Season(edit rng)
}

test "a seed settles the season" {
  expect season_from(1) == season_from(1) and season_from(1) != season_from(2)
}

test "orders come in date order, and a day's orders fit on the display" (seed: Int) {
  orders = season_from(seed).orders
  expect orders.size == 36 and orders.map(order => order.day).is_sorted()
  for day in 0..calendar.season_days {
    expect orders.filter(order => order.day == day).sum(order => Int(order.customer.count)) <= 14
  }
}

test "an order is for its dish's fruit, with enough notice, at $2 over the price" (seed: Int) {
  for order in season_from(seed).orders {
    wish = order.customer.wish
    expect wish.kind == order.dish.kind and wish.target == order.dish.target
    expect order.day % 7 >= order.dish.notice
    expect order.customer.price == wish.kind.price + 2
  }
}

test "three passers-by come each day, each for one piece from 40 to 80" (seed: Int, day: Day) {
  ahead = season_from(seed)
  passers = List.filled_by(24, hour => ahead.passing_at(day, hour)).filter_map(passer => passer)
  expect passers.size == 3
  for passer in passers {
    kind = passer.wish.kind
    expect passer.count == 1 and passer.price == kind.price
    for points in 0..=100 {
      expect passer.wish.accepts(Piece(0, kind, points)) == (40 <= points <= 80)
    }
  }
}

// How ripe a green piece gets, with a green banana in the next slot.
fn reach(kind: Kind, slot: Slot, days: Int, weather: Weather) -> Points {
  var shop = Stall()
  shop.buy(kind, 4, slot, 0)
  shop.buy(:banana, 4, slot + 1, 0)
  for _ in 0..days * 24 { shop.pass_hour(Climate { weather }) }
  shop.shelves[slot]?.points() else panic("the piece is gone")
}

test "each dish is ordered early enough to ripen from green, even in the coolest weather" {
  dish = each(Dish.all)
  plan = plans[each(0..calendar.weeks)]
  coolest = plan.warmth - weather_swing
  best = max(reach(dish.kind, 0, dish.notice, coolest), reach(dish.kind, 14, dish.notice, coolest))
  expect best >= dish.target - plan.tolerance
}
