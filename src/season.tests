import ./layout { Slot }
import ./stall { Stall }

fn season_from(seed: Int) -> Season {
  var rng = random.new(seed)
  Season(edit rng)
}

test "a seed settles the season" {
  expect season_from(1) == season_from(1) and season_from(1) != season_from(2)
}

test "orders come in date order, and a day's orders fit on the display" (seed: Int) {
  orders = season_from(seed).orders
  expect orders.size == 36 and orders.map(order => order.day).is_sorted()
  for day in 0..calendar.season_days {
    expect orders.filter(order => order.day == day).sum(order => Int(order.customer.count)) <= 14
  }
}

// How ripe a green piece gets, with a green banana in the next slot.
fn reach(kind: Kind, slot: Slot, days: Int, weather: Weather) -> Points {
  var shop = Stall()
  shop.buy(kind, 6, slot, 0)
  shop.buy(:banana, 6, slot + 1, 0)
  for _ in 0..days * 24 { shop.pass_hour(weather) }
  shop.shelves[slot]?.points() else panic("the piece is gone")
}

test "each dish is ordered early enough to ripen from green, even in the coolest weather" {
  dish = each(Dish.all)
  plan = plans[each(0..calendar.weeks)]
  coolest = plan.warmth - weather_swing
  best = max(reach(dish.kind, 0, dish.notice, coolest), reach(dish.kind, 14, dish.notice, coolest))
  expect best >= dish.target - plan.tolerance
}
