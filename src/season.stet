// What a season has in store: its weather, orders and passers-by. The seed settles all of them, so
// nothing that the player does changes them.
import random { Rng }
import ./calendar { Day, Hour, Week, days_per_week }
import ./customer { Customer, Wish }
import ./fruit { Kind, Points }
import ./layout { Weather }

// `notice` is the fewest days ahead that it's ordered, which is enough to ripen it from green.
pub table Dish | title: Str     | kind: Kind | target: Points | notice: u8 {
  fritters     | "fritters"     | :banana    | 30             | 2
  lunchboxes   | "lunchboxes"   | :banana    | 50             | 3
  bread        | "banana bread" | :banana    | 82             | 5
  slaw         | "slaw"         | :apple     | 30             | 3
  pie          | "a pie"        | :apple     | 50             | 5
  pickles      | "pickling"     | :peach     | 35             | 2
  picnic       | "a picnic"     | :peach     | 52             | 2
  jam          | "jam"          | :peach     | 72             | 4
  sushi        | "sushi"        | :avocado   | 45             | 4
  guacamole    | "guacamole"    | :avocado   | 68             | 5
  pavlova      | "a pavlova"    | :kiwi      | 45             | 4
  sorbet       | "sorbet"       | :kiwi      | 65             | 5
  marmalade    | "marmalade"    | :lemon     | 32             | 3
  lemonade     | "lemonade"     | :lemon     | 55             | 6
}

// Its customer comes at opening time on `day`.
pub data Order { customer: Customer, dish: Dish, day: Day }
pub data PasserBy { customer: Customer, day: Day, hour: Hour }

// `orders` are in the order that their customers come.
pub data Season {
  weather: [Weather; calendar.season_days],
  orders: List<Order> = [],
  passers_by: List<PasserBy> = [],
}

// `weekdays` has an entry for each order, where 6 is Saturday.
data WeekPlan { warmth: Weather, tolerance: Points, most_pieces: u8, weekdays: List<u8> }

const plans = [
  WeekPlan { warmth: 22, tolerance: 10, most_pieces: 2, weekdays: [2, 3, 4, 5, 6, 6] },
  WeekPlan { warmth: 23, tolerance: 9, most_pieces: 2, weekdays: [2, 3, 3, 4, 5, 6, 6, 6] },
  WeekPlan { warmth: 24, tolerance: 8, most_pieces: 3, weekdays: [2, 3, 3, 4, 4, 5, 6, 6, 6, 6] },
  WeekPlan {
    warmth: 25,
    tolerance: 7,
    most_pieces: 2,
    weekdays: [2, 2, 3, 3, 4, 4, 5, 5, 6, 6, 6, 6],
  },
]

const weather_swing = 2
const order_premium = 2
const passing_target = 60
const passing_tolerance = 20
const passing_hours: [Hour; 3] = [3, 6, 9]

const neighbors = [
  "Ida", "Omar", "Bea", "Kenji", "Lucia", "Theo", "Priya", "Walt", "Noor", "Sven", "Mabel", "Kofi",
  "Rosa", "Yuri", "Edith", "Jun",
]

pub fn Season.new(edit rng: Rng) -> Season {
  // An order is for at least one piece, and pays $2 a piece more than a passer-by does.
  claim every order in result.orders {
    order.customer.count >= 1 and order.customer.price == order.customer.wish.kind.price + 2
  }

  claim every passer in result.passers_by { has_passing_terms(passer.customer) }
  claim is_in_date_order(result.orders)

  var season = Season { weather: [plans[0].warmth; calendar.season_days] }
  for day in 0..calendar.season_days {
    season.weather[day] =
      plans[calendar.week_of(day)].warmth + rng.between(-weather_swing, weather_swing)
    for hour in passing_hours {
      season.passers_by.push(PasserBy { customer: draw_passer_by(edit rng), day, hour })
    }
  }

  for week in 0..calendar.weeks { season.orders.append(draw_orders(edit rng, week)) }
  season
}

pub spec fn is_in_date_order(orders: [Order]) -> Bool {
  every later in 0..orders.size {
    every earlier in 0..later { orders[earlier].day <= orders[later].day }
  }
}

// One piece from 40 to 80, at its kind's price.
spec fn has_passing_terms(buyer: Customer) -> Bool {
  buyer.count == 1
    and buyer.wish.target - buyer.wish.tolerance == 40
    and buyer.wish.target + buyer.wish.tolerance == 80
    and buyer.price == buyer.wish.kind.price
}

pub fn Season.passing_at(self, day: Day, hour: Hour) -> Customer? {
  claim if result is some(buyer) {
    @passers_by.has(PasserBy { customer: buyer, day, hour })
  } else {
    every passer in @passers_by { passer.day != day or passer.hour != hour }
  }

  @passers_by.first_where(passer => passer.day == day and passer.hour == hour)?.customer
}

fn draw_passer_by(edit rng: Rng) -> Customer {
  kind = Kind.all[rng.below(Kind.all.size)]
  wish = Wish { kind, target: passing_target, tolerance: passing_tolerance }
  Customer { name: "A passer-by", wish, count: 1, price: kind.price }
}

fn draw_orders(edit rng: Rng, week: Week) -> List<Order> {
  claim is_in_date_order(result)
  claim every order in result { calendar.week_of(order.day) == week }

  plan = plans[week]
  names = rng.sample(neighbors, plan.weekdays.size)
  var orders = List<Order>()
  for index, weekday in plan.weekdays {
    invariant orders.size == index
    invariant every at in 0..index {
      orders[at].day == calendar.sunday_of(week) + plan.weekdays[at]
    }

    dishes =
      Dish.all.filter(dish => dish.notice <= weekday and orders.all(order => order.dish != dish))
    dish = rng.choice(dishes) else panic("a week's plan has more orders than there are dishes")
    buyer = Customer {
      name: names[index],
      wish: Wish { kind: dish.kind, target: dish.target, tolerance: plan.tolerance },
      count: u8(rng.between(1, plan.most_pieces)),
      price: dish.kind.price + order_premium,
    }

    orders.push(Order { customer: buyer, dish, day: calendar.sunday_of(week) + weekday })
  }

  orders
}
