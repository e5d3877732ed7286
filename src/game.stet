// A season at the stall: the clock, the customers that it brings, and how it ends.
import random { Rng }
import ./calendar { Day, Hour, Week }
import ./climate { Climate }
import ./fitting { Fitting }
import ./fruit { Kind, Piece, Points }
import ./history
import ./layout { Container, Shelves, Slot, Weather }
import ./season { Order, Season }
import ./stall { Stall }
import ./trade

pub const most_goodwill = 10
pub type Goodwill = Int where 0 <= it <= most_goodwill

// How green the wholesaler's fruit is.
const greenest = 4
pub const least_green = 12

// The first Sunday starts with a chain reaction already under way. It's paid for from the till.
const opening_stock: [(Slot, Kind, Points); 5] = [
  (4, :banana, 8),
  (5, :banana, 80),
  (6, :avocado, 10),
  (7, :kiwi, 6),
  (8, :apple, 35),
]

pub data Visit { order: Order, sold: u8 }
pub type Ending = season_over | goodwill_gone

pub type Event = visit(Visit) | passing_sale(Kind) | rotted(Slot, Piece) | flyblown(Slot, Piece)

pub type Game {
  pub readonly season: Season,
  pub readonly stall: Stall,
  pub readonly day: Day = 0,
  pub readonly hour: Hour = 0,
  pub readonly goodwill: Goodwill = 7,
  pub readonly visits: List<Visit> = [],
  pub readonly ending: Ending? = none,
  wholesaler: Rng,
}
  // Each order's customer comes once, in the order listed, in the first hour of the order's day.
  claim season.is_in_date_order(@season.orders)
  claim @visits.size <= @season.orders.size
    and every at, visit in @visits { visit.order == @season.orders[at] }
  claim every at, order in @season.orders {
    if at < @visits.size {
      order.day <= @day
    } else {
      order.day > @day or order.day == @day and @hour == 0 and @ending is none
    }
  }
  // No record is dated in a week whose books can't be opened yet.
  claim @stall.has_no_record_after(@day)
  // Nothing makes a piece less ripe, brings one back or rewrites a record.
  claim every method { history.leads_to(old @stall, @stall) }
  claim every method {
    (old @visits).is_prefix_of(@visits) and @season == old @season
  }
  // Arranging the stall takes no time, and brings no customers.
  claim every pub method except [pass_hour] {
    (@day, @hour, @goodwill, @visits, @ending) == old (@day, @hour, @goodwill, @visits, @ending)
  }

pub fn Visit.is_disappointment(self) -> Bool { @sold < @order.customer.count }

pub fn Visit.paid(self) -> Int { @sold * @order.customer.price }

pub fn Visit.goodwill_change(self) -> Int {
  if not @is_disappointment() { 1 } else if @sold > 0 { -1 } else { -2 }
}

pub fn Game.new(seed: Int) -> Game {
  var rng = random.new(seed), shop = Stall()
  for (slot, kind, points) in opening_stock {
    shop.buy(kind, points, slot, 0) catch _ { panic("the opening stock doesn't fit the stall") }
  }

  ahead = Season(edit rng)
  Game.start(ahead, shop, rng)
}

pub fn Game.start(take ahead: Season, take shop: Stall, wholesaler: Rng) -> Game {
  proved require season.is_in_date_order(ahead.orders), shop.has_no_record_after(0)

  Game { season: ahead, stall: shop, wholesaler }
}

pub fn Game.week(self) -> Week { calendar.week_of(@day) }

pub fn Game.weather(self) -> Weather { @season.weather[@day] }

pub fn Game.climate(self) -> Climate { Climate(@weather(), @stall.fittings, @day) }

// The first hour that hasn't passed yet, of today or of a later day.
pub fn Game.first_hour_left(self, day: Day) -> Hour {
  if day == @day { @hour } else { 0 }
}

// This week's orders whose customers haven't come yet.
pub fn Game.open_orders(self) -> List<Order> {
  @season.orders[@visits.size..].filter(order => calendar.week_of(order.day) == @week())
}

pub fn Game.buy(edit self, kind: Kind, slot: Slot) {
  claim fails == (old @stall.shelves[slot] is not none or old @stall.cash < kind.cost)
  claim if fails { self == old self }
  claim if succeeds { stall.is_purchase(old @stall, @stall, kind, slot, @day) }
  claim if succeeds {
    @stall.shelves[slot] is some(piece) and 4 <= piece.points() <= 12
  }

  var wholesaler = @wholesaler
  @stall.buy(kind, wholesaler.between(greenest, least_green), slot, @day)
  @wholesaler = wholesaler
}

pub fn Game.swap(edit self, a: Slot, b: Slot) {
  claim stall.is_swap(old @stall, @stall, a, b)

  @stall.swap(a, b)
}

pub fn Game.compost(edit self, slot: Slot) -> Piece {
  claim fails == (old @stall.shelves[slot] is none)
  claim if fails { self == old self }
  claim if succeeds { stall.is_composting(old @stall, @stall, slot, @day) }

  @stall.compost(slot, @day)
}

pub fn Game.buy_fitting(edit self, chosen: Fitting, container: Container) {
  claim succeeds == stall.can_fit(old @stall, chosen, container)
  claim if fails { self == old self }
  claim if succeeds {
    stall.is_fitting_bought(old @stall, @stall, chosen, container, @day)
  }

  // It works at once.
  claim if succeeds { @climate().fitting_at(container.first) == chosen }

  @stall.buy_fitting(chosen, container, @day)
}

pub fn Game.sell_fitting(edit self, container: Container) -> Fitting {
  claim fails == (old @stall.fittings[Int(container)] is none)
  claim if fails { self == old self }
  claim if succeeds { stall.is_fitting_sold(old @stall, @stall, container, @day) }
  claim @climate().fitting_at(container.first) is none

  @stall.sell_fitting(container, @day)
}

// Customers come at the start of the hour, so they find the fruit as the player last saw it.
pub fn Game.pass_hour(edit self) -> List<Event> {
  require @ending is none

  // Everyone who's due today has come, and nobody has come early.
  claim every at, order in @season.orders { (at < @visits.size) == (order.day <= old @day) }

  claim has_traded_and_ripened(old self, self)
  claim has_paid_upkeep(old self, self)

  // The clock moves on by one hour, unless the game ends. The season ends after 28 days.
  spec elapsed = old @day * 24 + old @hour
  claim @day * 24 + @hour == if @ending is none { elapsed + 1 } else { elapsed }
  claim (@ending == :season_over) == (elapsed + 1 == 28 * 24 and @goodwill > 0)

  // Only orders affect goodwill, and a morning's are added up before it's capped.
  claim @goodwill == goodwill_after(old @goodwill, @visits[(old @visits).size..])
  claim (@ending == :goodwill_gone) == (@goodwill == 0)

  var events = @serve_orders()
  if @season.passing_at(@day, @hour) is some(passer) {
    if @stall.serve(passer, @day) > 0 { events.push(:passing_sale(passer.wish.kind)) }
  }

  before = @stall.shelves
  @stall.pass_hour(@climate())
  events.append(spoilage(before, @stall.shelves))
  @advance_clock()
  events
}

// Each of the hour's customers has taken the closest pieces on display, and every other piece is
// where it was, an hour older in that day's weather.
spec fn has_traded_and_ripened(before: Game, after: Game) -> Bool {
  if after.visits.size < before.visits.size { return false }
  morning = after.visits[before.visits.size..]
  passer = before.season.passing_at(before.day, before.hour)
  traded = trade.at(before.stall).after_hour(morning, passer, before.day)
  trade.at(before.stall).bears_out(morning)
    and after.stall.sales == traded.sales
    and after.stall.purchases == before.stall.purchases
    and after.stall.compost_heap == before.stall.compost_heap
    and every slot in 0..layout.slot_count {
      stall.is_hour_older(
        traded.shelves[slot],
        after.stall.shelves[slot],
        before.climate().temperature_at(slot),
        after.stall.air.gas[slot],
      )
    }
}

// Upkeep is taken as the clock reaches a new morning, from the till as the night left it, and at no
// other time.
spec fn has_paid_upkeep(before: Game, after: Game) -> Bool {
  if after.day == before.day { return after.stall.payments == before.stall.payments }
  takings =
    after.stall.sales.sum(sale => Int(sale.price)) - before.stall.sales.sum(sale => Int(sale.price))
  till = before.stall.cash + takings
  due = fitting.upkeep_of(before.stall.fittings, layout.container_count, till, after.day)
  after.stall.payments == before.stall.payments + due
}

spec fn goodwill_after(before: Int, morning: [Visit]) -> Int {
  max(0, min(before + morning.sum(visit => worth(visit)), 10))
}

spec fn worth(visit: Visit) -> Int {
  if visit.sold >= visit.order.customer.count { 1 } else if visit.sold == 0 { -2 } else { -1 }
}

fn Game.serve_orders(edit self) -> List<Event> {
  claim @goodwill == goodwill_after(old @goodwill, @visits[(old @visits).size..])

  claim @has_served_today()
  claim trade.at(@stall) == trade.at(old @stall).after_visits(@visits[(old @visits).size..])
  claim trade.at(old @stall).bears_out(@visits[(old @visits).size..])

  var events = List<Event>(), change = 0
  due = @open_orders().filter(order => order.day == @day)
  proof due_orders_come_next(@season.orders[@visits.size..], @day)
  for served, order in due {
    invariant @visits.size == (old @visits).size + served
    invariant change == @visits[(old @visits).size..].sum(visit => worth(visit))
    invariant trade.at(@stall) == trade.at(old @stall).after_visits(@visits[(old @visits).size..])

    visit = Visit { order, sold: u8(@stall.serve(order.customer, @day)) }
    change += visit.goodwill_change()
    spec earlier = @visits[(old @visits).size..]
    @visits.push(visit)

    // These steps save a long search.
    prove @visits[(old @visits).size..] == earlier + [visit]
    proof trade.one_more_visit(trade.at(old @stall), earlier, visit)
    events.push(:visit(visit))
  }

  // A morning is judged as a whole, so it doesn't matter who was first in line.
  @goodwill = (@goodwill + change).clamp(0, most_goodwill)
  events
}

spec fn Game.has_served_today(self) -> Bool {
  every at in @visits.size..@season.orders.size { @season.orders[at].day > @day }
}

proof fn due_orders_come_next(waiting: [Order], today: Day) {
  require season.is_in_date_order(waiting), every order in waiting { order.day >= today }

  spec due = waiting
    .filter(order => calendar.week_of(order.day) == calendar.week_of(today))
    .filter(order => order.day == today)
  claim due.is_prefix_of(waiting)
  claim every at, order in waiting { (at < due.size) == (order.day == today) }
}

fn spoilage(before: Shelves, after: Shelves) -> List<Event> {
  var events = List<Event>()
  for slot in 0..layout.slot_count {
    (some(was), some(now)) = (before[slot], after[slot]) else continue
    if now.stage() == :rotten and was.stage() != :rotten { events.push(:rotted(slot, now)) }
    if now.is_flyblown() and not was.is_flyblown() { events.push(:flyblown(slot, now)) }
  }

  events
}

fn Game.advance_clock(edit self) {
  proved require @ending is none, @has_served_today()

  if @goodwill == 0 {
    @ending = :goodwill_gone
  } else if @hour + 1 < calendar.hours_per_day {
    @hour += 1
  } else if @day + 1 < calendar.season_days {
    (@day, @hour) = (@day + 1, 0)
    @stall.pay_upkeep(@day)
  } else {
    @ending = :season_over
  }
}
