// Checks the outlooks in drawn games, against plain models and against what really happens. The
// models are kept apart from src/outlook.stet, so that one slip can't change both.
import random
import ./calendar { Day, Hour }
import ./forecast { Forecast }
import ./fruit { Kind, Piece, Points }
import ./game { Game }
import ./layout { Container, Slot, Weather, find_piece }
import ./outlook { Outlook }
import ./season { Order }
import ./setups {
  Count, Lemons, Outfit, Pittance, Target, Wanted, Weekday, fitted_out, installed, lemon_week,
  morning_of, pass_hours, passer_name, small_game, wanting,
}

// How ripe a piece would be on that morning, if it waited in the warmest container and 99 ppm of
// gas. That's the sunny tray, unless another has a lamp and it doesn't.
fn at_best(played: Game, piece: Piece, day: Day) -> Points {
  lamps =
    Container.all.filter(container => played.stall.fitted_in(container)?.fitting == :heat_lamp)
  warmth = if lamps.has(:sunny_tray) { 10 } else if lamps.is_empty() { 4 } else { 6 }
  var hurried = piece
  for hour in played.day * 24 + played.hour..day * 24 {
    hurried = hurried.ripened(played.season.weather[hour / 24] + warmth, 9900)
  }

  hurried.points()
}

fn is_in_time(played: Game, piece: Piece, order: Order) -> Bool {
  at_best(played, piece, order.day) >= order.customer.wish.target - 10
}

// The pieces that wouldn't be too ripe for an order, each in a cooler of its own. One that already
// has the cooler to itself goes by its forecast.
fn keepable(played: Game, order: Order) -> List<Piece> {
  morning = Forecast(played).mornings[order.day - played.day - 1]
  cooled = morning.shelves[20..].filter_map(held => held)
  played.stall.shelves.filter_map(held => held).filter(piece => {
    if cooled is [only]
        and only.id == piece.id
        and only.points() > order.customer.wish.target + 10 {
      return false
    }

    var chilled = piece
    for _ in played.day * 24 + played.hour..order.day * 24 { chilled = chilled.ripened(7, 0) }
    chilled.points() <= order.customer.wish.target + 10 and piece.flies() < 3
  })
}

// How many of an order's pieces its outlook takes to be in stock already. Once it's too late to
// buy, advice may be about as little as one.
fn counted_on(played: Game, order: Order, seen: Outlook) -> Int {
  ordered = Int(order.customer.count)
  match seen {
    :to_buy(lacking) | :short(lacking) => ordered - lacking
    :on_track | :covered => ordered
    else => if is_in_time(played, Piece(0, :lemon, 12), order) { ordered } else { 1 }
  }
}

// How many pieces the order in this position really gets, if nothing more is moved.
fn sold_to(played: Game, turn: Size) -> Int {
  var opened = morning_of(played, played.season.orders[turn].day)
  _ = opened.pass_hour()
  opened.visits[turn].sold
}

// The slots in the bags and the cooler whose pieces will suit an order on its day.
fn hidden_matches(played: Game, order: Order) -> List<Int> {
  shelves = morning_of(played, order.day).stall.shelves
  List
    .filled_by(10, at => 14 + at)
    .filter(slot => shelves[slot] is some(piece) and order.customer.wish.accepts(piece))
}

// Moves every piece to the first slots, which are on display, and keeps them in reading order.
fn all_put_out(take played: Game) -> Game {
  for slot in 0..layout.slot_count {
    if played.stall.shelves[..slot].find(none) is some(free) { played.swap(free, slot) }
  }

  played
}

// One order in the first week, for any kind and in any weather, seen with this many hours to go.
data Rush {
  kind: Kind,
  stock: [(Slot, Points)?; 3],
  weather: [Weather; calendar.season_days],
  count: Count,
  hours: HoursToGo,
  outfit: Outfit,
  cash: Pittance,
}

type HoursToGo = Int where 1 <= it <= 96

fn Rush.due(self) -> Day { @hours.ceil_div(24) }

// The order's range is from `lowest` to 20 more.
fn Rush.game(self, lowest: Int) -> Game {
  orders = [(@due(), wanting(@kind, @count, target: lowest + 10))]
  opening = small_game(@kind, @stock.filter_map(held => held), orders, weather: @weather)
  var played = fitted_out(opening, installed(@outfit), @cash)
  _ = pass_hours(edit played, @due() * 24 - @hours)
  played
}

test "an order says to buy or hurry only what isn't too late, and gives up on nothing else" (
  rush: Rush,
) {
  // The range starts just within, or just beyond, the reach of a new piece or of one in stock.
  fresh = Piece(0, rush.kind, 12)
  now = rush.game(0)
  stock = now.stall.shelves.filter_map(held => held)
  lowest = min(at_best(now, each(fresh, stock.first() else fresh), rush.due()) + each(0, 1), 79)
  var played = rush.game(lowest)
  (order, seen) = Forecast(played).outlooks[0]

  usable = keepable(played, order).filter(piece => is_in_time(played, piece, order))
  played = morning_of(played, rush.due())
  amiss = played.stall.shelves
    .filter_map(held => held)
    .filter(
      piece => usable.any(other => other.id == piece.id) and not order.customer.wish.accepts(piece)
    )

  lacking = rush.count - usable.size
  if lacking > 0 and is_in_time(now, fresh, order) {
    expect seen == :to_buy(lacking)
  } else if lacking > 0 and amiss.is_empty() {
    expect seen == :short(lacking)
  } else if usable.size - amiss.size >= rush.count {
    expect seen is :on_track | :covered
  } else {
    expect amiss.any(piece => match seen {
      :too_green => piece.points() < lowest
      :too_ripe => piece.points() > lowest + 20
      :flyblown => piece.flies() >= 3
      else => false
    })
  }
}

test "a piece in the cooler is too fast only while it has company to be moved away from" {
  (kind, slot, points): (Kind, Slot, Points) = (each(Kind.all), each(20, 23), each(25, 48, 70))
  rush = Rush {
    kind,
    stock: [(slot, points), none, none],
    weather: [20; calendar.season_days],
    count: 1,
    hours: each(30, 60, 72, 90),
    outfit: [none; layout.container_count],
    cash: 12,
  }

  // A piece of another kind is beside it, or in the bag next door.
  other: Kind = if kind == :banana { :apple } else { :banana }
  other_slot: Slot = each(19, 21)
  var unordered = rush.game(0)
  unordered.buy(other, other_slot)
  due = morning_of(unordered, rush.due()).stall.shelves[slot] else panic("the piece is missing")

  // The range ends at the ripeness that the piece will have, or just below it.
  excess = each(0, 1)
  var played = rush.game(due.points() - excess - 20)
  played.buy(other, other_slot)
  (order, seen) = Forecast(played).outlooks[0]
  if excess == 0 {
    expect seen == :covered
  } else if other_slot == 21 and keepable(played, order).any(piece => piece.id == due.id) {
    expect seen == :too_ripe
  } else if is_in_time(played, Piece(0, kind, 12), order) {
    expect seen == :to_buy(1)
  } else {
    expect seen == :short(1)
  }
}

type Orders = List<Wanted> where 1 <= it.size <= 4

test "whoever buys what the outlooks say has a piece for each one that's ordered" (
  lemons: Lemons,
  orders: Orders,
  passing_days: List<Weekday>,
) {
  played = lemon_week(lemons, orders, passing_days)
  expect Forecast(played).outlooks.sum(((order, seen)) => counted_on(played, order, seen))
    <= played.stall.shelves.count(held => held is not none)
}

test "orders count only on pieces that can be kept, and ask for none if there are plenty" (
  lemons: Lemons,
  orders: Orders,
  hour: Hour,
) {
  // One more lemon is near the top of a range, where a drawn one would seldom be.
  borderline: (Slot, Points) = (23, orders[0].target + each(7..=10))
  var played = lemon_week([borderline] + lemons, orders, [])
  _ = pass_hours(edit played, hour)

  advice = Forecast(played).outlooks.map(((order, seen)) => (order, seen, keepable(played, order)))
  for (order, seen, supply) in advice {
    // Orders that can keep no more lemons than this one all draw on the same ones, the greenest.
    rivals = advice.filter(((_, _, other)) => other.size <= supply.size)
    expect rivals.sum(((rival, its, _)) => counted_on(played, rival, its)) <= supply.size
    if seen is :to_buy(_) | :short(_) {
      expect supply.count(piece => is_in_time(played, piece, order))
        < orders.sum(wanted => Int(wanted.count))
    }
  }
}

test "if ranges don't overlap, a short order says to put out exactly when a hidden piece suits it" (
  lemons: Lemons,
  first: Count,
  second: Count,
) {
  // The ranges don't overlap, so no piece suits both.
  orders = [
    Wanted { day: 1, count: first, target: 60 },
    Wanted { day: 1, count: second, target: 30 },
  ]
  played = morning_of(lemon_week(lemons, orders, []), 1)
  forecast = Forecast(played)
  hidden = played.stall.shelves[14..].filter_map(held => held)

  for at, (order, seen) in forecast.outlooks {
    missing = order.customer.count - sold_to(played, at)
    if missing == 0 {
      expect seen == :on_track
    } else if hidden.any(piece => order.customer.wish.accepts(piece)) {
      expect seen == :covered
    } else {
      expect seen == :short(missing)
    }
  }
}

test "an order that only passers-by spoil is poached, unless a hidden spare will do" {
  day: Weekday = each(2, 4, 6)
  target: Target = each(30, 45, 60, 72, 82)
  passing_days: List<Weekday> = [each(1, 3), each(1, 5)]

  // In the shade a lemon gains 6 points a day, so the first will be right on target.
  suiting = max(target - 6 * day, 0)
  other = max(suiting + each(-30, -11, 0, 11), 0)
  lemons: List<(Slot, Points)> = [(4, suiting), (each(8, 16), other)]
  orders = [Wanted { day, count: 1, target }]

  if sold_to(lemon_week(lemons, orders, []), 0) == 0 { return }

  busy = lemon_week(lemons, orders, passing_days)
  (order, seen) = Forecast(busy).outlooks[0]
  suiting_slot = morning_of(busy, day).stall.shelves
    .find_where(held => held is some(piece) and order.customer.wish.accepts(piece))
  expect seen == match suiting_slot {
    some(slot) => if layout.is_on_display(slot) { Outlook.on_track } else { :covered }
    none => :poached
  }
}

// A lemon that passers-by will soon want, and an order that's aimed at about where one will get to.
type Tempting = Int where 25 <= it <= 50
type Offset = Int where -14 <= it <= 14
type Which = Int where 0 <= it < 3
data Aimed { day: Weekday, lemon: Which, offset: Offset }

test "among several orders, a poached piece that suits one is never passed over" (
  ripeness: [Tempting; 3],
  aims: [Aimed; 3],
  passing_days: [Weekday; 2],
) {
  lemons: Lemons = [(4, ripeness[0]), (11, ripeness[1]), (16, ripeness[2])]
  untouched = Forecast(lemon_week(lemons, [], [])).mornings
  orders = aims.map(aim => Wanted {
    day: aim.day,
    count: 1,
    target: (ripeness[aim.lemon] + 6 * aim.day + aim.offset).clamp(30, 82),
  })

  played = lemon_week(lemons, orders, passing_days[..each(1, 2)])
  advice = Forecast(played).outlooks

  // Play the week out, and note the orders that each passer-by's lemon would have suited.
  for sale in morning_of(played, 6).stall.sales.filter(sale => sale.buyer == passer_name) {
    suited = advice.filter(((order, _)) => {
      piece =
        find_piece(untouched[order.day - 1].shelves, sale.piece.id) else panic("it has vanished")
      order.day > sale.day and order.customer.wish.accepts(piece)
    })

    // One of them is warned, unless they all have a spare.
    expect suited.any(((_, seen)) => seen == :poached)
      or suited.all(((_, seen)) => seen is :on_track | :covered)
  }
}

// Three orders on two days compete for a few lemons. Each is aimed at about where one of them will
// get to, and none gets ripe enough for flies. It's seen from a morning when all three are open.
fn contest(seed: Int) -> Game {
  var rng = random.new(seed)
  lemons =
    List.filled_by(rng.between(1, 6), _ => (Slot(rng.between(8, 21)), Points(rng.between(18, 42))))
  first_day = rng.between(1, 5)
  orders = List.filled_by(3, _ => {
    day = first_day + rng.below(3) / 2
    aim = lemons[rng.below(lemons.size)].1 + 6 * day + rng.between(-14, 14)
    Wanted { day, count: u8(1 + rng.below(3) / 2), target: aim.clamp(30, 82) }
  })

  passing_days = List.filled_by(rng.below(2), _ => Weekday(rng.between(1, 5)))
  morning_of(lemon_week(lemons, orders, passing_days), max(first_day - rng.below(3), 0))
}

test "a hidden piece goes to the first order that it suits and that needs it" {
  played = contest(each(0..300))
  orders = played.season.orders
  for turn, (order, seen) in Forecast(played).outlooks {
    missing = order.customer.count - sold_to(played, turn)
    if missing == 0 { continue }

    // An earlier order can have only those that suit it, and no more than it's missing. But if it's
    // on the same day, its customer may like them better than the pieces already on display.
    matches = hidden_matches(played, order)
    var left = matches.size
    for earlier, rival in orders[..turn] {
      wanted = rival.customer.count
        - if rival.day == order.day { 0 } else { sold_to(played, earlier) }
      left -= min(wanted, hidden_matches(played, rival).count(slot => matches.has(slot)))
    }

    if left >= missing { expect seen == :covered }
    if seen is :to_buy(lacking) | :short(lacking) { expect lacking <= missing - left }
  }
}

test "putting fruit out fills a hidden order, and brings more to one that says to" {
  played = contest(each(0..1000))
  var is_first_in_need = true
  for turn, (order, seen) in Forecast(played).outlooks {
    sold = sold_to(played, turn)
    missing = order.customer.count - sold
    if missing == 0 { continue }

    gain = sold_to(all_put_out(morning_of(played, order.day)), turn) - sold
    enough = if order.day == played.day { 1 } else { missing }
    if seen == :covered { expect gain >= enough }

    // No other order counts on a piece before this one, so it's told whenever its own would do.
    if is_first_in_need {
      expect (seen == :covered) == (min(gain, hidden_matches(played, order).size) >= enough)
    }

    is_first_in_need = false
  }
}
