// Plays whole seasons, to check that care is rewarded and neglect isn't.
import ./fruit { Piece }
import ./game { Game }
import ./layout { Container, Slot, slot_count }
import ./season { Order }

// `earmarks` has the order that each piece was bought for, by the piece's id.
type Keeper { played: Game, earmarks: Map<Size, Order> = Map() }

fn Keeper.free_slots(self) -> List<Slot> {
  var slots = List<Slot>()
  for slot in 0..slot_count {
    if @played.stall.shelves[slot] is none { slots.push(slot) }
  }

  slots
}

fn Keeper.order_for(self, piece: Piece) -> Order? {
  order = try @earmarks.get(piece.id)
  if @played.open_orders().has(order) { order } else { none }
}

fn Keeper.is_due(self, slot: Slot) -> Bool {
  @played.stall.shelves[slot] is some(piece) and @order_for(piece)?.day == @played.day
}

fn Keeper.put_out(edit self) {
  for hidden in 0..slot_count {
    for shown in 0..slot_count {
      if layout.is_on_display(hidden) or not layout.is_on_display(shown) { continue }
      if @is_due(hidden) and not @is_due(shown) { @played.swap(hidden, shown) }
    }
  }
}

fn Keeper.clear_out(edit self) {
  for slot in 0..slot_count {
    piece = @played.stall.shelves[slot] else continue
    if piece.points() >= 80 and @order_for(piece) is none { _ = @played.compost(slot) }
  }
}

fn Keeper.restock(edit self) {
  for order in @played.open_orders().filter(order => order.day - @played.day <= order.dish.notice) {
    kind = order.customer.wish.kind
    for _ in @earmarks.count((_, other) => other == order)..order.customer.count {
      slot = @free_slots().first() else return
      if @played.stall.cash < kind.cost { return }
      @earmarks[@played.stall.purchases.size] = order
      @played.buy(kind, slot)
    }
  }
}

fn Keeper.prime_bags(edit self) {
  for bag in [Container.small_bag, Container.big_bag] {
    contents = @played.stall.shelves[bag.first..bag.first + bag.size]
    if contents.any(held => held?.kind == :banana) or @played.stall.cash < 10 { continue }
    if @free_slots().first_where(slot => bag.has(slot)) is some(free) { @played.buy(:banana, free) }
  }
}

// How far from its target a piece would end up, if every day went like a day in the slot `to`.
fn Keeper.miss(self, piece: Piece, order: Order, from: Slot, to: Slot) -> Int {
  var trial = copy @played
  trial.swap(from, to)
  while trial.hour > 0 { _ = trial.pass_hour() }
  tomorrow = trial.stall.shelves[to] else return Int.max_value()
  gain = (tomorrow.points() - piece.points()) * (order.day - @played.day)
  (piece.points() + gain - order.customer.wish.target).abs()
}

fn Keeper.arrange(edit self) {
  for from in 0..slot_count {
    piece = @played.stall.shelves[from] else continue
    order = @order_for(piece) else continue
    var choices = @free_slots()
    choices.dedup_by(slot => layout.container_of(slot))
    choices.push(from)
    @played.swap(
      from,
      choices.min_by(to => @miss(piece, order, from, to)) else panic("it can always stay"),
    )
  }
}

fn play_season(seed: Int, arranges: Bool) -> Game {
  var keeper = Keeper { played: Game(seed) }
  while keeper.played.ending is none {
    if keeper.played.hour == 0 { keeper.put_out() }
    if keeper.played.hour == 1 {
      keeper.clear_out()
      keeper.restock()
      if arranges {
        keeper.prime_bags()
        keeper.arrange()
      }
    }

    _ = keeper.played.pass_hour()
  }

  keeper.played
}

const seeds = [1, 2, 3, 4, 5, 6]

test "a keeper who arranges the fruit each day has an easy first week, and usually lasts" {
  games = seeds.map(seed => play_season(seed, arranges: true))
  expect games.all(played => not played.visits[..6].any(visit => visit.is_disappointment()))
  expect games.count(played => played.ending == :season_over) > seeds.size / 2
}

test "one who buys the right fruit but leaves it where it lands doesn't last" {
  expect seeds.all(seed => play_season(seed, arranges: false).ending == :goodwill_gone)
}
