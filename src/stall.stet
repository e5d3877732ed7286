// The stock, the fittings, the till, and the record of all that came and went. Nothing outside this
// module can change them.
import ./air { Air }
import ./calendar { Day }
import ./climate { Climate }
import ./customer { Customer, Wish }
import ./fitting { Fitted, Fitting, Fittings, Payment, fits, on_record, till_change }
import ./flies
import ./fruit { Celsius, Gas, Kind, Piece, Points }
import ./history
import ./layout { Container, Shelves, Slot, container_count, slot_count }
import ./trade

pub const opening_cash = 40

pub data Purchase { kind: Kind, day: Day }
pub data Sale { piece: Piece, buyer: Text, price: u8, day: Day }
pub data Composted { piece: Piece, day: Day }

pub type Refusal = slot_taken | slot_empty | too_dear | already_fitted | does_not_fit | no_fitting

pub type Stall {
  pub readonly shelves: Shelves,
  pub readonly air: Air,
  pub readonly cash: Int = opening_cash,
  // A piece's id is its position in this list.
  pub readonly purchases: List<Purchase> = [],
  pub readonly sales: List<Sale> = [],
  pub readonly compost_heap: List<Composted> = [],
  pub readonly fittings: Fittings = [none; container_count],
  pub readonly payments: List<Payment> = [],
}
  // Every piece that was bought is in exactly one place, and there are no other pieces.
  claim every id: Int {
    copies_on(@shelves, id)
        + @sales.count(sale => sale.piece.id == id)
        + @compost_heap.count(entry => entry.piece.id == id)
      == if 0 <= id < @purchases.size { 1 } else { 0 }
  }
  // That implies this, but it's the form that lets a proof follow one piece from slot to slot.
  claim every slot in 0..slot_count {
    if @shelves[slot] is some(piece) {
      piece.id < @purchases.size and every other in 0..slot { @shelves[other]?.id != piece.id }
    }
  }
  // Each is the kind that was paid for, so the stock adds up kind by kind too.
  claim every kind: Kind {
    stock_of(@shelves, kind)
        + @sales.count(sale => sale.piece.kind == kind)
        + @compost_heap.count(entry => entry.piece.kind == kind)
      == @purchases.count(purchase => purchase.kind == kind)
  }
  claim @cash
    == opening_cash
      + @sales.sum(sale => Int(sale.price))
      - @purchases.sum(purchase => Int(purchase.kind.cost))
      + @payments.sum(payment => till_change(payment))
  claim @cash >= 0
  // This is what shows that the till can't overflow.
  claim @cash <= opening_cash + 255 * (@sales.size + @payments.size)
  // No fitting is there, or counts as paid for, unless the money is on record.
  claim every container: Container { @fittings[Int(container)] == on_record(@payments, container) }
  claim every container: Container {
    if @fittings[Int(container)] is some(fitted) { fits(fitted.fitting, container.form) }
  }
  claim every method except [buy_fitting, sell_fitting, pay_upkeep] {
    @fittings == old @fittings and @payments == old @payments
  }
  // Ripeness never goes backward, and records are only added to.
  claim every method { history.leads_to(old self, self) }

spec fn copies_on(shelves: [Piece?], id: Int) -> Int {
  shelves.count(held => held is some(piece) and piece.id == id)
}

pub proof fn no_piece_leaves_twice(shop: Stall, id: Int) {
  claim shop.sales.count(sale => sale.piece.id == id)
      + shop.compost_heap.count(entry => entry.piece.id == id)
    <= 1
}

pub spec fn stock_of(shelves: [Piece?], kind: Kind) -> Int {
  shelves.count(held => held is some(piece) and piece.kind == kind)
}

pub spec fn Stall.has_no_record_after(self, today: Day) -> Bool {
  @purchases.all(purchase => purchase.day <= today)
    and @sales.all(sale => sale.day <= today)
    and @compost_heap.all(entry => entry.day <= today)
    and @payments.all(payment => payment.day <= today)
}

pub fn Stall.new() -> Stall { Stall { shelves: [none; slot_count], air: Air() } }

pub fn Stall.buy(edit self, kind: Kind, points: Points, slot: Slot, day: Day) {
  claim fails == (old @shelves[slot] is not none or old @cash < kind.cost)
  claim if fails { self == old self }
  claim if succeeds { is_purchase(old self, self, kind, slot, day) }
  claim if succeeds { @shelves[slot]?.points() == points }

  if @shelves[slot] is not none { fail Refusal.slot_taken }
  if @cash < kind.cost { fail Refusal.too_dear }
  @shelves[slot] = Piece(@purchases.size, kind, points)
  @purchases.push(Purchase { kind, day })
  @cash -= kind.cost
}

// A new piece of that kind is in that slot, paid for and on record, and nothing else has changed.
pub spec fn is_purchase(before: Stall, after: Stall, kind: Kind, slot: Slot, day: Day) -> Bool {
  before.shelves[slot] is none
    and after.shelves[slot] is some(piece)
    and piece.id == before.purchases.size
    and piece.kind == kind
    and piece.swarm == 0
    and after.shelves == before.shelves.with_item_at(slot, piece)
    and after.purchases == before.purchases + [Purchase { kind, day }]
    and after.cash == before.cash - kind.cost
    and after.air == before.air
    and after.sales == before.sales
    and after.compost_heap == before.compost_heap
}

pub fn Stall.swap(edit self, a: Slot, b: Slot) {
  claim is_swap(old self, self, a, b)

  @shelves.swap(a, b)
}

// Two slots have exchanged what they held, flies and all. Nothing else has changed, so the gas has
// stayed behind.
pub spec fn is_swap(before: Stall, after: Stall, a: Slot, b: Slot) -> Bool {
  after.shelves
      == before.shelves.with_item_at(a, before.shelves[b]).with_item_at(b, before.shelves[a])
    and after.air == before.air
    and has_same_records(before, after)
}

spec fn has_same_records(before: Stall, after: Stall) -> Bool {
  after.purchases == before.purchases
    and after.sales == before.sales
    and after.compost_heap == before.compost_heap
}

pub fn Stall.compost(edit self, slot: Slot, day: Day) -> Piece {
  claim fails == (old @shelves[slot] is none)
  claim if succeeds {
    old @shelves[slot] == result
      and @compost_heap == old @compost_heap + [Composted { piece: result, day }]
  }

  claim if fails { self == old self } else { is_composting(old self, self, slot, day) }

  piece = @shelves[slot] else fail Refusal.slot_empty
  @shelves[slot] = none
  @compost_heap.push(Composted { piece, day })
  piece
}

// That slot's piece has gone to the heap, and nothing else has changed.
pub spec fn is_composting(before: Stall, after: Stall, slot: Slot, day: Day) -> Bool {
  before.shelves[slot] is some(piece)
    and after.shelves == before.shelves.with_item_at(slot, none)
    and after.compost_heap == before.compost_heap + [Composted { piece, day }]
    and after.air == before.air
    and after.purchases == before.purchases
    and after.sales == before.sales
}

pub fn Stall.fitted_in(self, container: Container) -> Fitted? { @fittings[Int(container)] }

// The first reason that it can't be bought, if there is one.
pub fn Stall.fitting_refusal(self, chosen: Fitting, container: Container) -> Refusal? {
  if @fitted_in(container) is not none { return :already_fitted }
  if not fits(chosen, container.form) { return :does_not_fit }
  if @cash < chosen.price { :too_dear } else { none }
}

pub fn Stall.buy_fitting(edit self, chosen: Fitting, container: Container, day: Day) {
  claim succeeds == can_fit(old self, chosen, container)
  claim if fails {
    self == old self
  } else {
    is_fitting_bought(old self, self, chosen, container, day)
  }

  if @fitting_refusal(chosen, container) is some(refusal) { fail refusal }
  @fittings[Int(container)] = Fitted { fitting: chosen, paid_for: day }
  @payments.push(Payment { reason: :bought, fitting: chosen, container, day })
  @cash -= chosen.price
}

pub spec fn can_fit(shop: Stall, chosen: Fitting, container: Container) -> Bool {
  shop.fittings[Int(container)] is none
    and shop.cash >= chosen.price
    and (chosen != :heat_lamp or container != :cooler)
    and (chosen != :ice_bed or container.form is :tray | :bowl)
}

// The till and the fittings follow from the record, by the stall's own claims.
pub spec fn is_fitting_bought(
  before: Stall,
  after: Stall,
  chosen: Fitting,
  container: Container,
  day: Day,
) -> Bool {
  after.payments == before.payments + [Payment { reason: :bought, fitting: chosen, container, day }]
    and has_same_fruit_and_gas(before, after)
}

pub fn Stall.sell_fitting(edit self, container: Container, day: Day) -> Fitting {
  claim fails == (old @fittings[Int(container)] is none)
  claim if fails { self == old self } else { is_fitting_sold(old self, self, container, day) }

  sold = @fitted_in(container)?.fitting else fail Refusal.no_fitting
  @fittings[Int(container)] = none
  @payments.push(Payment { reason: :sold, fitting: sold, container, day })
  @cash += sold.resale()
  sold
}

pub spec fn is_fitting_sold(before: Stall, after: Stall, container: Container, day: Day) -> Bool {
  before.fittings[Int(container)] is some(fitted)
    and after.payments
      == before.payments + [Payment { reason: :sold, fitting: fitted.fitting, container, day }]
    and has_same_fruit_and_gas(before, after)
}

// A fitting that the till can't pay for in full is charged nothing, and so is off for the day.
pub fn Stall.pay_upkeep(edit self, day: Day) {
  claim @payments
    == old @payments + fitting.upkeep_of(old @fittings, container_count, old @cash, day)
  claim has_same_fruit_and_gas(old self, self)

  // No fitting is lost or changed, and none is left off that the till could still pay for.
  claim every at in 0..container_count { @fittings[at]?.fitting == (old @fittings)[at]?.fitting }
  claim every held in @fittings {
    if held is some(fitted) { fitted.is_on(day) or @cash < fitted.fitting.upkeep }
  }

  for turn, container in Container.all {
    // The payments so far are those that the rule gives for the earlier containers.
    invariant @payments == old @payments + fitting.upkeep_of(old @fittings, turn, old @cash, day)
    invariant every at in 0..container_count {
      @fittings[at]?.fitting == (old @fittings)[at]?.fitting
    }

    owned = @fitted_in(container)?.fitting else continue
    if 0 < owned.upkeep <= @cash {
      @fittings[Int(container)] = Fitted { fitting: owned, paid_for: day }
      @payments.push(Payment { reason: :upkeep, fitting: owned, container, day })
      @cash -= owned.upkeep
    }
  }
}

spec fn has_same_fruit_and_gas(before: Stall, after: Stall) -> Bool {
  after.shelves == before.shelves and after.air == before.air and has_same_records(before, after)
}

// Sells pieces until the buyer has enough or finds nothing acceptable. Returns how many were sold.
pub fn Stall.serve(edit self, buyer: Customer, day: Day) -> Size {
  claim result <= buyer.count and @sales.size == (old @sales).size + result
  claim result == buyer.count or customer.none_is_on_offer(buyer.wish, @shelves)

  // Nobody goes home with fruit that they wouldn't accept.
  claim every index in (old @sales).size..@sales.size { buyer.wish.accepts(@sales[index].piece) }

  // Nor with a piece that wasn't on display, or that's further from their wish than one they left.
  claim every index in (old @sales).size..@sales.size {
    was_best_choice(buyer.wish, @sales[index].piece, old @shelves, @shelves)
  }

  claim every index in (old @sales).size..@sales.size { @sales[index].day == day }
  claim trade.at(self) == trade.at(old self).after_customer(buyer, day)
  claim @air == old @air

  var sold = 0
  while sold < buyer.count {
    invariant trade.at(self).after_picks(buyer.count - sold, buyer, day)
      == trade.at(old self).after_customer(buyer, day)

    invariant every slot in 0..slot_count {
      @shelves[slot] is none or @shelves[slot] == old @shelves[slot]
    }

    if not @sell_one(buyer, day) { break }
    sold += 1
  }

  sold
}

spec fn was_best_choice(wish: Wish, taken: Piece, before: Shelves, after: Shelves) -> Bool {
  was_offered = any slot in 0..slot_count {
    before[slot] == taken and customer.is_on_offer(wish, before, slot)
  }

  was_offered and every slot in 0..slot_count {
    if customer.is_on_offer(wish, after, slot) {
      customer.gap(wish, taken) <= customer.gap(wish, after[slot])
    }
  }
}

fn Stall.sell_one(edit self, buyer: Customer, day: Day) -> Bool {
  claim if result {
    any slot in 0..slot_count {
      customer.is_best_offer(buyer.wish, old @shelves, slot)
        and old @shelves[slot] is some(piece)
        and @sales == old @sales + [Sale { piece, buyer: buyer.name, price: buyer.price, day }]
    }
  } else {
    self == old self and customer.none_is_on_offer(buyer.wish, @shelves)
  }

  slot = buyer.wish.closest(@shelves) else return false
  piece = @shelves[slot].take() else panic("a customer chose an empty slot")
  @sales.push(Sale { piece, buyer: buyer.name, price: buyer.price, day })
  @cash += buyer.price
  true
}

pub fn Stall.pass_hour(edit self, climate: Climate) {
  // Each piece ripens at the pace for its own kind, temperature and gas, until it's rotten.
  claim every slot in 0..slot_count {
    is_hour_older(old @shelves[slot], @shelves[slot], climate.temperature_at(slot), @air.gas[slot])
  }

  (@shelves, @air) = after_hour(@shelves, @air, climate)
}

// The fruit and the gas around it, an hour later.
pub fn after_hour(shelves: Shelves, around: Air, climate: Climate) -> (Shelves, Air) {
  next = around.after_hour(climate, slot => {
    if shelves[slot] is some(piece) { piece.gas_output(climate.temperature_at(slot)) } else { 0 }
  })

  (an_hour_older(shelves, next, climate), next)
}

fn an_hour_older(before: Shelves, around: Air, climate: Climate) -> Shelves {
  claim every slot in 0..slot_count {
    is_hour_older(before[slot], result[slot], climate.temperature_at(slot), around.gas[slot])
  }

  claim every id: Int { copies_on(result, id) == copies_on(before, id) }
  claim every kind: Kind { stock_of(result, kind) == stock_of(before, kind) }

  var after = before
  for slot in 0..slot_count {
    piece = before[slot] else continue
    riper = piece.ripened(climate.temperature_at(slot), around.gas[slot])
    after[slot] = riper.with_flies(flies.arrivals(before, slot, climate))
  }

  after
}

pub spec fn is_hour_older(before: Piece?, after: Piece?, temperature: Celsius, gas: Gas) -> Bool {
  was = before else return after is none
  after is some(now)
    and now.id == was.id
    and now.kind == was.kind
    and now.swarm >= was.swarm
    and now.ripeness
      == min(was.ripeness + fruit.pace(was.kind, temperature, gas), fruit.fully_rotten)
}
