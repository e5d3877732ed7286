// The weekly books. They're worked out from the stall's records, and store nothing of their own.
part proofs/books

import ./calendar { Week, week_of }
import ./fitting { Payment, Reason, till_change }
import ./fruit { Kind }
import ./game { Game, Visit }
import ./stall { Composted, Purchase, Sale }

pub data Books {
  purchases: List<Purchase>,
  sales: List<Sale>,
  disappointments: List<Visit>,
  compost: List<Composted>,
  payments: List<Payment>,
}

// One kind's pieces in one week. `carried` were in stock as it began.
pub data Tally { carried: Size = 0, bought: Size = 0, sold: Size = 0, composted: Size = 0 }

pub fn Books.new(played: Game, week: Week) -> Books {
  claim is_page(played, week, result)

  Books {
    purchases: played.stall.purchases.filter(purchase => week_of(purchase.day) == week),
    sales: played.stall.sales.filter(sale => week_of(sale.day) == week),
    disappointments: played.visits.filter(
      visit => week_of(visit.order.day) == week and visit.is_disappointment()
    ),
    compost: played.stall.compost_heap.filter(entry => week_of(entry.day) == week),
    payments: played.stall.payments.filter(payment => week_of(payment.day) == week),
  }
}

// It has all of that week's records, in order, and no others.
spec fn is_page(played: Game, week: Int, page: Books) -> Bool {
  page.purchases == played.stall.purchases.filter(purchase => is_in(week, purchase.day))
    and page.sales == played.stall.sales.filter(sale => is_in(week, sale.day))
    and page.compost == played.stall.compost_heap.filter(entry => is_in(week, entry.day))
    and page.payments == played.stall.payments.filter(payment => is_in(week, payment.day))
    and page.disappointments
      == played.visits.filter(visit => is_in(week, visit.order.day) and is_short(visit))
}

spec fn is_in(week: Int, day: Int) -> Bool { 7 * week <= day < 7 * week + 7 }

spec fn is_short(visit: Visit) -> Bool { visit.sold < visit.order.customer.count }

pub fn Books.takings(self) -> Int {
  claim result == takings_of(self)

  @sales.sum(sale => Int(sale.price))
}

pub fn Books.spending(self) -> Int {
  claim result == spending_of(self)

  @purchases.sum(purchase => Int(purchase.kind.cost))
}

pub fn Books.total_for(self, reason: Reason) -> Int {
  @payments.sum(payment => if payment.reason == reason { Int(payment.amount()) } else { 0 })
}

pub fn Books.profit(self) -> Int {
  claim result == profit_of(self)

  income = @takings() + @total_for(:sold)
  income - @spending() - @total_for(:bought) - @total_for(:upkeep)
}

spec fn profit_of(page: Books) -> Int { takings_of(page) - spending_of(page) + fittings_of(page) }

spec fn fittings_of(page: Books) -> Int { page.payments.sum(payment => till_change(payment)) }

spec fn takings_of(page: Books) -> Int { page.sales.sum(sale => Int(sale.price)) }

spec fn spending_of(page: Books) -> Int { page.purchases.sum(purchase => Int(purchase.kind.cost)) }

pub fn Tally.new(played: Game, week: Week, kind: Kind) -> Tally {
  claim result.carried == stock_before(played, 7 * week, kind)
  claim result.bought
    == played.stall.purchases.count(purchase => is_in(week, purchase.day) and purchase.kind == kind)
  claim result.sold
    == played.stall.sales.count(sale => is_in(week, sale.day) and sale.piece.kind == kind)
  claim result.composted
    == played.stall.compost_heap.count(entry => is_in(week, entry.day) and entry.piece.kind == kind)
  claim result.in_stock() == stock_before(played, 7 * week + 7, kind)

  // What this week's page says is left is what's on the shelves.
  claim if week == played.week() {
    result.in_stock() == stall.stock_of(played.stall.shelves, kind)
  }

  proof stock_one_more_week(played, week, kind)
  proof stock_so_far(played, 7 * played.week() + 7, kind)
  page = Books(played, week)
  carried = if week == 0 { 0 } else { Tally(played, week - 1, kind).in_stock() }
  Tally {
    carried: Size.of(carried) else panic("a piece left the stall before it was bought"),
    bought: page.purchases.count(purchase => purchase.kind == kind),
    sold: page.sales.count(sale => sale.piece.kind == kind),
    composted: page.compost.count(entry => entry.piece.kind == kind),
  }
}

pub fn Tally.in_stock(self) -> Int { @carried + @bought - @sold - @composted }

spec fn stock_before(played: Game, day: Int, kind: Kind) -> Int {
  played.stall.purchases.count(purchase => purchase.day < day and purchase.kind == kind)
    - played.stall.sales.count(sale => sale.day < day and sale.piece.kind == kind)
    - played.stall.compost_heap.count(entry => entry.day < day and entry.piece.kind == kind)
}
