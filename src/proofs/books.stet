// Between them, the weeks' pages leave nothing out and list nothing twice. The public lemmas say
// so, and the rest are steps.
part of books

// These are the pages that the player can open.
spec fn are_all_pages(played: Game, pages: [Books]) -> Bool {
  pages.size == played.day / 7 + 1 and every week, page in pages { is_page(played, week, page) }
}

pub proof fn each_sale_is_listed_once(played: Game, pages: [Books], sale: Sale) {
  require are_all_pages(played, pages), played.stall.sales.has(sale)

  spec id = sale.piece.id
  claim pages.sum(page => page.sales.count(listed => listed.piece.id == id)) == 1

  stall.no_piece_leaves_twice(played.stall, id)
  sum_over_pages(
    pages,
    page => page.sales.count(listed => listed.piece.id == id),
    played.stall.sales,
    listed => listed.day,
    listed => Int(listed.piece.id == id),
  )
}

pub proof fn each_composted_piece_is_listed_once(played: Game, pages: [Books], entry: Composted) {
  require are_all_pages(played, pages), played.stall.compost_heap.has(entry)

  spec id = entry.piece.id
  claim pages.sum(page => page.compost.count(listed => listed.piece.id == id)) == 1

  stall.no_piece_leaves_twice(played.stall, id)
  sum_over_pages(
    pages,
    page => page.compost.count(listed => listed.piece.id == id),
    played.stall.compost_heap,
    listed => listed.day,
    listed => Int(listed.piece.id == id),
  )
}

// Two orders could be alike, so a short visit is listed as many times as it happened.
pub proof fn each_disappointment_is_listed_once(played: Game, pages: [Books], visit: Visit) {
  require are_all_pages(played, pages), is_short(visit)
  claim pages.sum(page => page.disappointments.count(listed => listed == visit))
    == played.visits.count(made => made == visit)

  sum_over_pages(
    pages,
    page => page.disappointments.count(listed => listed == visit),
    played.visits,
    made => made.order.day,
    made => Int(made == visit),
  )
}

// So could two payments, if a fitting is sold and bought again on one day.
pub proof fn each_payment_is_listed_once(played: Game, pages: [Books], payment: Payment) {
  require are_all_pages(played, pages)
  claim pages.sum(page => page.payments.count(listed => listed == payment))
    == played.stall.payments.count(made => made == payment)

  sum_over_pages(
    pages,
    page => page.payments.count(listed => listed == payment),
    played.stall.payments,
    made => made.day,
    made => Int(made == payment),
  )
}

pub proof fn profits_add_up_to_the_till(played: Game, pages: [Books]) {
  require are_all_pages(played, pages)
  claim played.stall.cash == 40 + pages.sum(page => profit_of(page))

  sum_over_pages(
    pages,
    page => takings_of(page),
    played.stall.sales,
    sale => sale.day,
    sale => Int(sale.price),
  )
  sum_over_pages(
    pages,
    page => spending_of(page),
    played.stall.purchases,
    purchase => purchase.day,
    purchase => Int(purchase.kind.cost),
  )
  sum_over_pages(
    pages,
    page => fittings_of(page),
    played.stall.payments,
    payment => payment.day,
    payment => till_change(payment),
  )
}

proof fn count_one_more_week<T: Exact>(
  records: [T],
  week: Int,
  day: fn(T) -> Int,
  counts: fn(T) -> Bool,
) {
  claim records.count(record => day(record) < 7 * week + 7 and counts(record))
    == records.count(record => day(record) < 7 * week and counts(record))
      + records.count(record => is_in(week, day(record)) and counts(record))
}

proof fn stock_one_more_week(played: Game, week: Week, kind: Kind) {
  spec shop = played.stall
  claim stock_before(played, 7 * week + 7, kind)
    == stock_before(played, 7 * week, kind)
      + shop.purchases.count(purchase => is_in(week, purchase.day) and purchase.kind == kind)
      - shop.sales.count(sale => is_in(week, sale.day) and sale.piece.kind == kind)
      - shop.compost_heap.count(entry => is_in(week, entry.day) and entry.piece.kind == kind)

  // Each of the three records splits in the same way.
  count_one_more_week(
    shop.purchases,
    week,
    purchase => purchase.day,
    purchase => purchase.kind == kind,
  )
  count_one_more_week(shop.sales, week, sale => sale.day, sale => sale.piece.kind == kind)
  count_one_more_week(
    shop.compost_heap,
    week,
    entry => entry.day,
    entry => entry.piece.kind == kind,
  )
}

proof fn stock_so_far(played: Game, end: Int, kind: Kind) {
  require played.day < end
  claim stock_before(played, end, kind) == stall.stock_of(played.stall.shelves, kind)

  shop = played.stall

  // Nothing is dated after today, so the date rules out nothing in any of the three records.
  count_same(
    shop.purchases,
    purchase => purchase.day < end and purchase.kind == kind,
    purchase => purchase.kind == kind,
  )
  count_same(
    shop.sales,
    sale => sale.day < end and sale.piece.kind == kind,
    sale => sale.piece.kind == kind,
  )
  count_same(
    shop.compost_heap,
    entry => entry.day < end and entry.piece.kind == kind,
    entry => entry.piece.kind == kind,
  )
}

// If each page's figure is the total of its week's records, the pages add up to all of those.
proof fn sum_over_pages<T: Exact>(
  pages: [Books],
  figure: fn(Books) -> Int,
  records: [T],
  day: fn(T) -> Int,
  amount: fn(T) -> Int,
) {
  require every week, page in pages {
    figure(page) == records.sum(record => if is_in(week, day(record)) { amount(record) } else { 0 })
  }

  claim pages.sum(figure)
    == records.sum(record => if 0 <= day(record) < 7 * pages.size { amount(record) } else { 0 })
  claim if records.all(record => 0 <= day(record) < 7 * pages.size) {
    pages.sum(figure) == records.sum(amount)
  }

  if pages.size > 0 {
    sum_over_pages(pages[..pages.size - 1], figure, records, day, amount)
  }
}
