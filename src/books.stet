// The weekly books. They're worked out from the stall's records, and store nothing of their own.
import ./calendar { Week, week_of }
import ./fruit { Kind }
import ./game { Game, Visit }
import ./stall { Composted, Purchase, Sale }

pub data Books {
  purchases: List<Purchase>,
  sales: List<Sale>,
  disappointments: List<Visit>,
  compost: List<Composted>,
}

// One kind's pieces in one week. `carried` were in stock as it began.
pub data Tally { carried: Int = 0, bought: Int = 0, sold: Int = 0, composted: Int = 0 }

pub fn Books.new(played: Game, week: Week) -> Books {
  Books {
    purchases: played.stall.purchases.filter(purchase => week_of(purchase.day) == week),
    sales: played.stall.sales.filter(sale => week_of(sale.day) == week),
    disappointments: played.visits.filter(
      visit => week_of(visit.order.day) == week and visit.is_disappointment()
    ),
    compost: played.stall.compost_heap.filter(entry => week_of(entry.day) == week),
  }
}

pub fn Books.takings(self) -> Int { @sales.sum(sale => Int(sale.price)) }

pub fn Books.spending(self) -> Int { @purchases.sum(purchase => Int(purchase.kind.cost)) }

pub fn Tally.new(played: Game, week: Week, kind: Kind) -> Tally {
  page = Books(played, week)
  Tally {
    carried: if week == 0 { 0 } else { Tally(played, week - 1, kind).in_stock() },
    bought: page.purchases.count(purchase => purchase.kind == kind),
    sold: page.sales.count(sale => sale.piece.kind == kind),
    composted: page.compost.count(entry => entry.piece.kind == kind),
  }
}

pub fn Tally.in_stock(self) -> Int { @carried + @bought - @sold - @composted }
