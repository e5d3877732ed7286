// A plain model of selling, for claims: each customer takes the closest acceptable piece on
// display, one at a time. The game never runs it.
import ./calendar { Day }
import ./customer { Customer }
import ./game { Visit }
import ./layout { Shelves }
import ./stall { Sale, Stall }

pub spec data Trade { shelves: Shelves, sales: List<Sale> }

pub spec fn at(shop: Stall) -> Trade { Trade { shelves: shop.shelves, sales: shop.sales } }

// Orders are served first, and then any passer-by.
pub spec fn Trade.after_hour(self, visits: [Visit], passer: Customer?, day: Day) -> Trade {
  ordered = @after_visits(visits)
  if passer is some(buyer) { ordered.after_customer(buyer, day) } else { ordered }
}

pub spec fn Trade.after_visits(self, visits: [Visit]) -> Trade {
  last = visits.last() else return self
  @after_visits(visits[..visits.size - 1]).after_customer(last.order.customer, last.order.day)
}

// Each visit's record has the number of pieces that its customer took.
pub spec fn Trade.bears_out(self, visits: [Visit]) -> Bool {
  last = visits.last() else return true
  earlier = visits[..visits.size - 1]
  @bears_out(earlier)
    and last.sold == @after_visits(visits).sales.size - @after_visits(earlier).sales.size
}

pub spec fn Trade.after_customer(self, buyer: Customer, day: Day) -> Trade {
  @after_picks(buyer.count, buyer, day)
}

pub spec fn Trade.after_picks(self, count: Int, buyer: Customer, day: Day) -> Trade {
  decreases count

  if count <= 0 { return self }
  slot = buyer.wish.closest(@shelves) else return self
  piece = @shelves[slot] else return self
  next = Trade {
    shelves: @shelves.with_item_at(slot, none),
    sales: @sales + [Sale { piece, buyer: buyer.name, price: buyer.price, day }],
  }

  next.after_picks(count - 1, buyer, day)
}

pub proof fn one_more_visit(start: Trade, earlier: [Visit], visit: Visit) {
  spec before = start.after_visits(earlier)
  spec after = before.after_customer(visit.order.customer, visit.order.day)
  claim start.after_visits(earlier + [visit]) == after
  claim start.bears_out(earlier + [visit])
    == (start.bears_out(earlier) and visit.sold == after.sales.size - before.sales.size)
}
