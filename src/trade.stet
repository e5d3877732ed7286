// A plain model of selling, for claims: each customer takes the closest acceptable piece on
// display, one at a time. The game never runs it.
import ./calendar { Day }
import ./customer { Customer }
import ./layout { Shelves }
import ./stall { Sale, Stall }

pub spec data Trade { shelves: Shelves, sales: List<Sale> }

pub spec fn at(shop: Stall) -> Trade { Trade { shelves: shop.shelves, sales: shop.sales } }

pub spec fn Trade.after_customer(self, buyer: Customer, day: Day) -> Trade {
  @after_picks(buyer.count, buyer, day)
}

pub spec fn Trade.after_picks(self, count: Int, buyer: Customer, day: Day) -> Trade {
  decreases count

  if count <= 0 { return self }
  slot = buyer.wish.closest(@shelves) else return self
  piece = @shelves[slot] else return self
  next = Trade {
    shelves: @shelves.with_item_at(slot, none),
    sales: @sales + [Sale { piece, buyer: buyer.name, price: buyer.price, day }],
  }

  next.after_picks(count - 1, buyer, day)
}
