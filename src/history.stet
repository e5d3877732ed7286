// How a stall may differ from its earlier self, however much has happened in between. This is only
// for claims.
import ./fruit { Piece }
import ./layout { slot_count }
import ./stall { Stall }

// The records have only been added to, and no piece has gone backward, wherever it is now.
pub spec fn leads_to(before: Stall, after: Stall) -> Bool {
  opaque

  before.purchases.is_prefix_of(after.purchases)
    and before.sales.is_prefix_of(after.sales)
    and before.compost_heap.is_prefix_of(after.compost_heap)
    and before.payments.is_prefix_of(after.payments)
    and every slot in 0..slot_count {
      if after.shelves[slot] is some(piece) { is_new_or_older(piece, before) }
    }
    and every at in before.sales.size..after.sales.size {
      is_new_or_older(after.sales[at].piece, before)
    }
    and every at in before.compost_heap.size..after.compost_heap.size {
      is_new_or_older(after.compost_heap[at].piece, before)
    }
}

// It's been bought since, or else it was in stock, no riper and with no more flies.
spec fn is_new_or_older(now: Piece, before: Stall) -> Bool {
  now.id >= before.purchases.size or any slot in 0..slot_count {
    before.shelves[slot] is some(was)
      and was.id == now.id
      and was.kind == now.kind
      and was.ripeness <= now.ripeness
      and was.swarm <= now.swarm
  }
}

pub proof fn steps_add_up(first: Stall, second: Stall, third: Stall) {
  about leads_to(first, second), leads_to(second, third)
  claim if leads_to(first, second) and leads_to(second, third) { leads_to(first, third) }
}
