// The best schedule that a search has seen, as one chain of lessons for each day. A search beats
// its best often, but changes few days in between, so only those days are copied.
import ./draft { DayId, Draft, Order }
import ./week { Booking }

pub type BestChains {
  chains: SideTable<DayId, List<Booking>>,
  differing: Set<DayId> = Set(),  // The days that have changed since `chains` was saved.
}

// `first` has no broken links.
pub fn BestChains.new(first: Draft) -> BestChains {
  BestChains { chains: SideTable<DayId, List<Booking>>.filled_by(first.days, day => day.lessons) }
}

// Call this after each change to the draft, with the orders that changed it.
pub fn BestChains.notice(edit self, orders: [Order]) {
  for order in orders { @differing.add(order.day) }
}

// Call this when the draft beats the best so far. `chain_of` gives one of its days' chains.
pub fn BestChains.save(edit self, chain_of: fn(DayId) -> List<Booking>) {
  for day in @differing { @chains[day] = chain_of(day) }
  @differing.clear()
}

// In order of instructor and time.
pub fn BestChains.bookings(self) -> List<Booking> { @chains.items.flat_map(chain => chain) }
